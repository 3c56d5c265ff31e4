// Keeps track of the symmetries that leave the complete search's choices where they are. When a
// pair has failed, the search rules out its image under each of those too.
import ./pair_masks { PairMasks }
import ./search { Choice }
import ./symmetry { Symmetry, is_symmetry }

// Finding a pair's image takes about as long as this many mask tests.
pub const tests_per_image = 16

// The first counts[n] symmetries leave each of the first n choices where it is. Both lists are only
// filled in as the search backs up.
pub type Mirrors { pub readonly symmetries: List<Symmetry>, counts: List<Size> }

// The symmetry leaves each of the first `depth` choices where it is.
pub spec fn fixes(table: PairMasks, symmetry: Symmetry, choices: [Choice], depth: Int) -> Bool {
  is_symmetry(table.shapes, table.area, symmetry) and every i, choice in choices {
    if i < depth { table.is_image(choice.pair, symmetry, choice.pair) }
  }
}

pub spec fn Mirrors.are_sorted_out(self, table: PairMasks, choices: [Choice]) -> Bool {
  (every j in 0..@counts.size, i in 0..j { @counts[i] >= @counts[j] })
    and every depth, count in @counts {
      count <= @symmetries.size
        and every i in 0..count { fixes(table, @symmetries[i], choices, depth) }
    }
}

// The same, and no count is left over from a choice that has been undone.
pub spec fn Mirrors.are_current(self, table: PairMasks, choices: [Choice]) -> Bool {
  @counts.size <= choices.size + 1 and @are_sorted_out(table, choices)
}

pub fn Mirrors.new() -> Mirrors { Mirrors { symmetries: [], counts: [] } }

// Moves the symmetries that keep every choice to the front, and returns how many there are.
pub fn Mirrors.sort_out(edit self, table: PairMasks, choices: [Choice], edit tests: Int) -> Size {
  proved require @are_sorted_out(table, choices)
  claim @are_current(table, choices)
  claim if result > 1 {
    result <= @symmetries.size
      and every i in 0..result { fixes(table, @symmetries[i], choices, choices.size) }
  }

  if @counts.is_empty() {
    @symmetries = symmetry.all(table.shapes, table.area)
    @counts.push(@symmetries.size)
  }

  @counts.truncate(choices.size + 1)
  for depth in @counts.size - 1..choices.size {
    invariant @are_current(table, choices), @counts.size == depth + 1

    (pair, before) = (choices[depth].pair, @counts[depth])
    if before == 1 { return 1 }
    var count = 0
    for at in 0..before {
      invariant @are_current(table, choices), count <= at
      invariant every i in 0..count { fixes(table, @symmetries[i], choices, depth + 1) }

      if table.image(pair, @symmetries[at]) != pair { continue }
      @symmetries.swap(count, at)
      count += 1
    }

    @counts.push(count)
    tests += before * tests_per_image
  }

  @counts[choices.size]
}
