// The plain version of the complete search. The tests compare the fast one with it, and it takes
// the areas for which the fast one's tables would be too large.
//
// It picks the placement that has the fewest pairs left, and takes one of them. If that leads
// nowhere, it backs up and rules the pair out. A count of what the free cells could still spoil
// ends most hopeless lines early.
import ./candidates { Candidates, is_used }
import ./defense { Pairing }
import ./denial { defends, has_no_pairing }
import ./masks { is_in }
import ./outcome { Outcome, Report }
import ./plain_set { PlainSet }
import ./work { Work }

part proofs/plain_search

// A pair that was taken, and the marks that undo it.
type Choice { pair: Size, open_mark: Size, live_mark: Size }

type Position = solved | dead_end | forced(placement: Size) | branch(placement: Size)

type Search {
  table: read Candidates,
  open: PlainSet,         // the placements that no chosen pair spoils
  live: PlainSet,         // the pairs that can still be chosen
  gains: List<u32>,       // for each live pair, how many open placements it spoils
  best_gains: List<u32>,  // for each cell, the largest gain of a live pair that uses it
  blame: List<Int>,       // for each placement, one more than the dead ends that it has caused
  choices: List<Choice> = [],
  tests: Int = 0,
}

// Gives up at the first step after it has made `effort` mask tests.
pub fn run(table: Candidates, effort: Int) -> Report {
  claim if result.outcome is :impossible { has_no_pairing(table.shapes, table.area) }

  var search = Search {
    table,
    open: PlainSet.full(table.inside.size()),
    live: PlainSet.full(table.pairs.size),
    gains: List.filled(table.pairs.size, u32(0)),
    blame: List.filled(table.inside.size(), 1),
    best_gains: List.filled(table.area.cell_count(), u32(0)),
  }

  outcome = search.run(effort)
  Report { outcome, spent: Work { tests: search.tests } }
}

fn Search.run(edit self, effort: Int) -> Outcome {
  proved require @is_sound()
  claim if result is :impossible { has_no_pairing(@table.shapes, @table.area) }

  while @tests < effort {
    // Any pairing that has the chosen pairs is still within reach, and each choice can be undone.
    invariant @is_sound()

    match @assess() {
      :solved => return :found(@table.pairing(@choices.map(choice => choice.pair)))
      :dead_end => if not @back_up() { return :impossible }
      :forced(placement) | :branch(placement) => @choose(@best_pair(placement))
    }
  }

  :out_of_effort
}

// Counting costs the most, so it's only done before a real choice.
fn Search.assess(edit self) -> Position {
  proved require @is_sound()
  claim @is_sound(), if result is :dead_end { is_refuted(@table, @choices) }

  var position = @survey()
  if position is :branch(_) {
    position = if @prune_by_counting() { @survey() } else { :dead_end }
  }

  proof getting_stuck(self)
  position
}

// Chosen pairs share no cell, so together they spoil at most half the sum of the cells' best gains.
// Returns false if that's too few. Otherwise it rules out each pair that would waste more than
// there is to spare.
simd fn Search.prune_by_counting(edit self) -> Bool {
  proved require @is_sound()
  claim @is_sound(), result or is_refuted(@table, @choices)

  @count_gains()
  spare = @best_gains.sum(gain => Int(gain)) - 2 * @open.count()
  prove every pairing: Pairing {
    if follows(pairing, @table, @choices) { @is_bounded(pairing, spare) }
  } by {
    bounding(self, pairing)
  }

  if spare < 0 { return false }
  spec before = self
  @live.retain(number => {
    pair = @table.pairs[number]
    gain = Int(@gains[number])
    waste = Int(@best_gains[pair.first]) + Int(@best_gains[pair.second]) - 2 * gain
    gain > 0 and waste <= spare
  })

  prove every number: Size {
    if before.live.has(number) and @is_thrifty(number, spare) { @live.has(number) }
  }

  proof continuing(before, self)
  true
}

inline fn Search.count_gains(edit self) {
  claim @best_gains.size == old @best_gains.size
  claim every number: Int {
    if @live.has(number) { @is_counted(number) }
  }

  @best_gains.fill(0)
  for at in 0..@live.word_count() {
    invariant every number: Int {
      if @live.has(number) and number / 64 < at { @is_counted(number) }
    }

    for number in @live.word(at).ones() {
      invariant every other: Int {
        if @live.has(other) and other / 64 <= at {
          @is_counted(other) or _rest.remaining().has(other)
        }
      }

      mask = @table.spoiled.mask(number)
      @tests += mask.size
      gain = u32(@open.count_in(mask))
      @gains[number] = gain
      pair = @table.pairs[number]
      @best_gains[pair.first] = max(@best_gains[pair.first], gain)
      @best_gains[pair.second] = max(@best_gains[pair.second], gain)
    }
  }
}

simd fn Search.survey(edit self) -> Position {
  claim if result is :dead_end { @is_stuck() }

  // Dividing by the blame keeps the search in the part of a board that has given it trouble.
  var position: Position = :solved, fewest = 1, its_blame = 0
  @open.each(placement => {
    invariant if position is :dead_end { @is_stuck() }

    mask = @table.inside.mask(placement)
    @tests += mask.size
    alternatives = @live.count_in(mask) - 1
    if alternatives < 0 {
      prove @open.has(placement)
        and @live.members().count(number => @table.holds(placement, number)) == 0
      @blame[placement] += 1
      position = :dead_end
    } else if alternatives * its_blame < fewest * @blame[placement] and position is not :dead_end {
      (position, fewest, its_blame) = (:branch(placement), alternatives, @blame[placement])
    }
  })

  if position is :branch(placement) and fewest == 0 { :forced(placement) } else { position }
}

// Returns the live pair in this placement that spoils the most open ones. The gains are out of date
// at a forced move, but then there's only one pair.
fn Search.best_pair(self, placement: Size) -> Size {
  var best: Size? = none, most: u32 = 0
  @live.each_in(@table.inside.mask(placement), pair => {
    if best is none or @gains[pair] > most { (best, most) = (pair, @gains[pair]) }
  })

  best else panic("a placement to branch on has a live pair")
}

fn Search.choose(edit self, pair: Size) {
  proved require @is_sound()
  claim @is_sound()

  @choices.push(Choice { pair, open_mark: @open.mark(), live_mark: @live.mark() })
  proof choosing(old self, self)
  spec chosen = self
  @open.remove_all(@table.spoiled.mask(pair))
  @live.remove_all(@table.touching.mask(@table.pairs[pair].first))
  @live.remove_all(@table.touching.mask(@table.pairs[pair].second))
  proof continuing(chosen, self)
  proof taking(chosen, self, pair)
}

// Undoes the last choice and rules its pair out. Returns false if there's none to undo.
fn Search.back_up(edit self) -> Bool {
  proved require @is_sound(), is_refuted(@table, @choices)
  claim if result { @is_sound() } else { has_no_pairing(@table.shapes, @table.area) }

  choice = @choices.pop() else return false
  @open.restore(choice.open_mark)
  @live.restore(choice.live_mark)
  proof restoring(old self, self)
  spec restored = self
  @live.remove(choice.pair)
  proof continuing(restored, self)
  true
}
