// The pairs that could be of use, and the masks that tie them to placements and cells.
import ./proofs/counting
import ./defense { Pairing, Step }
import ./denial { defends, index_at, is_forward, shifted, step_of }
import ./grid { Area, Cell }
import ./masks { Masks, Word, are_transposed, is_in }
import ./placements { Placements, is_placed, is_placement }
import ./shape { Shape }

part proofs/candidates

// The numbers of two cells in the area, and the way from the first to the second. On a patch, it
// stands for all of the pair's copies.
pub data Candidate { first: u32, second: u32, step: Step }

pub type Candidates {
  pub readonly shapes: ProofOnly<List<Shape>>,
  pub readonly area: Area,
  pub readonly pairs: List<Candidate>,
  pub readonly inside: Masks,    // for each placement, the pairs that it contains
  pub readonly spoiled: Masks,   // for each pair, the placements that contain it
  pub readonly touching: Masks,  // for each cell, the pairs that use it
}
  claim @pairs.all_distinct(pair => pair), every pair in @pairs { is_pair(pair, @area) }
  claim every mask in @inside.rows() { is_needed(mask, @pairs, @shapes, @area) }
  claim @spoiled.rows().size == @pairs.size, are_transposed(@inside.rows(), @spoiled.rows())
  claim every cell, mask in @touching.rows() {
    every number: Int {
      if is_in(mask, number) {
        @pairs.get(number) is some(pair) and (pair.first == cell or pair.second == cell)
      }
    }
  }

spec fn is_pair(pair: Candidate, area: Area) -> Bool {
  pair.first < area.width * area.height
    and is_forward(pair.step)
    and pair.second == shifted(area, pair.first, pair.step.dx, pair.step.dy)
}

pub spec fn is_used(pairs: [Candidate], number: Int, pairing: Pairing) -> Bool {
  pairs.get(number) is some(pair) and step_of(pairing, pair.first) == pair.step
}

// Every pairing that defends the shapes uses one of the mask's pairs.
pub spec fn is_needed(mask: [Word], pairs: [Candidate], shapes: [Shape], area: Area) -> Bool {
  opaque

  every pairing: Pairing {
    if defends(pairing, shapes, area) {
      any number: Int { is_used(pairs, number, pairing) and is_in(mask, number) }
    }
  }
}

// Takes every two free cells that share a placement.
pub fn Candidates.new(winning: Placements) -> Candidates {
  claim result.shapes == winning.shapes, result.area == winning.area

  area = winning.area
  var numbers = Map<Candidate, Size>(), inside = Masks.new(), contained = List<Size>()
  winning.each(placement => {
    invariant are_recorded(inside, numbers, winning)

    record(winning, placement, edit inside, edit numbers, edit contained)
  })

  pairs = numbers.keys()
  var ends = Masks.new()
  for at, pair in pairs {
    invariant ends.rows().size == at
    invariant every number, mask in ends.rows() {
      every cell: Int {
        if is_in(mask, cell) { pairs[number].first == cell or pairs[number].second == cell }
      }
    }

    ends.push([min(pair.first, pair.second), max(pair.first, pair.second)])
  }

  spoiled = inside.transposed(pairs.size)
  touching = ends.transposed(area.cell_count())
  Candidates { shapes: proof_only(winning.shapes), area, pairs, inside, spoiled, touching }
}

// Adds the mask of the pairs that a placement contains. `contained` is only scratch space.
fn record(
  winning: Placements,
  placement: [Word],
  edit inside: Masks,
  edit numbers: Map<Candidate, Size>,
  edit contained: List<Size>,
) {
  proved require winning.is_listed(placement), are_recorded(inside, numbers, winning)
  claim are_recorded(inside, numbers, winning)

  area = winning.area
  spec (before, start) = (listed(numbers), inside.words.size)
  cells = winning.cells(placement)
  number_pairs(area, cells, edit numbers, edit contained)
  prove every mask in inside.rows() { is_needed(mask, listed(numbers), winning.shapes, area) } by {
    still_needed(mask, before, listed(numbers), winning.shapes, area)
  }

  spec unsorted = contained
  contained.sort()
  inside.push(contained)
  proof placing(inside.words[start..], unsorted, listed(numbers), cells, winning.shapes, area)
}

// Lists the number of each pair among the cells, and numbers those that are new. The cells are in
// reading order, so a pair is always met the same way round.
fn number_pairs(
  area: Area,
  cells: [Cell],
  edit numbers: Map<Candidate, Size>,
  edit contained: List<Size>,
) {
  proved require are_numbered(numbers, area)
  proved require every j in 0..cells.size, i in 0..j {
    (cells[i].y, cells[i].x) < (cells[j].y, cells[j].x)
  }

  claim are_numbered(numbers, area), listed(old numbers).is_prefix_of(listed(numbers))
  claim has_pairs(contained, listed(numbers), area, cells, cells.size, 0)

  contained.clear()
  indexes = cells.map(cell => u32(area.index_of(cell)))
  for i, a in cells {
    if area.owner(a) is not none { continue }
    for j in i + 1..cells.size {
      invariant are_numbered(numbers, area), listed(old numbers).is_prefix_of(listed(numbers))
      invariant has_pairs(contained, listed(numbers), area, cells, i, j)

      // A cell that was paired with its own copy would be in two pairs, one on each side.
      if indexes[i] == indexes[j] { continue }
      if area.owner(cells[j]) is not none { continue }
      step = Step.between(a, cells[j])
      proof denial.shifting(area, a.x, a.y, step.dx, step.dy)
      pair = Candidate { first: indexes[i], second: indexes[j], step }
      spec before = listed(numbers)
      next_number = numbers.size
      number = numbers.get_or_insert(pair, next_number)
      prove before.is_prefix_of(listed(numbers)) and listed(numbers).get(number) == pair
      contained.push(number)
    }
  }
}

// Returns the pairing that's made of the pairs with these numbers.
pub fn Candidates.pairing(self, chosen: [Size]) -> Pairing {
  var pairing = Pairing.new(@area)
  for number in chosen {
    pair = @pairs[number]
    first = @area.cell_at(pair.first)
    pairing.join(first, Cell { x: first.x + pair.step.dx, y: first.y + pair.step.dy })
  }

  pairing
}
