// The pairs that could be of use, and the masks that tie them to placements and cells.
import ./defense { Pairing, Step }
import ./grid { Area, Cell }
import ./masks { Masks }
import ./placements { Placements }

// The numbers of two cells in the area, and the way from the first to the second. On a patch, it
// stands for all of the pair's copies.
pub data Candidate { first: u32, second: u32, step: Step }

pub type Candidates {
  pub readonly area: Area,
  pub readonly pairs: List<Candidate>,
  pub readonly inside: Masks,    // for each placement, the pairs that it contains
  pub readonly spoiled: Masks,   // for each pair, the placements that contain it
  pub readonly touching: Masks,  // for each cell, the pairs that use it
}

// Takes every two cells that share a placement.
pub fn Candidates.new(winning: Placements) -> Candidates {
  area = winning.area
  var numbers = Map<Candidate, Size>(), inside = Masks.new(), contained = List<Size>()
  winning.each(placement => {
    contained.clear()
    each_pair(area, winning.cells(placement), pair => {
      next_number = numbers.size
      contained.push(numbers.get_or_insert(pair, next_number))
    })

    contained.sort()
    inside.push(contained)
  })

  pairs = numbers.keys()
  var ends = Masks.new()
  for pair in pairs {
    ends.push([min(pair.first, pair.second), max(pair.first, pair.second)])
  }

  spoiled = inside.transposed(pairs.size)
  Candidates { area, pairs, inside, spoiled, touching: ends.transposed(area.cell_count()) }
}

// The cells are in reading order, so a pair is always met the same way round.
fn each_pair(area: Area, cells: [Cell], visit: fn(Candidate)) {
  indexes = cells.map(cell => u32(area.index_of(cell)))
  for i, a in cells {
    for j in i + 1..cells.size {
      // A cell that was paired with its own copy would be in two pairs, one on each side.
      if indexes[i] == indexes[j] { continue }
      step = Step.between(a, cells[j])
      visit(Candidate { first: indexes[i], second: indexes[j], step })
    }
  }
}

// Returns the pairing that's made of the pairs with these numbers.
pub fn Candidates.pairing(self, chosen: [Size]) -> Pairing {
  var pairing = Pairing.new(@area)
  for number in chosen {
    pair = @pairs[number]
    first = @area.cell_at(pair.first)
    pairing.join(first, Cell { x: first.x + pair.step.dx, y: first.y + pair.step.dy })
  }

  pairing
}
