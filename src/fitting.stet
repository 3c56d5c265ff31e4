// Turns and shifts a patch's pairing until it suits the builder's stones on a board.
//
// A builder's stone takes its cell's pair away. That does no harm if the cell had none, or if each
// placement that needed it has another pair or a defender's stone.
import ./defense { Pairing, find_pair, has_room, is_winning }
import ./grid { Area }
import ./outcome { Report }
import ./shape { Shape }
import ./symmetry { Symmetry }
import ./work { Work }

// Looking up a cell's partner takes about as long as this many mask tests, if there are few stones.
const tests_per_partner = 4

const turn_count = 8

// Looks for an image of the patch's pairing that can be spread over the board. The outcome is only
// about its images, which leave out any stones of the patch's own. It starts no image after it has
// made `effort` mask tests. But one that has suited every stone so far may well settle the
// question, so that can go on until `limit`.
pub fn run(shapes: [Shape], found: Pairing, board: Area, effort: Int, limit: Int) -> Report {
  patch = Area { kind: :patch, width: found.area.width, height: found.area.height }
  var spread = Pairing { ..Pairing.new(patch), area: board }, tests = 0
  overhead = turn_count * symmetry.keeping_overhead(shapes)
  for way in symmetry.all(shapes, patch) {
    spread.steps = image(found, way, patch).steps
    tests += tests_per_partner * patch.cell_count()
    before = tests
    if suits(spread, shapes, edit tests, limit) {
      // Spreading it over the board will check the same placements again.
      fitted = Pairing { ..spread, area: patch }
      return Report {
        outcome: :found(fitted),
        spent: Work { tests, overhead: overhead + tests - before },
      }
    }

    if tests >= min(effort, limit) {
      return Report { outcome: :out_of_effort, spent: Work { tests, overhead } }
    }
  }

  Report { outcome: :impossible, spent: Work { tests, overhead } }
}

// Says whether each winning placement through a builder's stone contains a pair. Returns false if
// the tests reach the limit first.
fn suits(spread: Pairing, shapes: [Shape], edit tests: Int, limit: Int) -> Bool {
  board = spread.area
  per_cell = tests_per_partner + 2 * board.stones.lookup_tests()
  for stone in board.stones.all {
    tests += 1
    if stone.owner != :builder { continue }
    for shape in shapes {
      for cell in shape.cells {
        if tests >= limit { return false }
        tests += 1
        corner = stone.cell.minus(cell)
        if not has_room(board, shape, corner) { continue }
        if find_pair(spread, shape, corner) is some(at) {
          tests += per_cell * (at + 1)
        } else {
          tests += per_cell * shape.cells.size
          if is_winning(board, shape, corner) { return false }
        }
      }
    }
  }

  true
}

fn image(pairing: Pairing, way: Symmetry, patch: Area) -> Pairing {
  var moved = Pairing.new(patch)
  for index in 0..patch.cell_count() {
    cell = patch.cell_at(index)
    partner = pairing.partner(cell) else continue
    moved.join(
      way.move(cell, patch.width, patch.height),
      way.move(partner, patch.width, patch.height),
    )
  }

  moved
}

// Returns the patch with a builder's stone on each cell whose copies would cover one of the
// board's. A pairing for that patch loses no pair to them.
pub fn with_holes(take patch: Area, board: Area) -> Area {
  for stone in board.stones.all {
    home = patch.home_of(stone.cell)
    if stone.owner == :builder and patch.has_free(home) { patch.stones.place(:builder, home) }
  }

  patch
}
