// Turns and shifts a patch's pairing until it suits the builder's stones on a board.
//
// A builder's stone takes its cell's pair away. That does no harm if the cell had none, or if each
// placement that needed it has another pair or a defender's stone.
import ./defense { Pairing, stops_through }
import ./grid { Area }
import ./outcome { Report }
import ./shape { Shape }
import ./symmetry { Symmetry }

// Looking up a cell's partner among the stones takes about as long as this many mask tests.
const tests_per_cell = 4

// Looks for an image of the patch's pairing that can be spread over the board. The outcome is only
// about its images, which leave out any stones of the patch's own. Gives up at the first image
// after it has made `effort` mask tests.
pub fn run(shapes: [Shape], found: Pairing, board: Area, effort: Int) -> Report {
  patch = Area { kind: :patch, width: found.area.width, height: found.area.height }
  cells_per_stone = shapes.sum(shape => shape.cells.size * shape.cells.size)
  var spread = Pairing { ..Pairing.new(patch), area: board }, tests = 0
  for way in symmetry.all(shapes, patch) {
    spread.steps = image(found, way, patch).steps
    misfit = board.stones.all.find_where(
      stone => stone.owner == :builder and not stops_through(spread, shapes, stone.cell)
    )
    visited = if misfit is some(at) { at + 1 } else { board.stones.all.size }
    tests += tests_per_cell * (patch.cell_count() + visited * cells_per_stone)
    if misfit is none {
      return Report { outcome: :found(Pairing { ..spread, area: patch }), tests }
    }

    if tests >= effort { return Report { outcome: :out_of_effort, tests } }
  }

  Report { outcome: :impossible, tests }
}

fn image(pairing: Pairing, way: Symmetry, patch: Area) -> Pairing {
  var moved = Pairing.new(patch)
  for index in 0..patch.cell_count() {
    cell = patch.cell_at(index)
    partner = pairing.partner(cell) else continue
    moved.join(
      way.move(cell, patch.width, patch.height),
      way.move(partner, patch.width, patch.height),
    )
  }

  moved
}

// Returns the patch with a builder's stone on each cell whose copies would cover one of the
// board's. A pairing for that patch loses no pair to them.
pub fn with_holes(take patch: Area, board: Area) -> Area {
  for stone in board.stones.all {
    home = patch.home_of(stone.cell)
    if stone.owner == :builder and patch.has_free(home) { patch.stones.place(:builder, home) }
  }

  patch
}
