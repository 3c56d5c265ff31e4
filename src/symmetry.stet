// The ways to turn, flip and shift an area that leave its placements as they were. Each one carries
// a pairing to another, so a search only has to try one of the pairs that they carry to each other.
import ./grid { Area, Cell }
import ./shape { Shape, outline_of }

// It flips the columns and the rows, then swaps them, and then shifts.
pub data Symmetry { flips_x: Bool, flips_y: Bool, swaps: Bool, shift: Cell = Cell { x: 0, y: 0 } }

pub const transposition = Symmetry { flips_x: false, flips_y: false, swaps: true }

// Moves a cell, by flipping it within a rectangle of this size.
pub inline fn Symmetry.move(self, cell: Cell, width: Int, height: Int) -> Cell {
  x = if @flips_x { width - 1 - cell.x } else { cell.x }
  y = if @flips_y { height - 1 - cell.y } else { cell.y }
  (column, row) = if @swaps { (y, x) } else { (x, y) }
  Cell { x: column + @shift.x, y: row + @shift.y }
}

// Says whether it carries each of the shapes to one of them. It mustn't have a shift.
pub fn Symmetry.keeps(self, shapes: [Shape]) -> Bool {
  shapes.all(shape => {
    outline = outline_of(shape.cells, cell => @move(cell, shape.width, shape.height))
    shapes.any(other => other.outline == outline and @confirms(shape, other))
  })
}

// Says whether it carries a shape to another, which is known to have the right outline.
fn Symmetry.confirms(self, shape: Shape, other: Shape) -> Bool {
  if shape.is_small() and other.is_small() { return true }
  other.cells.size == shape.cells.size
    and shape.cells.all(cell => other.has(@move(cell, shape.width, shape.height)))
}

// Returns them all, including the one that moves nothing. Only a patch can be shifted.
pub fn all(shapes: [Shape], area: Area) -> List<Symmetry> {
  shifts = if area.kind == :patch { area.cell_count() } else { 1 }
  var found = List<Symmetry>()
  for number in 0..8 {
    turn = Symmetry { flips_x: number & 1 != 0, flips_y: number & 2 != 0, swaps: number & 4 != 0 }
    if (turn.swaps and area.width != area.height) or not turn.keeps(shapes) { continue }
    for index in 0..shifts { found.push(Symmetry { ..turn, shift: area.cell_at(index) }) }
  }

  found
}
