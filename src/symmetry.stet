// The ways to turn, flip and shift an area that leave its placements as they were. Each one carries
// a pairing to another, so a search only has to try one of the pairs that they carry to each other.
import ./defense { Pairing, Step, fits, is_mutual, is_spoiled, step_at }
import ./denial { defends, joins }
import ./grid { Area, Cell }
import ./masks
import ./shape { Shape, Turn, folded, has_cell, is_turned, outline_of }

part proofs/symmetry

// It flips the columns and the rows, then swaps them, and then shifts.
pub data Symmetry { flips_x: Bool, flips_y: Bool, swaps: Bool, shift: Cell = Cell { x: 0, y: 0 } }

pub const transposition = Symmetry { flips_x: false, flips_y: false, swaps: true }

// Moves a cell, by flipping it within a rectangle of this size.
pub inline fn Symmetry.move(self, cell: Cell, width: Int, height: Int) -> Cell {
  x = if @flips_x { width - 1 - cell.x } else { cell.x }
  y = if @flips_y { height - 1 - cell.y } else { cell.y }
  (column, row) = if @swaps { (y, x) } else { (x, y) }
  Cell { x: column + @shift.x, y: row + @shift.y }
}

pub spec fn Symmetry.turn(self) -> Turn {
  Turn { flips_x: @flips_x, flips_y: @flips_y, swaps: @swaps }
}

pub spec fn is_kept(shapes: [Shape], turn: Turn) -> Bool {
  every shape in shapes {
    any other in shapes { is_turned(shape, turn, other) }
  }
}

// A shape's eight copies are listed together, so its image is looked for there first, and then a
// little further. Looking through thousands of shapes would cost more than a symmetry saves.
const near_reach = 7
const far_reach = 256

// Says whether it carries each of the shapes to one of them.
pub fn Symmetry.keeps(self, shapes: [Shape]) -> Bool {
  proved require @shift == Cell { x: 0, y: 0 }
  claim if result { is_kept(shapes, @turn()) }

  for at in 0..shapes.size {
    if not (@has_image(shapes, at, near_reach) or @has_image(shapes, at, far_reach)) {
      return false
    }
  }

  true
}

fn Symmetry.has_image(self, shapes: [Shape], at: Size, reach: Size) -> Bool {
  proved require @shift == Cell { x: 0, y: 0 }, at < shapes.size
  claim if result {
    any other in shapes { is_turned(shapes[at], @turn(), other) }
  }

  shape = shapes[at]
  outline = outline_of(shape.cells, cell => @move(cell, shape.width, shape.height))
  for number in max(0, at - reach)..min(at + reach + 1, shapes.size) {
    other = shapes[number]
    if other.outline == outline and @confirms(shape, other) { return true }
  }

  false
}

// Says how many mask tests would take as long as `keeps` does. Small shapes are only compared by
// their outlines.
pub fn keeping_overhead(shapes: [Shape]) -> Int {
  shapes.sum(shape => shape.cells.size * if shape.is_small() { 2 } else { 32 })
}

spec fn Symmetry.moved(self, shape: Shape) -> [Cell] {
  shape.cells.map(cell => @move(cell, shape.width, shape.height))
}

// Says whether it carries a shape to another, which is known to have the right outline.
fn Symmetry.confirms(self, shape: Shape, other: Shape) -> Bool {
  proved require @shift == Cell { x: 0, y: 0 }
  proved require every bit in 0..64 {
    masks.has_bit(other.outline, bit)
      == shape.cells.any(cell => folded(@move(cell, shape.width, shape.height)) == bit)
  }

  claim if result { is_turned(shape, @turn(), other) }

  if shape.is_small() and other.is_small() {
    prove every cell in shape.cells { other.cells.has(@move(cell, shape.width, shape.height)) } by {
      prove masks.has_bit(other.outline, folded(@move(cell, shape.width, shape.height)))
    }

    prove every cell in other.cells { @moved(shape).has(cell) } by {
      prove masks.has_bit(other.outline, folded(cell))
    }

    return true
  }

  prove if other.cells.size == shape.cells.size
      and every cell in shape.cells { other.cells.has(@move(cell, shape.width, shape.height)) } {
    is_turned(shape, @turn(), other)
  } by {
    pigeonhole(@moved(shape), cell => cell, other.cells)
    same_cells(self, shape, other)
  }

  other.cells.size == shape.cells.size
    and shape.cells.all(cell => other.has(@move(cell, shape.width, shape.height)))
}

pub spec fn is_symmetry(shapes: [Shape], area: Area, symmetry: Symmetry) -> Bool {
  is_kept(shapes, symmetry.turn())
    and area.stones.all.is_empty()
    and (area.width == area.height or not symmetry.swaps)
    and 0 <= symmetry.shift.x < area.width
    and 0 <= symmetry.shift.y < area.height
    and (area.kind == :patch or symmetry.shift == Cell { x: 0, y: 0 })
}

// Returns them all, including the one that moves nothing. Only a patch can be shifted. Stones
// seldom leave any others, so none is returned for an area that has some.
pub fn all(shapes: [Shape], area: Area) -> List<Symmetry> {
  claim every symmetry in result { is_symmetry(shapes, area, symmetry) }

  if not area.stones.is_empty() { return [] }
  shifts = if area.kind == :patch { area.cell_count() } else { 1 }
  var found = List<Symmetry>()
  for number in 0..8 {
    turn = Symmetry { flips_x: number & 1 != 0, flips_y: number & 2 != 0, swaps: number & 4 != 0 }
    if (turn.swaps and area.width != area.height) or not turn.keeps(shapes) { continue }
    for index in 0..shifts { found.push(Symmetry { ..turn, shift: area.cell_at(index) }) }
  }

  found
}
