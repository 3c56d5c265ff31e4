// Why a pairing's mirror image is a pairing too.
part of symmetry

proof fn same_cells(symmetry: Symmetry, shape: Shape, other: Shape) {
  require symmetry.shift == Cell { x: 0, y: 0 }
  require every cell in shape.cells {
    other.cells.has(symmetry.move(cell, shape.width, shape.height))
  }

  require every cell in other.cells { symmetry.moved(shape).has(cell) }
  claim is_turned(shape, symmetry.turn(), other)
}

pub spec fn Symmetry.carry(self, area: Area, x: Int, y: Int) -> (Int, Int) {
  column = if @flips_x { area.width - 1 - x } else { x }
  row = if @flips_y { area.height - 1 - y } else { y }
  if @swaps { (row + @shift.x, column + @shift.y) } else { (column + @shift.x, row + @shift.y) }
}

// Returns the step that the symmetry turns into this one.
pub spec fn Symmetry.turn_back(self, step: Step) -> Step {
  (dx, dy) = if @swaps { (step.dy, step.dx) } else { (step.dx, step.dy) }
  Step {
    dx: if @flips_x { i16.of(-dx) else 0 } else { dx },
    dy: if @flips_y { i16.of(-dy) else 0 } else { dy },
  }
}

spec fn Symmetry.step_behind(self, pairing: Pairing, x: Int, y: Int) -> Step {
  (column, row) = @carry(pairing.area, x, y)
  @turn_back(step_at(pairing, column, row))
}

// Returns the pairing that the symmetry carries to this one.
pub spec fn Symmetry.mirror(self, pairing: Pairing) -> Pairing {
  opaque

  claim result.area == pairing.area, result.tile == pairing.area
  claim every x in 0..pairing.area.width, y in 0..pairing.area.height {
    step_at(result, x, y) == @step_behind(pairing, x, y)
  }

  denial.tabulated(pairing.area, (x, y) => @step_behind(pairing, x, y))
}

proof fn flip_repeats(at: Int, offset: Int, period: Int) {
  require period > 0
  claim (offset - at.floor_mod(period)).floor_mod(period) == (offset - at).floor_mod(period)
}

pub proof fn mirror_step(pairing: Pairing, shapes: [Shape], symmetry: Symmetry, x: Int, y: Int) {
  require pairing.tile == pairing.area, is_symmetry(shapes, pairing.area, symmetry)
  claim step_at(symmetry.mirror(pairing), x, y) == symmetry.step_behind(pairing, x, y)

  area = pairing.area
  if area.kind == :patch {
    (home_x, home_y) = (x.floor_mod(area.width), y.floor_mod(area.height))
    (shift_x, shift_y) = if symmetry.swaps {
      (symmetry.shift.y, symmetry.shift.x)
    } else {
      (symmetry.shift.x, symmetry.shift.y)
    }

    defense.step_repeats(symmetry.mirror(pairing), x, y, 0, 0)
    defense.offset_repeats(x, shift_x, area.width)
    defense.offset_repeats(y, shift_y, area.height)
    flip_repeats(x, area.width - 1 + shift_x, area.width)
    flip_repeats(y, area.height - 1 + shift_y, area.height)
    (far, near) = (symmetry.carry(area, x, y), symmetry.carry(area, home_x, home_y))
    prove far.0.floor_mod(area.width) == near.0.floor_mod(area.width)
    prove far.1.floor_mod(area.height) == near.1.floor_mod(area.height)
    prove step_at(pairing, far.0, far.1) == step_at(pairing, near.0, near.1)
  }
}

proof fn mirror_is_mutual(pairing: Pairing, shapes: [Shape], symmetry: Symmetry, x: Int, y: Int) {
  require defends(pairing, shapes, pairing.area), is_symmetry(shapes, pairing.area, symmetry)
  claim is_mutual(symmetry.mirror(pairing), x, y)

  (column, row) = symmetry.carry(pairing.area, x, y)
  step = symmetry.step_behind(pairing, x, y)
  defense.mutual_repeats(pairing, column, row)
  mirror_step(pairing, shapes, symmetry, x, y)
  mirror_step(pairing, shapes, symmetry, x + step.dx, y + step.dy)
}

// Returns the shape's cell that the turn carries to this one of the other's.
spec fn cell_behind(shape: Shape, turn: Turn, other: Shape, cell: Cell) -> Cell {
  require is_turned(shape, turn, other), other.cells.has(cell)
  claim shape.cells.has(result)

  (column, row) = if turn.swaps { (cell.y, cell.x) } else { (cell.x, cell.y) }
  x = if turn.flips_x { shape.width - 1 - column } else { column }
  y = if turn.flips_y { shape.height - 1 - row } else { row }
  prove has_cell(other.cells, cell.x, cell.y)
  prove has_cell(shape.cells, x, y)
  Cell { x, y }
}

proof fn mirror_spoils(
  pairing: Pairing,
  shapes: [Shape],
  symmetry: Symmetry,
  shape: Shape,
  x: Int,
  y: Int,
) {
  require defends(pairing, shapes, pairing.area), is_symmetry(shapes, pairing.area, symmetry)
  require shapes.has(shape), fits(pairing.area, shape, x, y)
  claim is_spoiled(symmetry.mirror(pairing), shape, x, y)

  other = shapes.first_where(other => is_turned(shape, symmetry.turn(), other)) else never
  (left, top) = symmetry.carry(
    pairing.area,
    if symmetry.flips_x { x + shape.width - 1 } else { x },
    if symmetry.flips_y { y + shape.height - 1 } else { y },
  )
  (c, d) = denial.pair_in(pairing, shapes, other, left, top)
  (a, b) =
    (cell_behind(shape, symmetry.turn(), other, c), cell_behind(shape, symmetry.turn(), other, d))
  mirror_step(pairing, shapes, symmetry, x + a.x, y + a.y)
}

pub proof fn mirror_defends(pairing: Pairing, shapes: [Shape], symmetry: Symmetry) {
  require defends(pairing, shapes, pairing.area), is_symmetry(shapes, pairing.area, symmetry)
  claim defends(symmetry.mirror(pairing), shapes, pairing.area)

  prove every x: Int, y: Int { is_mutual(symmetry.mirror(pairing), x, y) } by {
    mirror_is_mutual(pairing, shapes, symmetry, x, y)
  }

  prove every shape: Shape, x: Int, y: Int {
    if shapes.has(shape) and fits(pairing.area, shape, x, y) {
      is_spoiled(symmetry.mirror(pairing), shape, x, y)
    }
  } by {
    mirror_spoils(pairing, shapes, symmetry, shape, x, y)
  }
}
