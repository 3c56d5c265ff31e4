// What every method's proof needs to know about a pairing.
part of denial

proof fn writing_out(pairing: Pairing, whole: Pairing, x: Int, y: Int) {
  require defense.is_tiled(pairing), whole.area == pairing.area, whole.tile == pairing.area
  require every column in 0..whole.area.width, row in 0..whole.area.height {
    step_at(whole, column, row) == step_at(pairing, column, row)
  }

  claim step_at(whole, x, y) == step_at(pairing, x, y)

  if pairing.area.kind == :patch {
    defense.step_repeats(whole, x, y, 0, 0)
    multiple_repeats(x, pairing.area.width, pairing.tile.width)

    // The rows repeat as the columns do.
    multiple_repeats(y, pairing.area.height, pairing.tile.height)
  }
}

// Carries a placement's pair to each of its copies, on a patch that may be made of smaller ones.
pub proof fn tiled_repeats(pairing: Pairing, shape: Shape, x: Int, y: Int) {
  require defense.is_tiled(pairing), pairing.area.kind == :patch
  require is_stopped(
    pairing,
    shape,
    x.floor_mod(pairing.area.width),
    y.floor_mod(pairing.area.height),
  )
  claim is_stopped(pairing, shape, x, y)

  whole = tabulated(pairing.area, (column, row) => step_at(pairing, column, row))
  spoiling_alike(
    pairing,
    whole,
    shape,
    x.floor_mod(pairing.area.width),
    y.floor_mod(pairing.area.height),
  )
  defense.stopped_repeats(whole, shape, x, y)
}

proof fn spoiling_alike(pairing: Pairing, whole: Pairing, shape: Shape, x: Int, y: Int) {
  require defense.is_tiled(pairing), whole.area == pairing.area, whole.tile == pairing.area
  require every column in 0..whole.area.width, row in 0..whole.area.height {
    step_at(whole, column, row) == step_at(pairing, column, row)
  }

  claim is_spoiled(whole, shape, x, y) == is_spoiled(pairing, shape, x, y)

  prove every cell in shape.cells {
    step_at(whole, x + cell.x, y + cell.y) == step_at(pairing, x + cell.x, y + cell.y)
  } by {
    writing_out(pairing, whole, x + cell.x, y + cell.y)
  }
}

proof fn multiple_repeats(at: Int, multiple: Int, period: Int) {
  require period > 0, multiple > 0, multiple % period == 0
  claim at.floor_mod(multiple).floor_mod(period) == at.floor_mod(period)
}

// Says whether two of a shape's cells are partners, when its corner is at x,y.
pub spec fn joins(pairing: Pairing, x: Int, y: Int, a: Cell, b: Cell) -> Bool {
  step = step_at(pairing, x + a.x, y + a.y)
  a != b and step.dx == b.x - a.x and step.dy == b.y - a.y
}

// Returns two of a shape's cells that spoil it at x,y, in reading order.
pub spec fn pair_in(
  pairing: Pairing,
  shapes: [Shape],
  shape: Shape,
  x: Int,
  y: Int,
) -> (Cell, Cell) {
  require defends(pairing, shapes, pairing.area), shapes.has(shape), wins(pairing.area, shape, x, y)
  claim shape.cells.has(result.0), shape.cells.has(result.1)
  claim (result.0.y, result.0.x) < (result.1.y, result.1.x)
  claim joins(pairing, x, y, result.0, result.1), joins(pairing, x, y, result.1, result.0)

  proof defense.stopped_repeats(pairing, shape, x, y)

  a = shape.cells.first_where(a => shape.cells.any(b => joins(pairing, x, y, a, b))) else never
  b = shape.cells.first_where(b => joins(pairing, x, y, a, b)) else never
  proof defense.mutual_repeats(pairing, x + a.x, y + a.y)
  if (a.y, a.x) < (b.y, b.x) { (a, b) } else { (b, a) }
}

// Numbers the cells as Area.index_of does.
pub spec fn index_at(area: Area, x: Int, y: Int) -> Int {
  claim 0 <= result < area.width * area.height
  claim result % area.width == x.floor_mod(area.width),
    result / area.width == y.floor_mod(area.height)

  y.floor_mod(area.height) * area.width + x.floor_mod(area.width)
}

// Returns the number of the cell that's this far from another. The edges wrap around.
pub spec fn shifted(area: Area, index: Int, dx: Int, dy: Int) -> Int {
  opaque

  claim 0 <= result < area.width * area.height

  index_at(area, index % area.width + dx, index / area.width + dy)
}

pub proof fn shifting(area: Area, x: Int, y: Int, dx: Int, dy: Int) {
  claim shifted(area, index_at(area, x, y), dx, dy) == index_at(area, x + dx, y + dy)

  defense.offset_repeats(x, dx, area.width)
  defense.offset_repeats(y, dy, area.height)
}

pub proof fn shifting_back(area: Area, index: Int, dx: Int, dy: Int) {
  require 0 <= index < area.width * area.height
  claim shifted(area, shifted(area, index, dx, dy), -dx, -dy) == index

  (x, y) = (index % area.width, index / area.width)
  prove index_at(area, x, y) == index
  shifting(area, x + dx, y + dy, -dx, -dy)
}

// Returns the way from the cell with this number to its partner.
pub spec fn step_of(pairing: Pairing, index: Int) -> Step {
  opaque

  step_at(pairing, index % pairing.area.width, index / pairing.area.width)
}

pub proof fn step_of_cell(pairing: Pairing, x: Int, y: Int) {
  require pairing.tile == pairing.area, is_inside(pairing.area, x, y)
  claim step_of(pairing, index_at(pairing.area, x, y)) == step_at(pairing, x, y)

  defense.step_repeats(pairing, x, y, 0, 0)
}

// Says whether the step leads to a later cell in reading order.
pub spec fn is_forward(step: Step) -> Bool { step.dy > 0 or (step.dy == 0 and step.dx > 0) }

// The way back is the opposite of the way there, so a cell's partner is never a copy of it.
pub proof fn step_back(pairing: Pairing, shapes: [Shape], index: Int) {
  require defends(pairing, shapes, pairing.area),
    0 <= index < pairing.area.width * pairing.area.height
  claim partner_of(pairing, index)
    == shifted(pairing.area, index, step_of(pairing, index).dx, step_of(pairing, index).dy)
  claim step_of(pairing, partner_of(pairing, index)).dx == -step_of(pairing, index).dx
  claim step_of(pairing, partner_of(pairing, index)).dy == -step_of(pairing, index).dy

  (x, y) = (index % pairing.area.width, index / pairing.area.width)
  step = step_at(pairing, x, y)
  prove is_mutual(pairing, x, y)
  step_of_cell(pairing, x + step.dx, y + step.dy)
}

// Returns the number of a cell's partner, or its own if it has none.
pub spec fn partner_of(pairing: Pairing, index: Int) -> Int {
  opaque

  claim 0 <= result < pairing.area.width * pairing.area.height

  (x, y) = (index % pairing.area.width, index / pairing.area.width)
  step = step_at(pairing, x, y)
  index_at(pairing.area, x + step.dx, y + step.dy)
}

pub proof fn partner_at(pairing: Pairing, x: Int, y: Int) {
  require pairing.tile == pairing.area, is_inside(pairing.area, x, y)
  claim partner_of(pairing, index_at(pairing.area, x, y))
    == index_at(pairing.area, x + step_at(pairing, x, y).dx, y + step_at(pairing, x, y).dy)

  defense.step_repeats(pairing, x, y, 0, 0)
  defense.offset_repeats(x, step_at(pairing, x, y).dx, pairing.area.width)
  defense.offset_repeats(y, step_at(pairing, x, y).dy, pairing.area.height)
}

pub proof fn partners_are_mutual(pairing: Pairing, shapes: [Shape], index: Int) {
  require defends(pairing, shapes, pairing.area),
    0 <= index < pairing.area.width * pairing.area.height
  claim partner_of(pairing, partner_of(pairing, index)) == index

  (x, y) = (index % pairing.area.width, index / pairing.area.width)
  step = step_at(pairing, x, y)
  prove index_at(pairing.area, x, y) == index and is_mutual(pairing, x, y)
  partner_at(pairing, x + step.dx, y + step.dy)
}

// Says whether the cell with this number has a stone.
pub spec fn is_occupied(area: Area, index: Int) -> Bool {
  opaque

  0 <= index < area.width * area.height
    and defense.is_taken(area, index % area.width, index / area.width)
}

// Returns the pairing that has these steps in the area itself.
pub spec fn tabulated(area: Area, step_for: fn(Int, Int) -> Step) -> Pairing {
  claim result.area == area, result.tile == area
  claim every x in 0..area.width, y in 0..area.height { step_at(result, x, y) == step_for(x, y) }

  indexes = range_list(0, area.width * area.height)
  Pairing { area, tile: area, steps: indexes.map(i => step_for(i % area.width, i / area.width)) }
}

// Drops the pairs that leave the board, or use one of its stones.
spec fn cropped_step(pairing: Pairing, board: Area, corner: Cell, x: Int, y: Int) -> Step {
  step = step_at(pairing, corner.x + x, corner.y + y)
  if is_free(board, x, y) and is_free(board, x + step.dx, y + step.dy) { step } else { unpaired }
}

// The pairing is for a larger area, in which the board has its top left cell at `corner`.
pub proof fn cropping_defends(pairing: Pairing, shapes: [Shape], board: Area, corner: Cell) {
  require 0 <= corner.x < grid.max_side, 0 <= corner.y < grid.max_side
  require board.kind == :board, every x: Int, y: Int { is_mutual(pairing, x, y) }
  require every x in 0..board.width, y in 0..board.height {
    if has_stone(board, :builder, x, y) { step_at(pairing, corner.x + x, corner.y + y) == unpaired }
  }

  require every shape: Shape, x: Int, y: Int {
    if shapes.has(shape) and wins(board, shape, x, y) {
      is_spoiled(pairing, shape, corner.x + x, corner.y + y)
    }
  }

  claim not has_no_pairing(shapes, board)

  cropped = tabulated(board, (x, y) => cropped_step(pairing, board, corner, x, y))
  prove every x: Int, y: Int {
    step_at(cropped, x, y) == cropped_step(pairing, board, corner, x, y)
  }

  prove every x: Int, y: Int { is_mutual(cropped, x, y) } by {
    if is_inside(board, x, y) { prove is_mutual(pairing, corner.x + x, corner.y + y) }
  }

  prove every shape: Shape, x: Int, y: Int {
    if shapes.has(shape) and wins(board, shape, x, y) { is_spoiled(cropped, shape, x, y) }
  } by {
    (a, b) = defense.spoiler(pairing, shape, corner.x + x, corner.y + y)
    prove is_free(board, x + a.x, y + a.y)
    prove is_free(board, x + b.x, y + b.y)
    prove step_at(cropped, x + a.x, y + a.y)
      == step_at(pairing, corner.x + x + a.x, corner.y + y + a.y)
  }

  prove avoids_stones(cropped)
}

proof fn defending_within(pairing: Pairing, shapes: [Shape], board: Area, corner: Cell) {
  require defends(pairing, shapes, pairing.area),
    is_board_within(board, corner, :exactly(pairing.area))
  claim not has_no_pairing(shapes, board)

  prove every shape: Shape, x: Int, y: Int {
    if shapes.has(shape) and wins(board, shape, x, y) {
      is_spoiled(pairing, shape, corner.x + x, corner.y + y)
    }
  } by {
    _ = pair_in(pairing, shapes, shape, corner.x + x, corner.y + y)
  }

  cropping_defends(pairing, shapes, board, corner)
}
