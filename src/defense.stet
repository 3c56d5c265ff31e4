// A pairing, and the check that it stops the builder. The search proposes a Pairing, but only a
// Defense is ever drawn or played, so nothing here relies on the search or its masks.
import ./denial { joins }
import ./grid { Area, Cell }
import ./needless { stand_for }
import ./shape { Shape, has_cell }
import ./stones { Player, Stone }

// The way from a cell to its partner.
pub data Step { dx: i16, dy: i16 }

pub fn Step.between(from: Cell, to: Cell) -> Step {
  Step { dx: i16(to.x - from.x), dy: i16(to.y - from.y) }
}

pub const unpaired = Step { dx: 0, dy: 0 }

// It has a step for each cell of the tile, in reading order. The tile is either the area itself, or
// a patch that's repeated over it, without the pairs that would cross a board's edge or use one
// of its stones.
pub data Pairing { area: Area, tile: Area, steps: List<Step> }
  where steps.size == tile.width * tile.height

pub type Defense { pub readonly shapes: List<Shape>, pub readonly pairing: Pairing }
  claim is_tiled(@pairing)
  // No cell belongs to two pairs.
  claim every x: Int, y: Int { is_mutual(@pairing, x, y) }
  // No pair uses a cell that has a stone.
  claim avoids_stones(@pairing)
  // Every winning placement contains both cells of some pair. On a patch, that covers the whole of
  // the endless board.
  claim every shape in @shapes {
    every x: Int, y: Int {
      if wins(@pairing.area, shape, x, y) { is_spoiled(@pairing, shape, x, y) }
    }
  }

pub spec fn is_tiled(pairing: Pairing) -> Bool {
  (area, tile) = (pairing.area, pairing.tile)
  area.kind == :board or (area.width % tile.width == 0 and area.height % tile.height == 0)
}

pub spec fn is_inside(area: Area, x: Int, y: Int) -> Bool {
  area.kind == :patch or (0 <= x < area.width and 0 <= y < area.height)
}

// Says whether the shape can be placed with its corner at x,y.
pub spec fn fits(area: Area, shape: Shape, x: Int, y: Int) -> Bool {
  is_inside(area, x, y) and is_inside(area, x + shape.width - 1, y + shape.height - 1)
}

pub spec fn has_stone(area: Area, owner: Player, x: Int, y: Int) -> Bool {
  if area.kind == :board { return area.stones.has(owner, x, y) }
  area.stones.has(owner, x.floor_mod(area.width), y.floor_mod(area.height))
}

pub spec fn is_taken(area: Area, x: Int, y: Int) -> Bool {
  has_stone(area, :builder, x, y) or has_stone(area, :defender, x, y)
}

pub spec fn is_free(area: Area, x: Int, y: Int) -> Bool {
  is_inside(area, x, y) and not is_taken(area, x, y)
}

// Says whether the shape, placed with its corner at x,y, is a winning placement. One that has a
// defender's stone isn't.
pub spec fn wins(area: Area, shape: Shape, x: Int, y: Int) -> Bool {
  fits(area, shape, x, y)
    and every cell in shape.cells { not has_stone(area, :defender, x + cell.x, y + cell.y) }
}

pub spec fn step_at(pairing: Pairing, x: Int, y: Int) -> Step {
  (area, tile) = (pairing.area, pairing.tile)
  if not is_inside(area, x, y) { return unpaired }
  step = pairing.steps[y.floor_mod(tile.height) * tile.width + x.floor_mod(tile.width)]
  if tile.kind == :board or area.kind == :patch { return step }
  if is_free(area, x, y) and is_free(area, x + step.dx, y + step.dy) { step } else { unpaired }
}

// Says whether the cell is its partner's partner. An unpaired cell counts as its own.
pub spec fn is_mutual(pairing: Pairing, x: Int, y: Int) -> Bool {
  there = step_at(pairing, x, y)
  back = step_at(pairing, x + there.dx, y + there.dy)
  back.dx == -there.dx and back.dy == -there.dy
}

pub spec fn avoids_stones(pairing: Pairing) -> Bool {
  every x: Int, y: Int {
    if is_taken(pairing.area, x, y) { step_at(pairing, x, y) == unpaired }
  }
}

// Says whether the shape, placed with its corner at x,y, has two cells that are partners.
pub spec fn is_spoiled(pairing: Pairing, shape: Shape, x: Int, y: Int) -> Bool {
  any first in shape.cells {
    step = step_at(pairing, x + first.x, y + first.y)
    any second in shape.cells {
      second != first and second.x == first.x + step.dx and second.y == first.y + step.dy
    }
  }
}

pub inline fn has_room(area: Area, shape: Shape, corner: Cell) -> Bool {
  claim result == fits(area, shape, corner.x, corner.y)

  area.has(corner) and area.has(corner.plus(Cell { x: shape.width - 1, y: shape.height - 1 }))
}

// Says whether the shape can be placed at all.
pub inline fn has_any_room(area: Area, shape: Shape) -> Bool { has_room(area, shape, grid.origin) }

pub inline fn is_winning(area: Area, shape: Shape, corner: Cell) -> Bool {
  claim result == wins(area, shape, corner.x, corner.y)

  if not has_room(area, shape, corner) { return false }
  area.stones.is_empty() or shape.cells.all(cell => area.owner(corner.plus(cell)) != :defender)
}

// Returns the pairing in which no cell has a partner.
pub fn Pairing.new(area: Area) -> Pairing {
  Pairing { area, tile: area, steps: List.filled(area.cell_count(), unpaired) }
}

// Makes partners of two cells, and on a patch, of all their copies.
pub fn Pairing.join(edit self, a: Cell, b: Cell) {
  require @area.has(a), @area.has(b)

  @steps[@tile.index_of(a)] = Step.between(a, b)
  @steps[@tile.index_of(b)] = Step.between(b, a)
}

pub fn Pairing.step(self, cell: Cell) -> Step {
  claim result == step_at(self, cell.x, cell.y)

  if not @area.has(cell) { return unpaired }
  step = @steps[@tile.index_of(cell)]
  if @tile.kind == :board or @area.kind == :patch { return step }
  partner = Cell { x: cell.x + step.dx, y: cell.y + step.dy }
  if @area.has_free(cell) and @area.has_free(partner) { step } else { unpaired }
}

pub fn Pairing.partner(self, cell: Cell) -> Cell? {
  step = @step(cell)
  if step == unpaired { none } else { Cell { x: cell.x + step.dx, y: cell.y + step.dy } }
}

// Lays a patch's pairing over another area. Each placement there is also one on the endless board,
// and keeps its pair unless it has a stone. So however large the area is, only those through the
// builder's stones are checked again. Returns none if one of them is left without a pair.
pub fn Defense.spread_over(take self, area: Area) -> Defense? {
  require @pairing.area.kind == :patch,
    @pairing.tile.kind == :patch,
    @pairing.area.stones.is_empty()
  require area.kind == :board or (area.is_multiple_of(@pairing.tile) and area.stones.is_empty())
  claim if area.stones.all.all(stone => stone.owner == :defender) { result is not none }
  claim if result is some(spread) { spread.shapes == old @shapes and spread.pairing.area == area }

  spec patch = self
  pairing = Pairing { ..@pairing, area }
  for stone in area.stones.all {
    if stone.owner == :builder and not stops_through(pairing, @shapes, stone.cell) { return none }
  }

  prove every shape: Shape, x: Int, y: Int {
    if patch.shapes.has(shape) and wins(area, shape, x, y) { is_spoiled(pairing, shape, x, y) }
  } by {
    if shape.cells.first_where(cell => has_stone(area, :builder, x + cell.x, y + cell.y))
        is some(cell) {
      stone = area.stones.stone_at(:builder, x + cell.x, y + cell.y)
      prove is_stopped(pairing, shape, stone.cell.x - cell.x, stone.cell.y - cell.y)
    } else {
      spreading(patch, pairing, shape, x, y)
    }
  }

  Defense { shapes: @shapes, pairing }
}

// A pairing that stops the needed shapes stops the needless ones too.
pub fn Defense.against_all(take self, shapes: [Shape]) -> Defense {
  proved require stand_for(@shapes, shapes, :exactly(@pairing.area))
  claim result.shapes == shapes, result.pairing == old @pairing

  prove every shape: Shape, x: Int, y: Int {
    if shapes.has(shape) and wins(@pairing.area, shape, x, y) { is_spoiled(@pairing, shape, x, y) }
  } by {
    needless.spoiling_all(@pairing, @shapes, shapes, shape, x, y)
  }

  Defense { shapes: copy shapes, pairing: @pairing }
}

// Says whether each winning placement that has this cell contains a pair.
fn stops_through(pairing: Pairing, shapes: [Shape], through: Cell) -> Bool {
  claim result == every shape in shapes, cell in shape.cells {
    is_stopped(pairing, shape, through.x - cell.x, through.y - cell.y)
  }

  shapes.all(shape => shape.cells.all(cell => stops(pairing, shape, through.minus(cell))))
}

// Returns none unless the pairs are disjoint, use no stone and spoil every winning placement.
pub fn Defense.check(shapes: [Shape], take pairing: Pairing) -> Defense? {
  require pairing.tile == pairing.area
  claim (result is not none)
    == (avoids_stones(old pairing)
      and every x: Int, y: Int { is_mutual(old pairing, x, y) }
      and every shape in shapes {
        every x: Int, y: Int { is_stopped(old pairing, shape, x, y) }
      })

  claim if result is some(defense) { defense.shapes == shapes and defense.pairing == old pairing }

  if not is_disjoint(pairing) or uses_a_stone(pairing) { return none }
  for shape in shapes {
    if not spoils_everywhere(pairing, shape) { return none }
  }

  Defense { shapes: copy shapes, pairing }
}

// Returns none if the board has a winning placement. It fills a table with an entry for each place
// where a shape fits, so the caller should first see that there are few of those.
pub fn Defense.without_pairs(shapes: [Shape], board: Area) -> Defense? {
  require board.kind == :board
  claim (result is not none) == every shape in shapes { never_wins(board, shape) }
  claim if result is some(defense) { defense.shapes == shapes and defense.pairing.area == board }

  if not shapes.all(shape => is_shut_out(board, shape)) { return none }
  pairing = Pairing {
    area: board,
    tile: Area { kind: :patch, width: 1, height: 1 },
    steps: [unpaired],
  }

  Defense { shapes: copy shapes, pairing }
}

pub spec fn never_wins(area: Area, shape: Shape) -> Bool {
  every x: Int, y: Int { not wins(area, shape, x, y) }
}

fn is_shut_out(board: Area, shape: Shape) -> Bool {
  proved require board.kind == :board
  claim result == never_wins(board, shape)

  if not has_any_room(board, shape) { return true }
  (columns, rows) = (board.width - shape.width + 1, board.height - shape.height + 1)
  var is_blocked = List.filled(rows, List.filled(columns, false))
  for number, stone in board.stones.all {
    invariant every y in 0..rows, x in 0..columns {
      is_blocked[y][x] == any done in board.stones.all[..number] { blocks(done, shape.cells, x, y) }
    }

    if stone.owner != :defender { continue }
    spec before = is_blocked
    for at, cell in shape.cells {
      invariant is_blocked.size == rows, every row in is_blocked { row.size == columns }
      invariant every y in 0..rows, x in 0..columns {
        is_blocked[y][x] == (before[y][x] or blocks(stone, shape.cells[..at], x, y))
      }

      corner = stone.cell.minus(cell)
      if has_room(board, shape, corner) { is_blocked[corner.y][corner.x] = true }
    }
  }

  prove every y in 0..rows, x in 0..columns {
    is_blocked[y][x] == not wins(board, shape, x, y)
  } by {
    blocking(board, shape, x, y)
  }

  not is_blocked.any(row => row.has(false))
}

spec fn blocks(stone: Stone, cells: [Cell], x: Int, y: Int) -> Bool {
  stone.owner == :defender and has_cell(cells, stone.cell.x - x, stone.cell.y - y)
}

proof fn blocking(board: Area, shape: Shape, x: Int, y: Int) {
  require board.kind == :board, fits(board, shape, x, y)
  claim wins(board, shape, x, y)
    == not any stone in board.stones.all { blocks(stone, shape.cells, x, y) }
}

fn uses_a_stone(pairing: Pairing) -> Bool {
  require pairing.tile == pairing.area
  claim result == not avoids_stones(pairing)

  area = pairing.area
  area.stones.all.any(
    stone => area.owner(stone.cell) is not none and pairing.step(stone.cell) != unpaired
  )
}

fn is_disjoint(pairing: Pairing) -> Bool {
  require pairing.tile == pairing.area
  claim result == every x: Int, y: Int { is_mutual(pairing, x, y) }

  for y in 0..pairing.area.height {
    invariant every row in 0..y, column in 0..pairing.area.width { is_mutual(pairing, column, row) }

    for x in 0..pairing.area.width {
      invariant every column in 0..x { is_mutual(pairing, column, y) }

      there = pairing.step(Cell { x, y })
      back = pairing.step(Cell { x: x + there.dx, y: y + there.dy })
      if back.dx != -Int(there.dx) or back.dy != -Int(there.dy) { return false }
    }
  }

  prove every x: Int, y: Int { is_mutual(pairing, x, y) } by { mutual_repeats(pairing, x, y) }
  true
}

fn spoils_everywhere(pairing: Pairing, shape: Shape) -> Bool {
  require pairing.tile == pairing.area
  claim result == every x: Int, y: Int { is_stopped(pairing, shape, x, y) }

  area = pairing.area
  for y in 0..area.height {
    invariant every row in 0..y, column in 0..area.width { is_stopped(pairing, shape, column, row) }

    for x in 0..area.width {
      if not stops(pairing, shape, Cell { x, y }) { return false }
    }
  }

  prove every x: Int, y: Int { is_stopped(pairing, shape, x, y) } by {
    stopped_repeats(pairing, shape, x, y)
  }

  true
}

inline fn stops(pairing: Pairing, shape: Shape, corner: Cell) -> Bool {
  claim result == is_stopped(pairing, shape, corner.x, corner.y)

  // A pair usually turns up early, but it takes every cell to show that no stone is in the way.
  if not has_room(pairing.area, shape, corner) { return true }
  find_pair(pairing, shape, corner) is not none or not is_winning(pairing.area, shape, corner)
}

// Returns the number of the placement's first cell that has its partner in it too.
pub inline fn find_pair(pairing: Pairing, shape: Shape, corner: Cell) -> Size? {
  claim (result is not none) == is_spoiled(pairing, shape, corner.x, corner.y)

  for at, cell in shape.cells {
    step = pairing.step(Cell { x: corner.x + cell.x, y: corner.y + cell.y })
    if step != unpaired and shape.has(Cell { x: cell.x + step.dx, y: cell.y + step.dy }) {
      return at
    }
  }

  none
}

pub spec fn is_stopped(pairing: Pairing, shape: Shape, x: Int, y: Int) -> Bool {
  not wins(pairing.area, shape, x, y) or is_spoiled(pairing, shape, x, y)
}

// The checks only visit one copy of a patch. These lemmas carry what they find to all the others.
pub proof fn offset_repeats(at: Int, offset: Int, period: Int) {
  require period > 0
  claim (at.floor_mod(period) + offset).floor_mod(period) == (at + offset).floor_mod(period)
}

pub proof fn step_repeats(pairing: Pairing, x: Int, y: Int, dx: Int, dy: Int) {
  require pairing.tile == pairing.area, is_inside(pairing.area, x, y)
  claim step_at(pairing, x + dx, y + dy)
    == step_at(pairing, x.floor_mod(pairing.area.width) + dx, y.floor_mod(pairing.area.height) + dy)

  offset_repeats(x, dx, pairing.area.width)
  offset_repeats(y, dy, pairing.area.height)
}

pub proof fn mutual_repeats(pairing: Pairing, x: Int, y: Int) {
  require pairing.tile == pairing.area
  require is_mutual(pairing, x.floor_mod(pairing.area.width), y.floor_mod(pairing.area.height))
  claim is_mutual(pairing, x, y)

  if is_inside(pairing.area, x, y) {
    there = step_at(pairing, x, y)
    step_repeats(pairing, x, y, 0, 0)
    step_repeats(pairing, x, y, there.dx, there.dy)
  }
}

pub proof fn stopped_repeats(pairing: Pairing, shape: Shape, x: Int, y: Int) {
  require pairing.tile == pairing.area
  require is_stopped(
    pairing,
    shape,
    x.floor_mod(pairing.area.width),
    y.floor_mod(pairing.area.height),
  )
  claim is_stopped(pairing, shape, x, y)

  if is_inside(pairing.area, x, y) {
    home_x = x.floor_mod(pairing.area.width)
    home_y = y.floor_mod(pairing.area.height)
    prove every cell in shape.cells {
      step_at(pairing, x + cell.x, y + cell.y) == step_at(pairing, home_x + cell.x, home_y + cell.y)
    } by {
      step_repeats(pairing, x, y, cell.x, cell.y)
    }

    prove every cell in shape.cells {
      has_stone(pairing.area, :defender, x + cell.x, y + cell.y)
        == has_stone(pairing.area, :defender, home_x + cell.x, home_y + cell.y)
    } by {
      offset_repeats(x, cell.x, pairing.area.width)
      offset_repeats(y, cell.y, pairing.area.height)
    }
  }
}

// Returns two of the shape's cells that are partners, when its corner is at x,y.
pub spec fn spoiler(pairing: Pairing, shape: Shape, x: Int, y: Int) -> (Cell, Cell) {
  opaque

  require is_spoiled(pairing, shape, x, y)
  claim shape.cells.has(result.0), shape.cells.has(result.1)
  claim joins(pairing, x, y, result.0, result.1)

  a = shape.cells.first_where(a => shape.cells.any(b => joins(pairing, x, y, a, b))) else never
  b = shape.cells.first_where(b => joins(pairing, x, y, a, b)) else never
  (a, b)
}

// A placement that has no stone keeps the patch's pair.
proof fn spreading(patch: Defense, spread: Pairing, shape: Shape, x: Int, y: Int) {
  require patch.pairing.area.kind == :patch, patch.pairing.area.stones.all.is_empty()
  require spread.tile == patch.pairing.tile, spread.steps == patch.pairing.steps
  require patch.shapes.has(shape), wins(spread.area, shape, x, y)
  require every cell in shape.cells { not has_stone(spread.area, :builder, x + cell.x, y + cell.y) }
  claim is_spoiled(spread, shape, x, y)

  prove wins(patch.pairing.area, shape, x, y)

  (a, b) = spoiler(patch.pairing, shape, x, y)
  prove is_free(spread.area, x + a.x, y + a.y) and is_free(spread.area, x + b.x, y + b.y)
  prove step_at(spread, x + a.x, y + a.y) == step_at(patch.pairing, x + a.x, y + a.y)
}
