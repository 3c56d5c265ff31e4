// A game against a defender who follows a pairing.
import ./defense {
  Defense, Pairing, fits, has_room, has_stone, is_inside, is_mutual, is_spoiled, step_at, unpaired,
  wins,
}
import ./grid { Area, Cell }
import ./shape { Shape }
import ./stones { Player, Stone }

// It's always the builder's turn, since the defender answers at once. Each player's cells include
// the stones that it started with.
pub type Duel {
  pub readonly defense: Defense,
  pub readonly builder: Set<Cell>,
  pub readonly defender: Set<Cell>,
  blocked_until: Place,
}
  claim every cell in @builder { not @defender.has(cell) }
  claim every cell in @builder { is_answered(@defense.pairing, @defender, cell) }
  claim every cell in @builder { is_inside(@defense.pairing.area, cell.x, cell.y) }
  claim every cell in @defender { is_inside(@defense.pairing.area, cell.x, cell.y) }
  claim starts_from(@defense.pairing.area, @builder, @defender)
  // A placement that's blocked stays so. The look for a draw can then go on from where it stopped.
  claim are_blocked_before(@defense, @defender, @blocked_until)

// A shape's number, and where its corner is. Placements are ordered by these, in turn.
data Place { shape: Size = 0, y: Size = 0, x: Size = 0 }

spec fn are_blocked_before(defense: Defense, defender: Set<Cell>, end: Place) -> Bool {
  opaque

  defense.pairing.area.kind == :patch or every number in 0..defense.shapes.size, x: Int, y: Int {
    shape = defense.shapes[number]
    if (number, y, x) < (end.shape, end.y, end.x) and fits(defense.pairing.area, shape, x, y) {
      any cell in shape.cells { holds(defender, x + cell.x, y + cell.y) }
    }
  }
}

proof fn staying_blocked(defense: Defense, earlier: Set<Cell>, later: Set<Cell>, end: Place) {
  require are_blocked_before(defense, earlier, end), every cell in earlier { later.has(cell) }
  claim are_blocked_before(defense, later, end)

  prove every x: Int, y: Int {
    if holds(earlier, x, y) { holds(later, x, y) }
  }
}

pub type Reply = as_asked(Cell) | partner(Cell) | spare(Cell) | board_full

pub type Refusal = off_board(Cell) | taken(Cell) | needs_partner(Cell)

pub spec fn holds(cells: Set<Cell>, x: Int, y: Int) -> Bool {
  any cell in cells { cell.x == x and cell.y == y }
}

spec fn starts_from(area: Area, builder: Set<Cell>, defender: Set<Cell>) -> Bool {
  opaque

  every x: Int, y: Int {
    (if has_stone(area, :builder, x, y) { holds(builder, x, y) })
      and if has_stone(area, :defender, x, y) { holds(defender, x, y) }
  }
}

proof fn starting(area: Area, builder: Set<Cell>, defender: Set<Cell>) {
  require every cell: Cell {
    builder.has(cell) == has_stone(area, :builder, cell.x, cell.y)
      and defender.has(cell) == has_stone(area, :defender, cell.x, cell.y)
  }

  claim starts_from(area, builder, defender)
}

pub spec fn are_partners(pairing: Pairing, a: Cell, b: Cell) -> Bool {
  step = step_at(pairing, a.x, a.y)
  a != b and b.x == a.x + step.dx and b.y == a.y + step.dy
}

spec fn is_answered(pairing: Pairing, defender: Set<Cell>, cell: Cell) -> Bool {
  step = step_at(pairing, cell.x, cell.y)
  step == unpaired or holds(defender, cell.x + step.dx, cell.y + step.dy)
}

// Counts the moves that a chess king would need.
pub spec fn distance(a: Cell, b: Cell) -> Int {
  max(max(a.x - b.x, b.x - a.x), max(a.y - b.y, b.y - a.y))
}

// Says whether the defender has a cell in the shape, placed with its corner at x,y.
pub spec fn is_blocked(duel: Duel, shape: Shape, x: Int, y: Int) -> Bool {
  any cell in shape.cells { holds(duel.defender, x + cell.x, y + cell.y) }
}

spec fn is_open(duel: Duel, shape: Shape, x: Int, y: Int) -> Bool {
  fits(duel.defense.pairing.area, shape, x, y) and not is_blocked(duel, shape, x, y)
}

pub spec fn is_draw(duel: Duel) -> Bool {
  duel.defense.pairing.area.kind == :board and every shape in duel.defense.shapes {
    every x: Int, y: Int { not is_open(duel, shape, x, y) }
  }
}

// However the builder plays, and wherever a shape is placed, the builder lacks one of its cells.
pub proof fn builder_never_wins(duel: Duel, shape: Shape, x: Int, y: Int) {
  require duel.defense.shapes.has(shape), fits(duel.defense.pairing.area, shape, x, y)
  claim any cell in shape.cells { not holds(duel.builder, x + cell.x, y + cell.y) }

  if wins(duel.defense.pairing.area, shape, x, y) {
    prove is_spoiled(duel.defense.pairing, shape, x, y)
  }
}

pub fn Duel.new(take defense: Defense) -> Duel {
  require defense.pairing.area.kind == :board or defense.pairing.area.stones.is_empty()
  require defense.pairing.area.stones.all.all(stone => defense.pairing.area.has(stone.cell))
  claim result.defense == old defense

  // Each player starts with just its stones.
  claim every cell: Cell {
    result.builder.has(cell) == has_stone(result.defense.pairing.area, :builder, cell.x, cell.y)
      and result.defender.has(cell)
        == has_stone(result.defense.pairing.area, :defender, cell.x, cell.y)
  }

  var builder = Set<Cell>(), defender = Set<Cell>()
  for at, stone in defense.pairing.area.stones.all {
    invariant every cell: Cell {
      done = defense.pairing.area.stones.all[..at]
      builder.has(cell) == done.has(Stone { cell, owner: :builder })
        and defender.has(cell) == done.has(Stone { cell, owner: :defender })
    }

    match stone.owner {
      :builder => builder.add(stone.cell)
      :defender => defender.add(stone.cell)
    }
  }

  prove every cell: Cell {
    builder.has(cell) == has_stone(defense.pairing.area, :builder, cell.x, cell.y)
      and defender.has(cell) == has_stone(defense.pairing.area, :defender, cell.x, cell.y)
  }

  proof starting(defense.pairing.area, builder, defender)
  var duel = Duel { defense, builder, defender, blocked_until: Place {} }
  duel.blocked_until = duel.first_open()
  duel
}

pub fn Duel.owner(self, cell: Cell) -> Player? {
  if @builder.has(cell) { :builder } else if @defender.has(cell) { :defender } else { none }
}

pub fn Duel.is_free(self, cell: Cell) -> Bool {
  claim result
    == (is_inside(@defense.pairing.area, cell.x, cell.y)
      and not @builder.has(cell)
      and not @defender.has(cell))

  @defense.pairing.area.has(cell) and not @builder.has(cell) and not @defender.has(cell)
}

// The builder may ask for any other free cell, so long as the move has no free partner elsewhere.
pub spec fn may_ask(duel: Duel, move: Cell, asked: Cell) -> Bool {
  asked != move and duel.is_free(asked) and every other: Cell {
    if are_partners(duel.defense.pairing, move, other) and duel.is_free(other) { other == asked }
  }
}

// Gives the cell to the builder, and makes the defender's reply, which the builder may ask for.
pub fn Duel.play(edit self, cell: Cell, asked: Cell? = none) -> Reply {
  claim succeeds
    == ((old self).is_free(cell) and if asked is some(wanted) { may_ask(old self, cell, wanted) })
  claim if fails { identical(self, old self) }
  claim @defense == old @defense
  claim if succeeds {
    every other: Cell {
      @builder.has(other) == (other == cell or (old @builder).has(other))
    }
  }

  // The defender takes the one cell that the reply names.
  claim if succeeds {
    every other: Cell {
      @defender.has(other)
        == (result == :as_asked(other)
          or result == :partner(other)
          or result == :spare(other)
          or (old @defender).has(other))
    }
  }

  claim if succeeds {
    every other: Cell { (result == :as_asked(other)) == (asked == other) }
  }

  // That's the partner if it's free, whatever was asked.
  claim if succeeds {
    every other: Cell {
      if are_partners(@defense.pairing, cell, other) and (old self).is_free(other) {
        @defender.has(other)
      }
    }
  }

  claim if succeeds {
    every other: Cell {
      (result == :partner(other))
        == (asked is none
          and are_partners(@defense.pairing, cell, other)
          and (old self).is_free(other))
    }
  }

  // Otherwise it takes the nearest free cell, and it only passes if none is left.
  claim if succeeds and result is :spare(spare) { is_nearest_free(old self, cell, spare) }
  claim if succeeds and result == :board_full {
    every other: Cell { other == cell or not (old self).is_free(other) }
  }

  @check_free(cell)
  reply: Reply = if asked is some(wanted) {
    @check_reply(cell, wanted)
    :as_asked(wanted)
  } else if @free_partner(cell) is some(partner) {
    :partner(partner)
  } else if @nearest_free(cell) is some(spare) {
    :spare(spare)
  } else {
    :board_full
  }

  @builder.add(cell)
  if reply is :as_asked(taken) | :partner(taken) | :spare(taken) { @defender.add(taken) }

  // The builder can't have had the partner already, or the defender would have had this cell.
  prove is_answered(@defense.pairing, @defender, cell)
  prove every earlier in old @builder { is_answered(@defense.pairing, @defender, earlier) }
  proof staying_blocked(@defense, old @defender, @defender, @blocked_until)
  @blocked_until = @first_open()
  reply
}

fn Duel.check_free(self, cell: Cell) {
  if not @defense.pairing.area.has(cell) { fail Refusal.off_board(cell) }
  if not @is_free(cell) { fail Refusal.taken(cell) }
}

fn Duel.check_reply(self, move: Cell, asked: Cell) {
  @check_free(asked)
  if asked == move { fail Refusal.taken(asked) }

  // If the partner were left free, the builder could take the whole pair, and go on to win.
  if @free_partner(move) is some(partner) and partner != asked {
    fail Refusal.needs_partner(partner)
  }
}

fn Duel.free_partner(self, move: Cell) -> Cell? {
  partner = try @defense.pairing.partner(move)
  if @is_free(partner) { partner } else { none }
}

spec fn is_nearest_free(duel: Duel, move: Cell, cell: Cell) -> Bool {
  cell != move and duel.is_free(cell) and every other: Cell {
    if other != move and duel.is_free(other) { distance(move, cell) <= distance(move, other) }
  }
}

// Looks in wider and wider squares around the builder's move.
fn Duel.nearest_free(self, move: Cell) -> Cell? {
  proved require @is_free(move)
  claim if result is some(cell) { is_nearest_free(self, move, cell) }
  claim if result is none {
    every other: Cell { other == move or not @is_free(other) }
  }

  area = @defense.pairing.area
  if area.kind == :board and @builder.size + @defender.size + 1 == area.cell_count() {
    prove every other: Cell { other == move or not @is_free(other) } by {
      if other != move and @is_free(other) {
        cells_fit(area, @builder.keys() + @defender.keys() + [move, other])
      }
    }

    return none
  }

  var reach = 0
  loop {
    // No square so far had a free cell, so the next one that's found is the nearest.
    invariant every other: Cell {
      if other != move and @is_free(other) { distance(move, other) > reach }
    }

    reach += 1
    for along in -reach..reach + 1 {
      invariant every other: Cell {
        if @is_free(other) and distance(move, other) == reach {
          (if (other.x - move.x).abs() == reach { other.y - move.y } else { other.x - move.x })
            >= along
        }
      }

      for (dx, dy) in [(along, -reach), (-reach, along), (reach, along), (along, reach)] {
        cell = Cell { x: move.x + dx, y: move.y + dy }
        if cell != move and @is_free(cell) { return cell }
      }

      prove every other: Cell {
        (dx, dy) = (other.x - move.x, other.y - move.y)
        if (dx == along and dy.abs() == reach) or (dx.abs() == reach and dy == along) {
          not @is_free(other)
        }
      }
    }
  }
}

proof fn cells_fit(board: Area, cells: [Cell]) {
  require board.kind == :board, cells.all_distinct(cell => cell)
  require every cell in cells { is_inside(board, cell.x, cell.y) }
  claim cells.size <= board.width * board.height

  pigeonhole_in_range(cells, cell => cell.y * board.width + cell.x, 0, board.width * board.height)
}

// Counts the cells that the builder lacks in a placement. Returns none if the defender has a cell
// in it. A shape can have thousands of cells, so they're only visited where it fits.
fn Duel.missing(self, shape: Shape, corner: Cell) -> Int? {
  proved require fits(@defense.pairing.area, shape, corner.x, corner.y)
  claim (result is not none) == is_open(self, shape, corner.x, corner.y)
  claim if result is some(count) {
    count == shape.cells.count(cell => not holds(@builder, corner.x + cell.x, corner.y + cell.y))
  }

  var missing = 0
  for offset in shape.cells {
    cell = Cell { x: corner.x + offset.x, y: corner.y + offset.y }
    if @defender.has(cell) { return none }
    missing += Int(not @builder.has(cell))
  }

  missing
}

// Returns the fewest cells that the builder lacks in any unblocked placement through this cell.
pub fn Duel.fewest_missing(self, cell: Cell) -> Int? {
  area = @defense.pairing.area
  @defense.shapes
    .flat_map(shape => {
      shape.cells.filter_map(offset => {
        corner = cell.minus(offset)
        if has_room(area, shape, corner) { @missing(shape, corner) } else { none }
      })
    })
    .min()
}

// Says whether the defender has a cell in every placement, which an endless board never comes to.
pub fn Duel.is_drawn(self) -> Bool {
  claim result == is_draw(self)

  @defense.pairing.area.kind == :board and @first_open().shape == @defense.shapes.size
}

// Returns a board's first open placement, or the place after the last shape if it has none.
fn Duel.first_open(self) -> Place {
  claim are_blocked_before(@defense, @defender, result)
  claim @defense.pairing.area.kind == :patch
    or result.shape == @defense.shapes.size
    or (@defense.shapes.get(result.shape) is some(shape)
      and is_open(self, shape, result.x, result.y))

  if @defense.pairing.area.kind == :patch { return @blocked_until }
  var start = @blocked_until
  while start.shape < @defense.shapes.size {
    invariant are_blocked_before(@defense, @defender, start)

    if @find_open(@defense.shapes[start.shape], start) is some(place) { return place }
    start = Place { shape: start.shape + 1 }
  }

  Place { shape: @defense.shapes.size }
}

// Returns the shape's first open placement from `start` on.
fn Duel.find_open(self, shape: Shape, start: Place) -> Place? {
  proved require @defense.pairing.area.kind == :board
  claim if result is some(found) {
    found.shape == start.shape and is_open(self, shape, found.x, found.y)
  }

  claim every x: Int, y: Int {
    if (y, x) >= (start.y, start.x) and is_open(self, shape, x, y) {
      result is some(found) and (found.y, found.x) <= (y, x)
    }
  }

  board = @defense.pairing.area
  (columns, rows) = (board.width - shape.width + 1, board.height - shape.height + 1)
  for y in start.y..rows {
    left = if y == start.y { start.x } else { 0 }
    for x in left..columns {
      if @missing(shape, Cell { x, y }) is not none { return Place { shape: start.shape, y, x } }
    }
  }

  none
}
