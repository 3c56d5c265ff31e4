// A game against a defender who follows a pairing.
import ./defense { Defense, Pairing, fits, is_mutual, is_spoiled, step_at, unpaired }
import ./grid { Cell }
import ./shape { Shape }

// It's always the builder's turn, since the defender answers at once.
pub type Duel {
  pub readonly defense: Defense,
  pub readonly builder: Set<Cell>,
  pub readonly defender: Set<Cell>,
}
  claim every cell in @builder { not @defender.has(cell) }
  claim every cell in @builder { is_answered(@defense.pairing, @defender, cell) }

pub type Reply = partner(Cell) | spare(Cell) | board_full

pub type Refusal = off_board | taken

pub spec fn holds(cells: Set<Cell>, x: Int, y: Int) -> Bool {
  any cell in cells { cell.x == x and cell.y == y }
}

pub spec fn are_partners(pairing: Pairing, a: Cell, b: Cell) -> Bool {
  step = step_at(pairing, a.x, a.y)
  a != b and b.x == a.x + step.dx and b.y == a.y + step.dy
}

spec fn is_answered(pairing: Pairing, defender: Set<Cell>, cell: Cell) -> Bool {
  step = step_at(pairing, cell.x, cell.y)
  step == unpaired or holds(defender, cell.x + step.dx, cell.y + step.dy)
}

// However the builder plays, and wherever a shape is placed, the builder lacks one of its cells.
pub proof fn builder_never_wins(duel: Duel, shape: Shape, x: Int, y: Int) {
  require duel.defense.shapes.has(shape), fits(duel.defense.pairing.area, shape, x, y)
  claim any cell in shape.cells { not holds(duel.builder, x + cell.x, y + cell.y) }

  prove is_spoiled(duel.defense.pairing, shape, x, y)
}

pub fn Duel.new(take defense: Defense) -> Duel { Duel { defense, builder: Set(), defender: Set() } }

pub fn Duel.is_free(self, cell: Cell) -> Bool {
  @defense.pairing.area.has(cell) and not @builder.has(cell) and not @defender.has(cell)
}

// Gives the cell to the builder, and makes the defender's reply.
pub fn Duel.play(edit self, cell: Cell) -> Reply {
  claim succeeds == (old self).is_free(cell)
  claim if fails { identical(self, old self) }
  claim @defense == old @defense
  claim if succeeds {
    every other: Cell {
      @builder.has(other) == (other == cell or (old @builder).has(other))
    }
  }

  // The defender takes the one cell that the reply names, and that's the partner if it's free.
  claim if succeeds {
    every other: Cell {
      @defender.has(other)
        == (result == :partner(other) or result == :spare(other) or (old @defender).has(other))
    }
  }

  claim if succeeds {
    every other: Cell {
      (result == :partner(other))
        == (are_partners(@defense.pairing, cell, other) and (old self).is_free(other))
    }
  }

  if not @defense.pairing.area.has(cell) { fail Refusal.off_board }
  if not @is_free(cell) { fail Refusal.taken }

  prove is_mutual(@defense.pairing, cell.x, cell.y)
  reply: Reply = if @defense.pairing.partner(cell) is some(partner) and @is_free(partner) {
    :partner(partner)
  } else if @nearest_free(cell) is some(spare) {
    :spare(spare)
  } else {
    :board_full
  }

  @builder.add(cell)
  if reply is :partner(taken) | :spare(taken) { @defender.add(taken) }

  // The builder can't have had the partner already, or the defender would have had this cell.
  prove is_answered(@defense.pairing, @defender, cell)
  prove every earlier in old @builder { is_answered(@defense.pairing, @defender, earlier) }
  reply
}

// Looks in wider and wider squares around the builder's move.
fn Duel.nearest_free(self, move: Cell) -> Cell? {
  claim if result is some(cell) { cell != move and @is_free(cell) }

  area = @defense.pairing.area
  if area.kind == :board and @builder.size + @defender.size + 1 == area.cell_count() { return none }
  var distance = 0
  loop {
    distance += 1
    for along in -distance..=distance {
      for (dx, dy) in [
        (along, -distance),
        (-distance, along),
        (distance, along),
        (along, distance),
      ] {
        cell = Cell { x: move.x + dx, y: move.y + dy }
        if cell != move and @is_free(cell) { return cell }
      }
    }
  }
}

// Counts the cells that the builder lacks in a placement. Returns none if it doesn't fit, or the
// defender has a cell in it.
fn Duel.missing(self, shape: Shape, corner: Cell) -> Int? {
  var missing = 0
  for offset in shape.cells {
    cell = Cell { x: corner.x + offset.x, y: corner.y + offset.y }
    if not @defense.pairing.area.has(cell) or @defender.has(cell) { return none }
    missing += Int(not @builder.has(cell))
  }

  missing
}

// Returns the fewest cells that the builder lacks in any unblocked placement through this cell.
pub fn Duel.fewest_missing(self, cell: Cell) -> Int? {
  @defense.shapes
    .flat_map(shape => {
      shape.cells.filter_map(offset => {
        @missing(shape, Cell { x: cell.x - offset.x, y: cell.y - offset.y })
      })
    })
    .min()
}

// Says whether the defender has a cell in every placement, which an endless board never comes to.
pub fn Duel.is_drawn(self) -> Bool {
  area = @defense.pairing.area
  if area.kind == :patch { return false }
  for y in 0..area.height {
    for x in 0..area.width {
      if @defense.shapes.any(shape => @missing(shape, Cell { x, y }) is not none) { return false }
    }
  }

  true
}
