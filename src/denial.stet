// What "there's no pairing" means. Each method that can say so is proved to mean just this.
import ./defense {
  Defense, Pairing, Step, avoids_stones, fits, has_stone, is_free, is_inside, is_mutual, is_spoiled,
  is_stopped, step_at, unpaired, wins,
}
import ./grid { Area, Cell, Field }
import ./shape { Shape }
import ./stones { Player }

part proofs/denial

// Says whether the pairing is one for this area, and Defense.check would accept it.
pub spec fn defends(pairing: Pairing, shapes: [Shape], area: Area) -> Bool {
  pairing.area == area
    and pairing.tile == area
    and avoids_stones(pairing)
    and (every x: Int, y: Int { is_mutual(pairing, x, y) })
    and every shape in shapes {
      every x: Int, y: Int { is_stopped(pairing, shape, x, y) }
    }
}

pub spec fn has_no_pairing(shapes: [Shape], area: Area) -> Bool {
  every pairing: Pairing { not defends(pairing, shapes, area) }
}

// The endless board has none if no patch of any size has one.
pub spec fn is_ruled_out(shapes: [Shape], field: Field) -> Bool {
  match field {
    :exactly(area) => has_no_pairing(shapes, area)
    :endless => every patch: Area {
      if patch.kind == :patch and patch.stones.all.is_empty() { has_no_pairing(shapes, patch) }
    }
  }
}

// The board is the part of the field that has its top left cell at `corner`, with the same stones.
pub spec fn is_board_within(board: Area, corner: Cell, field: Field) -> Bool {
  :exactly(area) =
    field else return board.kind == :board and board.stones.all.is_empty() and corner == grid.origin
  lies_within(board, corner, area) and every player: Player, x: Int, y: Int {
    if is_inside(board, x, y) {
      has_stone(board, player, x, y) == has_stone(area, player, corner.x + x, corner.y + y)
    }
  }
}

pub spec fn lies_within(board: Area, corner: Cell, area: Area) -> Bool {
  board.kind == :board
    and 0 <= corner.x < area.width
    and 0 <= corner.y < area.height
    and is_inside(area, corner.x + board.width - 1, corner.y + board.height - 1)
}

// A board that has no pairing rules out each board or patch that it lies within, and the endless
// board.
pub proof fn board_rules_out(shapes: [Shape], board: Area, corner: Cell, field: Field) {
  require has_no_pairing(shapes, board), is_board_within(board, corner, field)
  claim is_ruled_out(shapes, field)

  prove every area: Area, pairing: Pairing {
    if is_board_within(board, corner, :exactly(area)) { not defends(pairing, shapes, area) }
  } by {
    if defends(pairing, shapes, area) { defending_within(pairing, shapes, board, corner) }
  }
}

// Nothing that could be printed as a pairing is ever denied, even if it's made of copies of a
// patch.
pub proof fn defense_is_never_denied(found: Defense) {
  claim not has_no_pairing(found.shapes, found.pairing.area)

  (pairing, area) = (found.pairing, found.pairing.area)
  whole = tabulated(area, (x, y) => step_at(pairing, x, y))
  prove every x: Int, y: Int { is_mutual(whole, x, y) } by {
    step = step_at(pairing, x, y)
    writing_out(pairing, whole, x, y)
    writing_out(pairing, whole, x + step.dx, y + step.dy)
  }

  prove every shape: Shape, x: Int, y: Int {
    if found.shapes.has(shape) and wins(area, shape, x, y) { is_spoiled(whole, shape, x, y) }
  } by {
    prove is_spoiled(pairing, shape, x, y)
    prove every cell in shape.cells {
      step_at(whole, x + cell.x, y + cell.y) == step_at(pairing, x + cell.x, y + cell.y)
    } by {
      writing_out(pairing, whole, x + cell.x, y + cell.y)
    }
  }

  prove every x: Int, y: Int { step_at(whole, x, y) == step_at(pairing, x, y) }

  prove defends(whole, found.shapes, area)
}
