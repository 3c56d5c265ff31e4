// What "there's no pairing" means. Each method that can say so is proved to mean just this.
import ./defense {
  Defense, Pairing, Step, avoids_stones, wins, fits, is_inside, is_mutual, is_spoiled, is_stopped,
  step_at, unpaired,
}
import ./grid { Area, Cell, Field }
import ./shape { Shape }

part proofs/denial

// Says whether the pairing is one for this area, and Defense.check would accept it.
pub spec fn defends(pairing: Pairing, shapes: [Shape], area: Area) -> Bool {
  pairing.area == area
    and pairing.tile == area
    and avoids_stones(pairing)
    and (every x: Int, y: Int { is_mutual(pairing, x, y) })
    and every shape in shapes {
      every x: Int, y: Int { is_stopped(pairing, shape, x, y) }
    }
}

pub spec fn has_no_pairing(shapes: [Shape], area: Area) -> Bool {
  every pairing: Pairing { not defends(pairing, shapes, area) }
}

// The endless board has none if no patch of any size has one.
pub spec fn is_ruled_out(shapes: [Shape], field: Field) -> Bool {
  match field {
    :exactly(area) => has_no_pairing(shapes, area)
    :endless => every patch: Area {
      if patch.kind == :patch { has_no_pairing(shapes, patch) }
    }
  }
}

pub spec fn is_board_within(board: Area, field: Field) -> Bool {
  board.kind == :board and match field {
    :exactly(area) =>
      area.kind == :patch or (board.width <= area.width and board.height <= area.height)
    :endless => true
  }
}

// A board that has no pairing rules out each larger board, each patch and the endless board.
pub proof fn board_rules_out(shapes: [Shape], board: Area, field: Field) {
  require has_no_pairing(shapes, board), is_board_within(board, field)
  claim is_ruled_out(shapes, field)

  prove every area: Area, pairing: Pairing {
    if is_board_within(board, :exactly(area)) { not defends(pairing, shapes, area) }
  } by {
    if defends(pairing, shapes, area) { cropping_defends(pairing, shapes, board) }
  }
}

// Nothing that could be printed as a pairing is ever denied, even if it's made of copies of a
// patch.
pub proof fn defense_is_never_denied(found: Defense) {
  claim not has_no_pairing(found.shapes, found.pairing.area)

  (pairing, area) = (found.pairing, found.pairing.area)
  whole = tabulated(area, (x, y) => step_at(pairing, x, y))
  prove every x: Int, y: Int { is_mutual(whole, x, y) } by {
    step = step_at(pairing, x, y)
    writing_out(pairing, whole, x, y)
    writing_out(pairing, whole, x + step.dx, y + step.dy)
  }

  prove every shape: Shape, x: Int, y: Int {
    if found.shapes.has(shape) and fits(area, shape, x, y) { is_spoiled(whole, shape, x, y) }
  } by {
    prove is_spoiled(pairing, shape, x, y)
    prove every cell in shape.cells {
      step_at(whole, x + cell.x, y + cell.y) == step_at(pairing, x + cell.x, y + cell.y)
    } by {
      writing_out(pairing, whole, x + cell.x, y + cell.y)
    }
  }
}
