// Why the replies that are settled without a search of their own are settled rightly.
part of openings

// Each free cell that comes before x,y has an answer.
spec fn are_answered(shapes: [Shape], board: Area, x: Int, y: Int) -> Bool {
  every move: Cell {
    if is_free(board, move.x, move.y) and (move.y, move.x) < (y, x) {
      has_answer(shapes, board, move)
    }
  }
}

// Each reply that leaves a pairing is among the hopeful ones.
spec fn miss_none(hopeful: Replies, shapes: [Shape], board: Area, move: Cell) -> Bool {
  every reply: Cell {
    if leaves_pairing(shapes, board, move, reply) { hopeful.has(reply) }
  }
}

spec fn suit_every_move(hopeful: Replies, shapes: [Shape], board: Area) -> Bool {
  every move: Cell { miss_none(hopeful, shapes, board, move) }
}

spec fn Start.is_on_track(self, move: Cell, hopeful: Replies, budget: Budget) -> Bool {
  budget.passed_over > 0 or miss_none(hopeful, @shapes, @board, move)
}

// The same, and no reply before this one is left to try.
spec fn Start.is_next(self, move: Cell, reply: Cell, hopeful: Replies, budget: Budget) -> Bool {
  @is_on_track(move, hopeful, budget)
    and (budget.passed_over > 0 or is_first(@shapes, @board, move, reply))
}

// Returns the pair in a placement that still wins after the reply.
spec fn pair_after(
  pairing: Pairing,
  shapes: [Shape],
  board: Area,
  move: Cell,
  reply: Cell,
  shape: Shape,
  x: Int,
  y: Int,
) -> (Cell, Cell) {
  require defends_after(pairing, shapes, board, move, reply), shapes.has(shape)
  require board.kind == :board,
    wins(board, shape, x, y),
    not has_cell(shape.cells, reply.x - x, reply.y - y)
  claim is_spoiled(pairing, shape, x, y), shape.cells.has(result.0)
  claim stays_free(board, move, reply, x + result.0.x, y + result.0.y)

  defense.spoiler(pairing, shape, x, y)
}

// The needless shapes make no difference to which replies leave a pairing.
proof fn same_replies(needed: [Shape], shapes: [Shape], board: Area, move: Cell) {
  require board.kind == :board, stand_for(needed, shapes, :exactly(board))
  claim every reply: Cell {
    leaves_pairing(needed, board, move, reply) == leaves_pairing(shapes, board, move, reply)
  }

  prove every reply: Cell, pairing: Pairing {
    if defends_after(pairing, needed, board, move, reply) {
      defends_after(pairing, shapes, board, move, reply)
    }
  } by {
    defending_against_all(pairing, needed, shapes, board, move, reply)
  }
}

proof fn defending_against_all(
  pairing: Pairing,
  needed: [Shape],
  shapes: [Shape],
  board: Area,
  move: Cell,
  reply: Cell,
) {
  require board.kind == :board, stand_for(needed, shapes, :exactly(board))
  require defends_after(pairing, needed, board, move, reply)
  claim defends_after(pairing, shapes, board, move, reply)

  prove every shape: Shape, x: Int, y: Int {
    if shapes.has(shape)
        and wins(board, shape, x, y)
        and not has_cell(shape.cells, reply.x - x, reply.y - y) {
      is_spoiled(pairing, shape, x, y)
    }
  } by {
    prove every part: Shape, offset: Cell {
      if needed.has(part) and lies_at(part, offset, shape) { is_spoiled(pairing, shape, x, y) }
    } by {
      _ = pair_after(pairing, needed, board, move, reply, part, x + offset.x, y + offset.y)
    }

    if needed.has(shape) {
      _ = pair_after(pairing, needed, board, move, reply, shape, x, y)
    }
  }
}

// A placement that's all the builder's has no room for a reply or a pair.
proof fn completing(shapes: [Shape], board: Area, move: Cell) {
  require board.kind == :board, is_free(board, move.x, move.y), is_completed(shapes, board, move)
  claim every reply: Cell { not leaves_pairing(shapes, board, move, reply) }

  shape = shapes.first_where(
    one => one.cells.any(cell => is_built(board, move, one, move.x - cell.x, move.y - cell.y))
  ) else never
  anchor = shape.cells.first_where(
    cell => is_built(board, move, shape, move.x - cell.x, move.y - cell.y)
  ) else never
  (x, y) = (move.x - anchor.x, move.y - anchor.y)
  prove every cell in shape.cells { not has_stone(board, :defender, x + cell.x, y + cell.y) } by {
    stones.one_owner(board.stones, x + cell.x, y + cell.y)
  }

  prove every reply: Cell, pairing: Pairing {
    if is_legal(board, move, reply) { not defends_after(pairing, shapes, board, move, reply) }
  } by {
    if defends_after(pairing, shapes, board, move, reply) {
      _ = pair_after(pairing, shapes, board, move, reply, shape, x, y)
    }
  }
}

// The part lies on the board. It has no stone that the builder lacks after the move, and it has all
// of the defender's.
spec fn is_part_after(part: Area, corner: Cell, board: Area, move: Cell) -> Bool {
  denial.lies_within(part, corner, board) and every x in 0..part.width, y in 0..part.height {
    (column, row) = (corner.x + x, corner.y + y)
    (if has_stone(part, :builder, x, y) {
      has_stone(board, :builder, column, row) or (column == move.x and row == move.y)
    }) and if has_stone(board, :defender, column, row) { has_stone(part, :defender, x, y) }
  }
}

// If a part has no pairing, the reply has to be in it, on a cell that the defender didn't have
// there.
proof fn ruling_out(shapes: [Shape], board: Area, move: Cell, part: Area, corner: Cell) {
  require has_no_pairing(shapes, part), is_part_after(part, corner, board, move)
  claim every reply: Cell {
    (x, y) = (reply.x - corner.x, reply.y - corner.y)
    if leaves_pairing(shapes, board, move, reply) {
      defense.is_inside(part, x, y) and not has_stone(part, :defender, x, y)
    }
  }

  prove every reply: Cell, pairing: Pairing {
    (x, y) = (reply.x - corner.x, reply.y - corner.y)
    if defends_after(pairing, shapes, board, move, reply) {
      defense.is_inside(part, x, y) and not has_stone(part, :defender, x, y)
    }
  } by {
    if not defense.is_inside(part, reply.x - corner.x, reply.y - corner.y)
        or has_stone(part, :defender, reply.x - corner.x, reply.y - corner.y) {
      if defends_after(pairing, shapes, board, move, reply) {
        defending_a_part(pairing, shapes, board, move, reply, part, corner)
      }
    }
  }
}

proof fn defending_a_part(
  pairing: Pairing,
  shapes: [Shape],
  board: Area,
  move: Cell,
  reply: Cell,
  part: Area,
  corner: Cell,
) {
  require defends_after(pairing, shapes, board, move, reply),
    is_part_after(part, corner, board, move)
  require not defense.is_inside(part, reply.x - corner.x, reply.y - corner.y)
    or has_stone(part, :defender, reply.x - corner.x, reply.y - corner.y)
  claim not has_no_pairing(shapes, part)

  prove every shape: Shape, x: Int, y: Int {
    if shapes.has(shape) and wins(part, shape, x, y) {
      is_spoiled(pairing, shape, corner.x + x, corner.y + y)
    }
  } by {
    prove every cell in shape.cells {
      not has_stone(board, :defender, corner.x + x + cell.x, corner.y + y + cell.y)
    }

    prove wins(board, shape, corner.x + x, corner.y + y)
    prove not has_cell(shape.cells, reply.x - (corner.x + x), reply.y - (corner.y + y))
    _ = pair_after(pairing, shapes, board, move, reply, shape, corner.x + x, corner.y + y)
  }

  denial.cropping_defends(pairing, shapes, part, corner)
}

// `next` is the board once the builder has taken `move`, and the defender `reply`.
spec fn is_after(next: Area, board: Area, move: Cell, reply: Cell) -> Bool {
  (next.kind, next.width, next.height) == (board.kind, board.width, board.height)
    and every player: Player, x: Int, y: Int {
      taken = if player == :builder { move } else { reply }
      has_stone(next, player, x, y)
        == (has_stone(board, player, x, y) or (x == taken.x and y == taken.y))
    }
}

proof fn finding(found: Defense, board: Area, move: Cell, reply: Cell) {
  require board.kind == :board,
    is_after(found.pairing.area, board, move, reply),
    is_legal(board, move, reply)
  claim leaves_pairing(found.shapes, board, move, reply)

  prove every shape: Shape, x: Int, y: Int {
    if found.shapes.has(shape)
        and wins(board, shape, x, y)
        and not has_cell(shape.cells, reply.x - x, reply.y - y) {
      is_spoiled(found.pairing, shape, x, y)
    }
  } by {
    prove wins(found.pairing.area, shape, x, y)
  }

  prove defends_after(found.pairing, found.shapes, board, move, reply)
}

// A pairing still holds if the defender takes the move's partner, or any cell if it has none.
proof fn answering(found: Defense, move: Cell, reply: Cell) {
  require found.pairing.area.kind == :board,
    is_legal(found.pairing.area, move, reply),
    is_due(found, move, reply)
  claim leaves_pairing(found.shapes, found.pairing.area, move, reply)

  (pairing, board) = (found.pairing, found.pairing.area)
  kept = denial.tabulated(board, (x, y) => step_without(pairing, reply, x, y))
  prove every x: Int, y: Int { step_at(kept, x, y) == step_without(pairing, reply, x, y) }
  prove every x: Int, y: Int { is_mutual(kept, x, y) } by { prove is_mutual(pairing, x, y) }
  prove every x: Int, y: Int {
    stays_free(board, move, reply, x, y) or step_at(kept, x, y) == unpaired
  }

  prove every shape: Shape, x: Int, y: Int {
    if found.shapes.has(shape)
        and wins(board, shape, x, y)
        and not has_cell(shape.cells, reply.x - x, reply.y - y) {
      is_spoiled(kept, shape, x, y)
    }
  } by {
    (a, _) = defense.spoiler(pairing, shape, x, y)
    prove step_at(kept, x + a.x, y + a.y) == step_at(pairing, x + a.x, y + a.y)
  }
}

// Drops the pair that has the reply.
spec fn step_without(pairing: Pairing, reply: Cell, x: Int, y: Int) -> defense.Step {
  step = step_at(pairing, x, y)
  if (x, y) == (reply.x, reply.y) or (x + step.dx, y + step.dy) == (reply.x, reply.y) {
    unpaired
  } else {
    step
  }
}

spec fn is_due(found: Defense, move: Cell, reply: Cell) -> Bool {
  step = step_at(found.pairing, move.x, move.y)
  step == unpaired or (reply.x == move.x + step.dx and reply.y == move.y + step.dy)
}
