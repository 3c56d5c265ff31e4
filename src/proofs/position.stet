// Why the builder's stones lead to every move that would complete a shape.
part of position

spec fn are_held(held: Set<Cell>, board: Area) -> Bool {
  every x: Int, y: Int {
    has_stone(board, :builder, x, y) == any cell in held { cell.x == x and cell.y == y }
  }
}

// The move is the one cell that the builder lacks in the shape, placed with its corner at x,y.
spec fn is_gap(board: Area, shape: Shape, x: Int, y: Int, move: Cell) -> Bool {
  opaque

  not has_stone(board, :builder, move.x, move.y)
    and has_cell(shape.cells, move.x - x, move.y - y)
    and is_built(board, move, shape, x, y)
}

// The same, for the placement that has the shape's cell with this number on the stone.
spec fn is_gap_from(board: Area, shape: Shape, number: Int, stone: Cell, move: Cell) -> Bool {
  shape.cells.get(number) is some(cell)
    and is_gap(board, shape, stone.x - cell.x, stone.y - cell.y, move)
}

spec fn is_near_gap(board: Area, held: [Cell], shape: Shape, move: Cell) -> Bool {
  opaque

  any number in 0..2, stone in held { is_gap_from(board, shape, number, stone, move) }
}

proof fn finding_gaps(board: Area, held: [Cell], shape: Shape, move: Cell) {
  require board.kind == :board, is_free(board, move.x, move.y)
  require every cell: Cell { held.has(cell) == board.stones.has(:builder, cell.x, cell.y) }
  claim (shape.cells.size == 1 or is_near_gap(board, held, shape, move))
    == completes(board, move, shape)

  if shape.cells.size == 1 {
    prove is_built(board, move, shape, move.x - shape.cells[0].x, move.y - shape.cells[0].y)
  } else if shape.cells.find_where(
    cell => is_built(board, move, shape, move.x - cell.x, move.y - cell.y)
  ) is some(at) {
    (x, y) = (move.x - shape.cells[at].x, move.y - shape.cells[at].y)
    number = if at == 0 { 1 } else { 0 }
    stone = board.stones.stone_at(:builder, x + shape.cells[number].x, y + shape.cells[number].y)
    prove is_gap(board, shape, x, y, move)
    prove held.has(stone.cell) and is_gap_from(board, shape, number, stone.cell, move)
  } else {
    prove every x: Int, y: Int { not is_gap(board, shape, x, y, move) }
  }
}
