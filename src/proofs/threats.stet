// Why the builder's stones lead to every move that would complete a shape.
part of threats

spec fn are_held(held: Set<Cell>, board: Area) -> Bool {
  every x: Int, y: Int {
    has_stone(board, :builder, x, y) == any cell in held { cell.x == x and cell.y == y }
  }
}

// The move is the one cell that the builder lacks in the shape, placed with its corner at x,y.
spec fn is_gap(board: Area, shape: Shape, x: Int, y: Int, move: Cell) -> Bool {
  opaque

  not has_stone(board, :builder, move.x, move.y)
    and has_cell(shape.cells, move.x - x, move.y - y)
    and is_built(board, move, shape, x, y)
}

// The same, for the placement that has the shape's cell with this number on the stone.
spec fn is_gap_from(board: Area, shape: Shape, number: Int, stone: Cell, move: Cell) -> Bool {
  shape.cells.get(number) is some(cell)
    and is_gap(board, shape, stone.x - cell.x, stone.y - cell.y, move)
}

spec fn is_near_gap(board: Area, held: [Cell], shape: Shape, move: Cell) -> Bool {
  opaque

  any number in 0..2, stone in held { is_gap_from(board, shape, number, stone, move) }
}

proof fn finding_gaps(board: Area, held: [Cell], shape: Shape, move: Cell) {
  require board.kind == :board, is_free(board, move.x, move.y)
  require every cell: Cell { held.has(cell) == board.stones.has(:builder, cell.x, cell.y) }
  claim (shape.cells.size == 1 or is_near_gap(board, held, shape, move))
    == completes(board, move, shape)
}
