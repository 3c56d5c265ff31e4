// Finds the moves that would complete a shape for the builder.
import ./defense { fits, has_stone, is_free }
import ./grid { Area, Cell }
import ./shape { Shape, has_cell }

part proofs/threats

// Says whether the builder has the whole shape, placed with its corner at x,y, once it has `move`.
pub spec fn is_built(board: Area, move: Cell, shape: Shape, x: Int, y: Int) -> Bool {
  fits(board, shape, x, y) and every cell in shape.cells {
    (x + cell.x == move.x and y + cell.y == move.y)
      or has_stone(board, :builder, x + cell.x, y + cell.y)
  }
}

// Says whether the move gives the builder the last cell of a placement.
pub spec fn is_completed(shapes: [Shape], board: Area, move: Cell) -> Bool {
  any shape in shapes { completes(board, move, shape) }
}

spec fn completes(board: Area, move: Cell, shape: Shape) -> Bool {
  any cell in shape.cells {
    is_built(board, move, shape, move.x - cell.x, move.y - cell.y)
  }
}

// The free cells that would complete a shape. They're found from the stones, since trying every
// shape on every cell could take longer than the whole search. A shape of one cell threatens
// everywhere.
pub type Threats { cells: Set<Cell>, are_everywhere: Bool }

pub fn Threats.has(self, move: Cell) -> Bool { @are_everywhere or @cells.has(move) }

pub spec fn Threats.are_for(self, shapes: [Shape], board: Area) -> Bool {
  every move: Cell {
    if is_free(board, move.x, move.y) { @has(move) == is_completed(shapes, board, move) }
  }
}

pub fn Threats.new(shapes: [Shape], board: Area) -> Threats {
  proved require board.kind == :board
  claim result.are_for(shapes, board)

  held = board.stones.builder_cells()
  var cells = Set<Cell>()
  for at, shape in shapes {
    invariant every move: Cell {
      cells.has(move) == any done in shapes[..at] { is_near_gap(board, held.keys(), done, move) }
    }

    add_gaps(edit cells, board, held, shape)
  }

  prove every shape: Shape, move: Cell {
    if is_free(board, move.x, move.y) {
      (shape.cells.size == 1 or is_near_gap(board, held.keys(), shape, move))
        == completes(board, move, shape)
    }
  } by {
    finding_gaps(board, held.keys(), shape, move)
  }

  Threats { cells, are_everywhere: shapes.any(shape => shape.cells.size == 1) }
}

// If a placement lacks just one cell, it has a stone on its first or its second.
fn add_gaps(edit gaps: Set<Cell>, board: Area, held: Set<Cell>, shape: Shape) {
  proved require are_held(held, board)
  claim every move: Cell {
    gaps.has(move) == ((old gaps).has(move) or is_near_gap(board, held.keys(), shape, move))
  }

  for number in 0..min(2, shape.cells.size) {
    invariant every move: Cell {
      gaps.has(move)
        == ((old gaps).has(move)
          or any done in 0..number, stone in held { is_gap_from(board, shape, done, stone, move) })
    }

    spec before = gaps
    for stone in held {
      invariant every move: Cell {
        gaps.has(move)
          == (before.has(move) or any done in held {
            not _rest.has(done) and is_gap_from(board, shape, number, done, move)
          })
      }

      if only_gap(board, held, shape, stone.minus(shape.cells[number])) is some(gap) {
        gaps.add(gap)
      }
    }
  }
}

// Returns the cell that the builder lacks in a placement, if it lacks just one.
fn only_gap(board: Area, held: Set<Cell>, shape: Shape, corner: Cell) -> Cell? {
  proved require are_held(held, board)
  claim every move: Cell {
    (result == move) == is_gap(board, shape, corner.x, corner.y, move)
  }

  if not defense.has_room(board, shape, corner) { return none }
  at = try shape.cells.find_where(cell => not held.has(corner.plus(cell)))
  is_alone = shape.cells[at + 1..].all(cell => held.has(corner.plus(cell)))
  if is_alone { corner.plus(shape.cells[at]) } else { none }
}
