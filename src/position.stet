// Reads the stones that a question starts with, and finds where the builder has made a shape.
import ./defense { fits, has_stone, is_free }
import ./grid { Area, Cell, Extent }
import ./shape { Shape, has_cell }
import ./stones { Player }

part proofs/position

// A cell is named as it was typed.
pub type PositionError =
  | malformed(Text)
  | off_board(Text)
  | repeated(Text)
  | already_built(first: Cell)

pub fn PositionError.message(self) -> Text {
  match self {
    :malformed(word) => "write a stone's cell as COLUMN,ROW, and not as {word}"
    :off_board(word) => "the cell {word} is off the board"
    :repeated(word) => "the cell {word} is given twice"
    :already_built(first) => "the builder already holds a whole placement, which starts at {first}"
  }
}

// Says whether the builder has the whole shape, placed with its corner at x,y, once it has `move`.
pub spec fn is_built(board: Area, move: Cell, shape: Shape, x: Int, y: Int) -> Bool {
  fits(board, shape, x, y) and every cell in shape.cells {
    (x + cell.x == move.x and y + cell.y == move.y)
      or has_stone(board, :builder, x + cell.x, y + cell.y)
  }
}

// Says whether the move gives the builder the last cell of a placement.
pub spec fn is_completed(shapes: [Shape], board: Area, move: Cell) -> Bool {
  any shape in shapes { completes(board, move, shape) }
}

spec fn completes(board: Area, move: Cell, shape: Shape) -> Bool {
  any cell in shape.cells {
    is_built(board, move, shape, move.x - cell.x, move.y - cell.y)
  }
}

spec fn is_named(words: [Text], cell: Cell) -> Bool {
  any word in words { read_cell(word) == cell }
}

// Returns the board with each player's cells on it. Each list is written as in "1,1 2,0".
pub fn read(shapes: [Shape], extent: Extent, builder: [Text], defender: [Text]) -> Area {
  // Every stone that's given is on the board, and no other is.
  claim if succeeds {
    every cell: Cell {
      has_stone(result, :builder, cell.x, cell.y) == is_named(words_of(builder), cell)
        and has_stone(result, :defender, cell.x, cell.y) == is_named(words_of(defender), cell)
    }
  }

  var board = Area.of(:board, extent), owners = Map<Cell, Player>()
  assign(edit owners, board, :builder, words_of(builder))
  assign(edit owners, board, :defender, words_of(defender))

  // In reading order, each stone goes at the end of the board's list, and moves no other.
  cells = owners.keys().sorted_by(cell => (cell.y, cell.x))
  for at, cell in cells {
    invariant board.kind == :board,
      every player: Player, other: Cell {
        board.stones.has(player, other.x, other.y)
          == (cells[..at].has(other) and owners.get(other) == player)
      }

    board.stones.place(owners[cell], cell)
  }

  if find_built(shapes, board) is some(first) { fail PositionError.already_built(first) }
  board
}

fn words_of(lists: [Text]) -> List<Text> {
  lists.flat_map(list => list.words().map(word => Text(word)))
}

fn assign(edit owners: Map<Cell, Player>, board: Area, owner: Player, words: [Text]) {
  claim if succeeds {
    every cell: Cell {
      (owners.get(cell) == if is_named(words, cell) { some(owner) } else { (old owners).get(cell) })
        and not (is_named(words, cell) and (old owners).has(cell))
    }
  }

  for at, word in words {
    invariant every cell: Cell {
      (owners.get(cell)
          == if is_named(words[..at], cell) { some(owner) } else { (old owners).get(cell) })
        and not (is_named(words[..at], cell) and (old owners).has(cell))
    }

    cell = read_cell(word) else fail PositionError.malformed(word)
    if not board.has(cell) { fail PositionError.off_board(word) }
    if owners.has(cell) { fail PositionError.repeated(word) }
    owners[cell] = owner
  }
}

fn read_cell(word: Str) -> Cell? {
  (column, row) = word.cut(',')
  Cell { x: try column.to_int(), y: try (try row).to_int() }
}

// Every shape is tried on each of these, and a set is quicker to look in than the board is.
fn builder_cells(board: Area) -> Set<Cell> {
  claim every cell: Cell {
    result.has(cell) == board.stones.has(:builder, cell.x, cell.y)
  }

  var held = Set<Cell>()
  for stone in board.stones.all {
    if stone.owner == :builder { held.add(stone.cell) }
  }

  held
}

// Returns the first cell of a placement that's all the builder's.
fn find_built(shapes: [Shape], board: Area) -> Cell? {
  held = builder_cells(board)
  for first in held {
    for shape in shapes {
      corner = first.minus(shape.cells[0])
      if not defense.has_room(board, shape, corner) { continue }
      if shape.cells[1..].all(cell => held.has(corner.plus(cell))) { return first }
    }
  }

  none
}

// The free cells that would complete a shape. They're found from the stones, since trying every
// shape on every cell could take longer than the whole search. A shape of one cell threatens
// everywhere.
pub type Threats { cells: Set<Cell>, are_everywhere: Bool }

pub fn Threats.has(self, move: Cell) -> Bool { @are_everywhere or @cells.has(move) }

pub spec fn Threats.are_for(self, shapes: [Shape], board: Area) -> Bool {
  every move: Cell {
    if is_free(board, move.x, move.y) { @has(move) == is_completed(shapes, board, move) }
  }
}

pub fn Threats.new(shapes: [Shape], board: Area) -> Threats {
  proved require board.kind == :board
  claim result.are_for(shapes, board)

  held = builder_cells(board)
  var cells = Set<Cell>()
  for at, shape in shapes {
    invariant every move: Cell {
      cells.has(move) == any done in shapes[..at] { is_near_gap(board, held.keys(), done, move) }
    }

    add_gaps(edit cells, board, held, shape)
  }

  prove every shape: Shape, move: Cell {
    if is_free(board, move.x, move.y) {
      (shape.cells.size == 1 or is_near_gap(board, held.keys(), shape, move))
        == completes(board, move, shape)
    }
  } by {
    finding_gaps(board, held.keys(), shape, move)
  }

  Threats { cells, are_everywhere: shapes.any(shape => shape.cells.size == 1) }
}

// If a placement lacks just one cell, it has a stone on its first or its second.
fn add_gaps(edit gaps: Set<Cell>, board: Area, held: Set<Cell>, shape: Shape) {
  proved require are_held(held, board)
  claim every move: Cell {
    gaps.has(move) == ((old gaps).has(move) or is_near_gap(board, held.keys(), shape, move))
  }

  for number in 0..min(2, shape.cells.size) {
    invariant every move: Cell {
      gaps.has(move)
        == ((old gaps).has(move)
          or any done in 0..number, stone in held { is_gap_from(board, shape, done, stone, move) })
    }

    spec before = gaps
    for stone in held {
      invariant every move: Cell {
        gaps.has(move)
          == (before.has(move) or any done in held {
            not _rest.has(done) and is_gap_from(board, shape, number, done, move)
          })
      }

      if only_gap(board, held, shape, stone.minus(shape.cells[number])) is some(gap) {
        gaps.add(gap)
      }
    }
  }
}

// Returns the cell that the builder lacks in a placement, if it lacks just one.
fn only_gap(board: Area, held: Set<Cell>, shape: Shape, corner: Cell) -> Cell? {
  proved require are_held(held, board)
  claim every move: Cell {
    (result == move) == is_gap(board, shape, corner.x, corner.y, move)
  }

  if not defense.has_room(board, shape, corner) { return none }
  at = try shape.cells.find_where(cell => not held.has(corner.plus(cell)))
  is_alone = shape.cells[at + 1..].all(cell => held.has(corner.plus(cell)))
  if is_alone { corner.plus(shape.cells[at]) } else { none }
}
