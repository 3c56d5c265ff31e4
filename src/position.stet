// Reads the stones that a question starts with, and refuses a position that's already won.
import ./defense { has_stone }
import ./grid { Area, Cell, Extent }
import ./shape { Shape }
import ./stones { Player }

// A cell is named as it was typed.
pub type PositionError =
  | malformed(Text)
  | off_board(Text)
  | repeated(Text)
  | already_built(first: Cell)

pub fn PositionError.message(self) -> Text {
  match self {
    :malformed(word) => "write a stone's cell as COLUMN,ROW, and not as {word}"
    :off_board(word) => "the cell {word} is off the board"
    :repeated(word) => "the cell {word} is given twice"
    :already_built(first) => "the builder already holds a whole placement, which starts at {first}"
  }
}

spec fn is_named(words: [Text], cell: Cell) -> Bool {
  any word in words { read_cell(word) == cell }
}

// Returns the board with each player's cells on it. Each list is written as in "1,1 2,0".
pub fn read(shapes: [Shape], extent: Extent, builder: [Text], defender: [Text]) -> Area {
  // Every stone that's given is on the board, and no other is.
  claim if succeeds {
    every cell: Cell {
      has_stone(result, :builder, cell.x, cell.y) == is_named(words_of(builder), cell)
        and has_stone(result, :defender, cell.x, cell.y) == is_named(words_of(defender), cell)
    }
  }

  var board = Area.of(:board, extent), owners = Map<Cell, Player>()
  assign(edit owners, board, :builder, words_of(builder))
  assign(edit owners, board, :defender, words_of(defender))

  // In reading order, each stone goes at the end of the board's list, and moves no other.
  cells = owners.keys().sorted_by(cell => (cell.y, cell.x))
  for at, cell in cells {
    invariant board.kind == :board,
      every player: Player, other: Cell {
        board.stones.has(player, other.x, other.y)
          == (cells[..at].has(other) and owners.get(other) == player)
      }

    board.stones.place(owners[cell], cell)
  }

  if find_built(shapes, board) is some(first) { fail PositionError.already_built(first) }
  board
}

fn words_of(lists: [Text]) -> List<Text> {
  lists.flat_map(list => list.words().map(word => Text(word)))
}

fn assign(edit owners: Map<Cell, Player>, board: Area, owner: Player, words: [Text]) {
  claim if succeeds {
    every cell: Cell {
      (owners.get(cell) == if is_named(words, cell) { some(owner) } else { (old owners).get(cell) })
        and not (is_named(words, cell) and (old owners).has(cell))
    }
  }

  for at, word in words {
    invariant every cell: Cell {
      (owners.get(cell)
          == if is_named(words[..at], cell) { some(owner) } else { (old owners).get(cell) })
        and not (is_named(words[..at], cell) and (old owners).has(cell))
    }

    cell = read_cell(word) else fail PositionError.malformed(word)
    if not board.has(cell) { fail PositionError.off_board(word) }
    if owners.has(cell) { fail PositionError.repeated(word) }
    owners[cell] = owner
  }
}

fn read_cell(word: Str) -> Cell? {
  (column, row) = word.cut(',')
  Cell { x: try column.to_int(), y: try (try row).to_int() }
}

// Returns the first cell of a placement that's all the builder's.
fn find_built(shapes: [Shape], board: Area) -> Cell? {
  held = board.stones.builder_cells()
  for first in held {
    for shape in shapes {
      corner = first.minus(shape.cells[0])
      if not defense.has_room(board, shape, corner) { continue }
      if shape.cells[1..].all(cell => held.has(corner.plus(cell))) { return first }
    }
  }

  none
}
