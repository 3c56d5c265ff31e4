import ./fixtures { area_of, board, patch, shapes_of }
import ./model { Puzzle }

// Returns each placement's mask and cells.
fn place(drawing: Str, area: Area) -> List<(Text, List<Cell>)> {
  shapes = shapes_of(drawing)
  winning = Placements.new(shapes, area)
  var listed = List<(Text, List<Cell>)>()
  winning.each(mask => listed.push((winning.hex(mask), winning.cells(mask))))
  expect listed.size == winning.count()
  listed
}

test "tic-tac-toe has its eight lines" {
  expect place("3-in-a-row", board(3, 3)).map(((hex, _)) => hex).sorted()
    == ["007", "038", "049", "054", "092", "111", "124", "1c0"]
}

test "gomoku has 572 lines, and Connect Four has 69" {
  expect place("5-in-a-row", board(15, 15)).size == 572
  expect place("4-in-a-row", board(7, 6)).size == 69
}

test "a shape that's too large for the board has no placements" {
  expect place("xxxx", board(3, 3)).is_empty()
}

test "a placement on a patch runs into the margin, and doesn't wrap around" {
  expect place("xxx", patch(2, 1)).map(((_, cells)) => "{cells}")
    == ["[0,0, 1,0, 2,0]", "[0,0, 0,1, 0,2]", "[1,0, 2,0, 3,0]", "[1,0, 1,1, 1,2]"]
}

test "there are as many placements as the model has" (puzzle: Puzzle) {
  if puzzle.points().is_empty() { return }
  expect place(puzzle.drawing(), area_of(puzzle)).size == puzzle.placements().size
}
