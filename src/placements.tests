fn place(text: Str, area: Area) -> Placements {
  Placements.new(shape.orientations(shape.parse(text), :all), area)
}

test "tic-tac-toe has its eight lines" {
  lines = place("3-in-a-row", Area { kind: :board, width: 3, height: 3 })
  expect List.filled_by(lines.size(), index => lines.hex(index)).sorted()
    == ["007", "038", "049", "054", "092", "111", "124", "1c0"]
}

test "gomoku has 572 lines, and Connect Four has 69" {
  expect place("5-in-a-row", Area { kind: :board, width: 15, height: 15 }).size() == 572
  expect place("4-in-a-row", Area { kind: :board, width: 7, height: 6 }).size() == 69
}

test "a shape that's too large for the board has no placements" {
  expect place("xxxx", Area { kind: :board, width: 3, height: 3 }).size() == 0
}

test "a placement on a patch runs into the margin, and doesn't wrap around" {
  lines = place("xxx", Area { kind: :patch, width: 2, height: 1 })
  expect List.filled_by(lines.size(), index => "{lines.cells(index)}")
    == ["[0,0, 1,0, 2,0]", "[0,0, 0,1, 0,2]", "[1,0, 2,0, 3,0]", "[1,0, 1,1, 1,2]"]
}
