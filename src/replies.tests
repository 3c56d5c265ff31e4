import ./fixtures { board, with_stones }

fn walk(take replies: Replies, area: Area, move: Cell) -> Text {
  var cells = List<Text>()
  while replies.first_free(area, move) is some(cell) {
    cells.push(cell.text())
    replies.drop_through(cell)
  }

  cells.join(" ")
}

test "the replies come in reading order, without the stones and the move" {
  area = with_stones(board(3, 2), [(0, 0)], [(1, 1)])
  var replies = Replies.all(area)
  if each(false, true) { replies.skip_stones(area) }
  expect walk(replies, area, Cell { x: 2, y: 0 }) == "1,0 0,1 2,1"
}

test "a smaller board narrows the replies, and brings back none that were dropped" {
  var replies = Replies.all(board(5, 5))
  replies.drop_through(Cell { x: 1, y: 1 })
  replies.keep_within(board(2, 3), Cell { x: 1, y: 0 })
  expect walk(replies, board(5, 5), grid.origin) == "2,1 1,2 2,2"
}
