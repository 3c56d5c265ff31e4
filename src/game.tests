test "a move is two numbers" {
  expect parse_move(each("3,-4", "3 -4", " 3 , -4 ")) == Cell { x: 3, y: -4 }
  expect parse_move(each("3", "3,4,5", "a,1", "1.5,2", "0,2147483648")) is none
}
