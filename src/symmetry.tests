import ./fixtures { board, patch, shapes_of }

test "an area has the symmetries that it shares with the shapes" {
  expect all(shapes_of("xxx/x.."), board(5, 5)).size == 8
  expect all(shapes_of("xxx/x.."), board(5, 4)).size == 4
  expect all(shapes_of("xxx/x.."), patch(3, 2)).size == 24
  expect all(shape.orientations(shape.parse("xxx/x.."), :rotations), board(5, 5)).size == 4
  expect all(shape.parse("xxx/x.."), board(5, 5)).size == 1
  expect all(shape.parse("xx/x."), board(5, 5)).size == 2
}
