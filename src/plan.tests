import ./fixtures { board, patch, shapes_of }

test "a patch's helpers divide it" {
  expect helper_patches(shapes_of("xx"), :exactly(patch(4, 3)))
    == [patch(2, 1), patch(1, 3), patch(2, 3), patch(4, 1)]
}

test "tall patches are skipped only if the shapes are the same on their sides" {
  expect not helper_patches(shapes_of("xx"), :exactly(board(9, 9))).has(patch(1, 2))
  expect helper_patches(shape.parse("x/x"), :exactly(board(9, 9))).has(patch(1, 2))
}

test "a narrow board's helpers are no wider than it" {
  expect helper_boards(shapes_of("x"), :exactly(board(2, 5)))
    == [board(1, 1), board(2, 2), board(2, 3), board(2, 4)]
}

test "a board that no shape fits is no helper" {
  expect helper_boards(shapes_of("xxx"), :exactly(board(2, 5))) == [board(2, 3), board(2, 4)]
}
