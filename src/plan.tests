import ./fixtures { board, patch, shapes_of }

fn size(width: Side, height: Side) -> Extent { Extent { width, height } }

test "a patch's helpers divide it" {
  expect helper_patches(shapes_of("xx"), :exactly(patch(4, 3)))
    == [size(2, 1), size(1, 3), size(2, 3), size(4, 1)]
}

test "tall patches are skipped only if the shapes are the same on their sides" {
  expect not helper_patches(shapes_of("xx"), :exactly(board(9, 9))).has(size(1, 2))
  expect helper_patches(shape.parse("x/x"), :exactly(board(9, 9))).has(size(1, 2))
}

test "a narrow board's helpers are no wider than it" {
  expect helper_boards(shapes_of("x"), :exactly(board(2, 5)))
    == [size(1, 1), size(2, 2), size(2, 3), size(2, 4)]
}

test "a board that no shape fits is no helper" {
  expect helper_boards(shapes_of("xxx"), :exactly(board(2, 5))) == [size(2, 3), size(2, 4)]
}
