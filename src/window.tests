import random
import ./fixtures { board, with_stones }

test "a window has just the stones that lie in it" {
  position = with_stones(board(9, 9), [(2, 3), (1, 3), (5, 4)], [(4, 4), (4, 5), (3, 2)])
  expect cut(position, Cell { x: 2, y: 3 }, 3, 2) == with_stones(board(3, 2), [(0, 0)], [(2, 1)])
}

test "one window avoids the defender, and the others are around the builder" {
  position = with_stones(board(100, 100), [(50, 60), (99, 0)], [(2, 2), (7, 0)])
  expect "{hardest_corners(position, 5, 5)}" == "[10,0, 95,0, 48,58]"
}

test "every window lies on the board" (seed: u64) {
  var rng = random.new(seed)
  bare = board(1 + rng.below(40), 1 + rng.below(40))
  position = fixtures.with_random_stones(bare, edit rng, 5, 20)
  (width, height) = (1 + rng.below(bare.width), 1 + rng.below(bare.height))
  for corner in hardest_corners(position, width, height) {
    expect bare.has(corner) and bare.has(corner.plus(Cell { x: width - 1, y: height - 1 }))
  }
}
