import random
import ./fixtures { board, patch, shapes_of }

test "an area has the symmetries that it shares with the shapes" {
  expect all(shapes_of("xxx/x.."), board(5, 5)).size == 8
  expect all(shapes_of("xxx/x.."), board(5, 4)).size == 4
  expect all(shapes_of("xxx/x.."), patch(3, 2)).size == 24
  expect all(shape.orientations(shape.parse("xxx/x.."), :rotations), board(5, 5)).size == 4
  expect all(shape.parse("xxx/x.."), board(5, 5)).size == 1
  expect all(shape.parse("xx/x."), board(5, 5)).size == 2
}

// Stretching a shape by 8 folds its cells onto each other, so that its outline says nothing.
test "a symmetry keeps the shapes exactly when it moves each one's cells onto another's" (
  seed: u64,
) {
  var rng = random.new(seed)
  gap = ".".repeat([0, 1, 7][rng.below(3)])
  drawings = List.filled_by(1 + rng.below(2), _ => {
    drawing = fixtures.random_drawing(edit rng, 1 + rng.below(4))
    drawing.replace(".", ".{gap}").replace("x", "x{gap}")
  })

  turns = [shape.Turns.all, :rotations, :fixed][rng.below(3)]
  shapes = shape.orientations(drawings.flat_map(drawing => shape.parse(drawing)), turns)
  cell_sets = shapes.map(one => Set.of(one.cells))
  for turn in all([], board(1, 1)) {
    expect turn.keeps(shapes) == shapes.all(one => {
      cell_sets.has(Set.of(one.cells.map(cell => turn.move(cell, one.width, one.height))))
    })
  }
}

test "wide shapes that only share an outline aren't taken for mirror images" {
  expect all(shape.parse("x.......x...............x"), board(30, 2)).size == 2
}
