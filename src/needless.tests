import random
import ./fixtures { board, patch, shapes_of }

fn plainly_contains(shape: Shape, part: Shape) -> Bool {
  shape != part and List
    .filled_by(16, i => Cell { x: i % 4, y: i / 4 })
    .any(offset => { part.cells.all(cell => shape.cells.has(offset.plus(cell))) })
}

test "a shape is kept exactly when it fits, and contains no other" (seed: u64) {
  var rng = random.new(seed)
  drawings = List.filled_by(6, _ => fixtures.random_drawing(edit rng, 3 + rng.below(6)))
  shapes = shape.orientations(drawings.flat_map(drawing => shape.parse(drawing)), :all)
  (width, height) = (2 + rng.below(3), 2 + rng.below(3))
  smallest = shapes.filter(one => not shapes.any(part => plainly_contains(one, part)))
  for field in [Field.endless, :exactly(patch(width, height))] {
    expect Set.of(leave_out(shapes, field, 1_000_000)) == Set.of(smallest)
  }

  expect Set.of(leave_out(shapes, :exactly(board(width, height)), 1_000_000))
    == Set.of(smallest.filter(one => one.width <= width and one.height <= height))
}

test "with no effort, only the shapes that don't fit are left out" {
  fitting = shapes_of("xx") + shapes_of("xxx")
  expect leave_out(fitting + shapes_of("xxxx"), :exactly(board(3, 3)), 0) == fitting
}
