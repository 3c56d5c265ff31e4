// Why quarter turns and one swap reach every copy of a shape.
part of shape

spec fn no_turn() -> Turn { Turn { flips_x: false, flips_y: false, swaps: false } }

spec fn swap_turn() -> Turn { Turn { flips_x: false, flips_y: false, swaps: true } }

spec fn quarter_turn() -> Turn { Turn { flips_x: false, flips_y: true, swaps: true } }

// Returns the turn that does what these two do, one after the other.
spec fn combined(first: Turn, second: Turn) -> Turn {
  Turn {
    flips_x: first.flips_x != (if first.swaps { second.flips_y } else { second.flips_x }),
    flips_y: first.flips_y != (if first.swaps { second.flips_x } else { second.flips_y }),
    swaps: first.swaps != second.swaps,
  }
}

proof fn turns_combine(a: Shape, first: Turn, b: Shape, second: Turn, c: Shape) {
  require is_turned(a, first, b), is_turned(b, second, c)
  claim is_turned(a, combined(first, second), c)
}

spec fn has_rotation(found: [Shape], shape: Shape) -> Bool {
  any other in found { is_turned(shape, quarter_turn(), other) }
}

spec fn is_closed(found: [Shape]) -> Bool {
  every shape in found { has_rotation(found, shape) }
}

proof fn rotation_of_copy(shape: Shape, turned: Shape, next: Shape) {
  require is_copy(shape, :rotations, turned), is_turned(turned, quarter_turn(), next)
  claim is_copy(shape, :rotations, next)

  prove every turn: Turn {
    if allows(:rotations, turn) and is_turned(shape, turn, turned) {
      is_copy(shape, :rotations, next)
    }
  } by {
    turns_combine(shape, turn, turned, quarter_turn(), next)
  }
}

// A list that's closed under quarter turns has the next turn of any copy that it has.
proof fn closed_has_next(found: [Shape], shape: Shape, turn: Turn) {
  require is_closed(found), any other in found { is_turned(shape, turn, other) }
  claim any other in found { is_turned(shape, combined(turn, quarter_turn()), other) }

  if found.first_where(other => is_turned(shape, turn, other)) is some(turned)
      and found.first_where(other => is_turned(turned, quarter_turn(), other)) is some(next) {
    turns_combine(shape, turn, turned, quarter_turn(), next)
  }
}

proof fn closed_has_rotations(found: [Shape], shape: Shape) {
  require is_closed(found), found.has(shape)
  claim has_copies(found, shape, :rotations)

  // This gives the first quarter turn.
  closed_has_next(found, shape, no_turn())

  // This gives the half turn.
  closed_has_next(found, shape, quarter_turn())

  // And this gives the last.
  closed_has_next(found, shape, combined(quarter_turn(), quarter_turn()))
}

proof fn closed_has_reflections(found: [Shape], shape: Shape, swapped: Shape) {
  require is_closed(found), has_copies(found, shape, :rotations)
  require found.has(swapped), is_turned(shape, swap_turn(), swapped)
  claim has_copies(found, shape, :all)

  second = combined(swap_turn(), quarter_turn())
  closed_has_next(found, shape, swap_turn())

  // This gives the swapped shape's half turn.
  closed_has_next(found, shape, second)

  // The swapped shape and its three rotations are the four reflections.
  closed_has_next(found, shape, combined(second, quarter_turn()))
}
