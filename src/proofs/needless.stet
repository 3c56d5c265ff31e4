// Why a pairing that stops the needed shapes stops the others too.
part of needless

// A placement of the shape holds one of its part, and so also that one's pair.
pub proof fn placing_a_part(
  pairing: Pairing,
  area: Area,
  part: Shape,
  offset: Cell,
  shape: Shape,
  x: Int,
  y: Int,
) {
  require lies_at(part, offset, shape)
  claim if wins(area, shape, x, y) { wins(area, part, x + offset.x, y + offset.y) }
  claim if is_spoiled(pairing, part, x + offset.x, y + offset.y) {
    is_spoiled(pairing, shape, x, y)
  }

  if is_spoiled(pairing, part, x + offset.x, y + offset.y) {
    _ = defense.spoiler(pairing, part, x + offset.x, y + offset.y)
  }
}

pub proof fn spoiling_all(
  pairing: Pairing,
  needed: [Shape],
  shapes: [Shape],
  shape: Shape,
  x: Int,
  y: Int,
) {
  require stand_for(needed, shapes, :exactly(pairing.area)),
    shapes.has(shape),
    wins(pairing.area, shape, x, y)
  require every part in needed {
    every column: Int, row: Int {
      if wins(pairing.area, part, column, row) { is_spoiled(pairing, part, column, row) }
    }
  }

  require defense.is_tiled(pairing)
  claim is_spoiled(pairing, shape, x, y)

  prove not is_too_large(shape, :exactly(pairing.area))
  prove every part: Shape, offset: Cell {
    if needed.has(part) and lies_at(part, offset, shape) { is_spoiled(pairing, shape, x, y) }
  } by {
    placing_a_part(pairing, pairing.area, part, offset, shape, x, y)

    // On a patch, the part's corner may be too far out for an Int.
    if pairing.area.kind == :patch {
      denial.tiled_repeats(pairing, part, x + offset.x, y + offset.y)
    }
  }
}
