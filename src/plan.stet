// Chooses smaller areas whose answers would settle the question, since they're often far quicker.
import ./grid { Area, Side }
import ./shape { Shape }

// Larger patches are only searched when they're asked for.
const max_helper_patch_cells = 256

// Returns patches whose pairings would also serve for the area, smallest first.
pub fn helper_patches(shapes: [Shape], asked: Area) -> List<Area> {
  // If the shapes are the same with rows and columns swapped, a tall patch is no better than a wide
  // one.
  skips_tall = asked.kind == :board and shapes.all(shape => shapes.has(shape.transposed()))
  var patches = List<Area>()
  for width in 1..=max_helper_patch_cells {
    for height in 1..=max_helper_patch_cells / width {
      patch = Area { kind: :patch, width, height }
      if can_cover(patch, asked) and not (skips_tall and height > width) { patches.push(patch) }
    }
  }

  patches.sorted_by(patch => (max(patch.width, patch.height), patch.cell_count()))
}

fn can_cover(patch: Area, asked: Area) -> Bool {
  divides = asked.width % patch.width == 0 and asked.height % patch.height == 0
  patch.cell_count() < asked.cell_count() and (asked.kind == :board or divides)
}

// Returns boards that lie within the area, smallest first. A pairing for the area would serve for
// each of them, so if one has none, neither does the area.
pub fn helper_boards(asked: Area) -> List<Area> {
  claim every board in result { lies_within(board, asked) }

  (max_width, max_height): (Side, Side) = if asked.kind == :board {
    (asked.width, asked.height)
  } else {
    (grid.max_side, grid.max_side)
  }

  var boards = List<Area>(), side = 1
  while side < max(max_width, max_height) {
    boards.push(Area { kind: :board, width: min(side, max_width), height: min(side, max_height) })
    side += 1 + side / 8
  }

  boards
}

pub spec fn lies_within(board: Area, asked: Area) -> Bool {
  board.kind == :board
    and (asked.kind == :patch or (board.width <= asked.width and board.height <= asked.height))
}
