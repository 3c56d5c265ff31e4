// Chooses smaller areas whose answers would settle the question, since they're often far quicker.
import ./defense { has_any_room }
import ./grid { Area, Extent, Field, Side }
import ./lines
import ./shape { Shape }
import ./symmetry

// Larger patches are only searched when they're asked for.
const max_helper_patch_cells = 256

// On a board that's at least this wide and high, nine in a row leaves few cells to spare.
const crowded_side = 17

// Returns a patch to try before the area itself. Hales and Jewett showed that 8x8 stops nine in a
// row. On a crowded board, that's quicker to find than the board's own pairing, and its partners
// all touch. It has no cell to spare for a stone of the builder's.
pub fn known_patch(shapes: [Shape], asked: Field) -> Area? {
  board = try asked.board()
  if asked.has_builder_stones() { return none }
  is_crowded = min(board.width, board.height) >= crowded_side
  is_nine = shapes.size == 4 and shapes.all(shape => shape.cells.size == 9)
  if not (is_crowded and is_nine and lines.applies(shapes, board)) { return none }
  Area { kind: :patch, width: 8, height: 8 }
}

// Returns the sizes of patches whose pairings would also serve for the field, smallest first.
pub fn helper_patches(
  shapes: [Shape],
  asked: Field,
  longest: Side = grid.max_side,
) -> List<Extent> {
  // If the shapes are the same with rows and columns swapped, a tall patch is no better than a wide
  // one.
  is_patch = asked is :exactly(area) and area.kind == :patch
  skips_tall = not is_patch and symmetry.transposition.keeps(shapes)
  var patches = List<Extent>()
  for width in 1..=min(longest, max_helper_patch_cells) {
    for height in 1..=min(longest, max_helper_patch_cells / width) {
      patch = Area { kind: :patch, width, height }
      if can_cover(patch, asked) and not (skips_tall and height > width) {
        patches.push(patch.extent())
      }
    }
  }

  patches.sorted_by(patch => (max(patch.width, patch.height), patch.width * patch.height))
}

// A patch of one cell has no pairs, so it's never of use.
fn can_cover(patch: Area, asked: Field) -> Bool {
  if patch.cell_count() == 1 { return false }
  :exactly(area) = asked else return true
  patch.cell_count() < area.cell_count() and (area.kind == :board or area.is_multiple_of(patch))
}

// Returns the sizes of boards that fit within the field, smallest first. A pairing for the field
// would serve for any part of it, so if a part has none, neither does the field. Those that no
// shape fits are left out.
pub fn helper_boards(shapes: [Shape], asked: Field, longest: Side = grid.max_side) -> List<Extent> {
  claim if asked.board() is some(outer) {
    every board in result { board.width <= outer.width and board.height <= outer.height }
  }

  largest = asked.board() else Area { kind: :board, width: grid.max_side, height: grid.max_side }
  var boards = List<Extent>(), side = 1
  while side < max(largest.width, largest.height) and side <= longest {
    board = Area {
      kind: :board,
      width: min(side, largest.width),
      height: min(side, largest.height),
    }

    if shapes.any(shape => has_any_room(board, shape)) { boards.push(board.extent()) }
    side += 1 + side / 8
  }

  boards
}
