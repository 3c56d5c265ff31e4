// Every winning placement, as a bitmask of its cells.
import ./grid { Area, Cell }
import ./masks { Masks, Word }
import ./shape { Shape }

// The cell x,y is bit y * width + x. On a board, the width and the height are the board's own.
//
// On a patch, each placement is a copy of one whose corner is in the patch, so only those are
// listed. They reach into a margin on the right and below. Wrapping them around instead would
// join cells that are far apart on the endless board.
pub type Placements {
  pub readonly area: Area,
  pub readonly width: Int,
  pub readonly height: Int,
  pub readonly masks: Masks,
}

pub fn Placements.new(shapes: [Shape], area: Area) -> Placements {
  (width, height) = size_with_margin(shapes, area)
  var masks = Masks.new(), bits = List<Size>()

  // Placements that are near each other get numbers that are too, which keeps the search's masks
  // short.
  for y in 0..area.height {
    for x in 0..area.width {
      for shape in shapes {
        if x + shape.width > width or y + shape.height > height { continue }
        bits.clear()
        for cell in shape.cells { bits.push((y + cell.y) * width + x + cell.x) }
        masks.push(bits)
      }
    }
  }

  Placements { area, width, height, masks }
}

// Returns the width and the height of a rectangle that holds every listed placement.
pub fn size_with_margin(shapes: [Shape], area: Area) -> (Int, Int) {
  var width: Int = area.width, height: Int = area.height
  if area.kind == :patch {
    for shape in shapes {
      width = max(width, area.width + shape.width - 1)
      height = max(height, area.height + shape.height - 1)
    }
  }

  (width, height)
}

pub fn Placements.size(self) -> Int { @masks.size() }

// Returns a placement's cells, in reading order.
pub fn Placements.cells(self, index: Int) -> List<Cell> {
  var cells = List<Cell>()
  masks.each_bit(@masks.mask(index), bit => cells.push(Cell { x: bit % @width, y: bit / @width }))
  cells
}

pub fn Placements.hex(self, index: Int) -> Text { masks.hex(@masks.mask(index), @width * @height) }
