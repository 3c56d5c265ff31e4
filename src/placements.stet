// Every winning placement, as a bitmask of its cells.
import ./grid { Area, Cell }
import ./masks { Word }
import ./shape { Shape }

// The cell x,y is bit y * width + x. On a board, the width and the height are the board's own.
//
// On a patch, each placement is a copy of one whose corner is in the patch, so only those are
// listed. They reach into a margin on the right and below. Wrapping them around instead would
// join cells that are far apart on the endless board.
pub type Placements {
  shapes: [Shape],
  pub readonly area: Area,
  pub readonly width: Int,
  pub readonly height: Int,
}

pub fn Placements.new(shapes: [Shape], area: Area) -> Placements {
  var width: Int = area.width, height: Int = area.height
  if area.kind == :patch {
    for shape in shapes {
      width = max(width, area.width + shape.width - 1)
      height = max(height, area.height + shape.height - 1)
    }
  }

  Placements { shapes, area, width, height }
}

pub fn Placements.count(self) -> Int { @shapes.sum(shape => @count_of(shape)) }

pub fn Placements.count_of(self, shape: Shape) -> Int {
  columns = (@width - shape.width + 1).clamp(0, @area.width)
  rows = (@height - shape.height + 1).clamp(0, @area.height)
  columns * rows
}

// Visits each placement's mask. Those that are near each other come together, which keeps the
// search's own masks short.
pub fn Placements.each(self, visit: fn([Word])) {
  var mask = List<Word>()
  for y in 0..@area.height {
    for x in 0..@area.width {
      for shape in @shapes {
        if x + shape.width > @width or y + shape.height > @height { continue }
        mask.clear()
        for cell in shape.cells {
          masks.add_bit(edit mask, 0, (y + cell.y) * @width + x + cell.x)
        }

        visit(mask)
      }
    }
  }
}

// Returns a placement's cells, in reading order.
pub fn Placements.cells(self, mask: [Word]) -> List<Cell> {
  var cells = List<Cell>()
  masks.each_bit(mask, bit => cells.push(Cell { x: bit % @width, y: bit / @width }))
  cells
}

pub fn Placements.hex(self, mask: [Word]) -> Text { masks.hex(mask, @width * @height) }
