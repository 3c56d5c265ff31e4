// Every winning placement, as a bitmask of its cells.
import ./defense { has_room, is_winning, wins }
import ./grid { Area, Cell }
import ./masks { Word, bit_list }
import ./shape { Shape }

part proofs/placements

// The cell x,y is bit y * width + x. On a board, the width and the height are the board's own.
//
// On a patch, each placement is a copy of one whose corner is in the patch, so only those are
// listed. They reach into a margin on the right and below. Wrapping them around instead would
// join cells that are far apart on the endless board.
pub type Placements {
  pub readonly shapes: [Shape],
  pub readonly area: Area,
  pub readonly width: Int,
  pub readonly height: Int,
}
  claim @width > 0, @area.kind == :patch or (@width == @area.width and @height == @area.height)
  claim @area.kind == :board or every shape in @shapes {
    @width >= @area.width + shape.width - 1 and @height >= @area.height + shape.height - 1
  }

// Says whether these are the cells of a placement, in reading order.
pub spec fn is_placement(cells: [Cell], shapes: [Shape], area: Area) -> Bool {
  any shape in shapes {
    any x in 0..area.width, y in 0..area.height {
      wins(area, shape, x, y) and is_placed(cells, shape, x, y)
    }
  }
}

pub spec fn is_placed(cells: [Cell], shape: Shape, x: Int, y: Int) -> Bool {
  cells.size == shape.cells.size
    and every i, cell in shape.cells { cells[i].x == x + cell.x and cells[i].y == y + cell.y }
}

pub spec fn Placements.are_cells_of(self, cells: [Cell], mask: [Word]) -> Bool {
  are_cells(cells, bit_list(mask), @width)
}

spec fn are_cells(cells: [Cell], bits: [Int], width: Int) -> Bool {
  width > 0
    and cells.size == bits.size
    and every i, bit in bits { cells[i].x == bit % width and cells[i].y == bit / width }
}

pub spec fn Placements.is_listed(self, mask: [Word]) -> Bool {
  opaque

  every cells: List<Cell> {
    if @are_cells_of(cells, mask) { is_placement(cells, @shapes, @area) }
  }
}

pub fn Placements.new(shapes: [Shape], area: Area) -> Placements {
  claim result.shapes == shapes, result.area == area

  var width: Int = area.width, height: Int = area.height
  if area.kind == :patch {
    for shape in shapes {
      width = max(width, area.width + shape.width - 1)
      height = max(height, area.height + shape.height - 1)
    }
  }

  Placements { shapes, area, width, height }
}

pub fn Placements.count(self) -> Int {
  @shapes.sum(shape => @count_of(shape) - @count_blocked(shape))
}

// Counts the shape's placements that have a defender's stone.
fn Placements.count_blocked(self, shape: Shape) -> Int {
  var corners = Set<Int>()
  for stone in @area.stones.all {
    if stone.owner != :defender { continue }
    for cell in shape.cells {
      corner = stone.cell.minus(cell)
      if has_room(@area, shape, corner) { corners.add(@area.index_of(corner)) }
    }
  }

  corners.size
}

// Counts the places where the shape fits, whatever stones are there.
pub fn Placements.count_of(self, shape: Shape) -> Int {
  columns = (@width - shape.width + 1).clamp(0, @area.width)
  rows = (@height - shape.height + 1).clamp(0, @area.height)
  columns * rows
}

// Visits each placement's mask. Those that are near each other come together, which keeps the
// search's own masks short.
pub fn Placements.each(self, visit: fn([Word])) {
  var mask = List<Word>()
  for y in 0..@area.height {
    for x in 0..@area.width {
      for shape in @shapes {
        if not is_winning(@area, shape, Cell { x, y }) { continue }
        @place(shape, x, y, edit mask)
        visit(mask)
      }
    }
  }
}

// Sets the mask to the shape's cells, with its corner at x,y.
inline fn Placements.place(self, shape: Shape, x: Int, y: Int, edit mask: List<Word>) {
  proved require @shapes.has(shape), 0 <= x < @area.width, 0 <= y < @area.height
  proved require x + shape.width <= @width, y + shape.height <= @height, wins(@area, shape, x, y)
  claim @is_listed(mask)

  mask.clear()
  for at, cell in shape.cells {
    invariant bit_list(mask) == shape.cells[..at].map(done => @bit_for(done, x, y))

    proof bits_are_in_order(self, shape, x, y, at)
    masks.add_bit(edit mask, 0, (y + cell.y) * @width + x + cell.x)
  }

  proof listing(self, mask, shape, x, y)
}

// Returns a placement's cells, in reading order.
pub fn Placements.cells(self, mask: [Word]) -> List<Cell> {
  claim @are_cells_of(result, mask)

  var cells = List<Cell>()
  for at, word in mask {
    spec var done = bit_list(mask[..at])
    for bit in word.ones() {
      invariant done + _rest.remaining() == bit_list(mask[..at + 1]), are_cells(cells, done, @width)

      cells.push(Cell { x: bit % @width, y: bit / @width })
      spec done = done + [Int(bit)]
    }
  }

  cells
}

pub fn Placements.hex(self, mask: [Word]) -> Text { masks.hex(mask, @width * @height) }
