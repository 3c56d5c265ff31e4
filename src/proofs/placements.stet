// Why a placement's mask reads back as its cells.
part of placements

spec fn Placements.bit_for(self, cell: Cell, x: Int, y: Int) -> Int {
  (y + cell.y) * @width + x + cell.x
}

proof fn bits_are_in_order(winning: Placements, shape: Shape, x: Int, y: Int, at: Int) {
  require x >= 0, x + shape.width <= winning.width, 0 <= at < shape.cells.size
  claim every cell in shape.cells[..at] {
    winning.bit_for(cell, x, y) < winning.bit_for(shape.cells[at], x, y)
  }
}

proof fn listing(winning: Placements, mask: [Word], shape: Shape, x: Int, y: Int) {
  require winning.shapes.has(shape), 0 <= x < winning.area.width, 0 <= y < winning.area.height
  require x + shape.width <= winning.width, y + shape.height <= winning.height
  require wins(winning.area, shape, x, y)
  require bit_list(mask) == shape.cells.map(cell => winning.bit_for(cell, x, y))
  claim winning.is_listed(mask)

  prove every cells: List<Cell> {
    if winning.are_cells_of(cells, mask) {
      wins(winning.area, shape, x, y) and is_placed(cells, shape, x, y)
    }
  }
}
