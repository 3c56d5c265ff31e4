// The replies to a move that are still worth trying, in reading order.
import ./defense { is_free, is_inside }
import ./grid { Area, Cell }

// They're the cells of a rectangle, from `next` on. Its right and bottom edges aren't part of it.
pub type Replies { left: Int, top: Int, pub readonly right: Int, bottom: Int, next: Cell }

pub spec fn Replies.has(self, cell: Cell) -> Bool {
  @left <= cell.x < @right and @top <= cell.y < @bottom and not is_before(cell, @next)
}

pub spec fn is_before(a: Cell, b: Cell) -> Bool { (a.y, a.x) < (b.y, b.x) }

pub fn Replies.all(board: Area) -> Replies {
  proved require board.kind == :board
  claim every cell: Cell { result.has(cell) == is_inside(board, cell.x, cell.y) }

  Replies { left: 0, top: 0, right: board.width, bottom: board.height, next: grid.origin }
}

// Keeps those that are on a smaller board, whose top left cell is at `corner`.
pub fn Replies.keep_within(edit self, board: Area, corner: Cell) {
  @left = max(@left, corner.x)
  @top = max(@top, corner.y)
  @right = min(@right, corner.x + board.width)
  @bottom = min(@bottom, corner.y + board.height)
}

// Drops this cell, and all that come before it.
pub fn Replies.drop_through(edit self, last: Cell) { @next = Cell { x: last.x + 1, y: last.y } }

// Drops the stones that come before the first free cell.
pub fn Replies.skip_stones(edit self, board: Area) {
  claim every cell: Cell {
    if (old self).has(cell) and is_free(board, cell.x, cell.y) { @has(cell) }
  }

  @next = @first_free(board) else Cell { x: @left, y: @bottom }
}

// Returns the first that has no stone, and isn't the builder's move.
pub fn Replies.first_free(self, board: Area, move: Cell? = none) -> Cell? {
  claim if result is some(first) {
    @has(first) and is_free(board, first.x, first.y) and first != move
  }

  claim every cell: Cell {
    if @has(cell) and is_free(board, cell.x, cell.y) and cell != move {
      result is some(first) and not is_before(cell, first)
    }
  }

  for y in max(@top, @next.y)..@bottom {
    left = if y == @next.y { max(@left, @next.x) } else { @left }
    for x in left..@right {
      cell = Cell { x, y }
      if cell != move and board.has_free(cell) { return cell }
    }
  }

  none
}
