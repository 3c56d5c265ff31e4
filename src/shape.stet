// The shapes that the builder tries to make, and their turned and flipped copies.
import ./grid { Cell, Side }

// The cells are in reading order, and touch all four sides of a rectangle whose corner is 0,0.
pub type Shape {
  pub readonly cells: List<Cell>,
  pub readonly width: Side,
  pub readonly height: Side,
  pub readonly outline: u64,
}
  claim every cell in @cells { 0 <= cell.x < @width and 0 <= cell.y < @height }

// Folds the moved cells into a mask of 8 by 8, so that shapes are quick to compare.
pub inline fn outline_of(cells: [Cell], move: fn(Cell) -> Cell) -> u64 {
  var outline: u64 = 0
  for cell in cells {
    moved = move(cell)
    outline |= u64(1) << (8 * moved.y.floor_mod(8) + moved.x.floor_mod(8))
  }

  outline
}

// Two small shapes are the same if their outlines are.
pub fn Shape.is_small(self) -> Bool { @width <= 8 and @height <= 8 }

pub fn Shape.has(self, wanted: Cell) -> Bool {
  at = @cells.partition_point(cell => (cell.y, cell.x) < (wanted.y, wanted.x))
  @cells.get(at) == wanted
}

pub type Turns = all | rotations | fixed

pub table ShapeError | message: Str {
  unknown_symbol     | "draw a shape with x for a cell, a period for a gap and / between rows, as in xx./.xx, or name a line, as in 5-in-a-row"
  empty              | "a shape needs at least one cell"
  too_large          | "a shape can be at most 32,767 cells across"
}

// Reads a drawing such as xx./.xx, or a name such as 5-in-a-row. That name stands for two shapes,
// the straight line and the diagonal one.
pub fn parse(text: Str) -> List<Shape> {
  if text.strip_suffix("-in-a-row") is some(digits) { return parse_line(digits) }

  var cells = List<Cell>()
  for y, row in text.split('/').list() {
    for x, symbol in row.bytes {
      match symbol {
        'x' | 'X' | '#' => cells.push(Cell { x, y })
        '.' => {}
        else => fail ShapeError.unknown_symbol
      }
    }
  }

  [Shape.of(cells)]
}

fn parse_line(digits: Str) -> List<Shape> {
  if digits.is_empty() or not digits.bytes.all(byte => byte.is_digit()) {
    fail ShapeError.unknown_symbol
  }

  length = digits.to_int() else fail ShapeError.too_large
  if length > grid.max_side { fail ShapeError.too_large }
  straight = List.filled_by(length, i => Cell { x: i, y: 0 })
  diagonal = List.filled_by(length, i => Cell { x: i, y: i })
  [Shape.of(straight), Shape.of(diagonal)]
}

// Moves the cells, which have to be different, up against the top and the left.
fn Shape.of(cells: [Cell]) -> Shape {
  left = cells.map(cell => cell.x).min() else fail ShapeError.empty
  top = cells.map(cell => cell.y).min() else fail ShapeError.empty

  var moved = List<Cell>(), width: Side = 1, height: Side = 1
  for cell in cells.sorted_by(cell => (cell.y, cell.x)) {
    (x, y) = (cell.x - left, cell.y - top)
    if x >= grid.max_side or y >= grid.max_side { fail ShapeError.too_large }
    moved.push(Cell { x, y })
    width = max(width, x + 1)
    height = max(height, y + 1)
  }

  Shape { outline: outline_of(moved, cell => cell), cells: moved, width, height }
}

// Returns each different copy of the shapes that counts as a win.
pub fn orientations(shapes: [Shape], turns: Turns) -> List<Shape> {
  var found = List<Shape>()
  for shape in shapes {
    match turns {
      :fixed => found.push_unique(shape)
      :rotations => add_rotations(edit found, shape)
      :all => {
        add_rotations(edit found, shape)
        add_rotations(edit found, shape.transposed())
      }
    }
  }

  found
}

// The rotations are always added together, so the first that's there already ends them.
fn add_rotations(edit found: List<Shape>, take shape: Shape) {
  var turned = shape
  while not found.any(other => other.outline == turned.outline and other == turned) {
    next = turned.rotated()
    found.push(replace(edit turned, next))
  }
}

// Swaps the rows with the columns.
fn Shape.transposed(self) -> Shape {
  Shape.arrange(@cells.map(cell => Cell { x: cell.y, y: cell.x }), @height, @width)
}

// Makes a quarter turn clockwise.
fn Shape.rotated(self) -> Shape {
  Shape.arrange(@cells.map(cell => Cell { x: @height - 1 - cell.y, y: cell.x }), @height, @width)
}

fn Shape.arrange(take cells: List<Cell>, width: Side, height: Side) -> Shape {
  proved require every cell in cells { 0 <= cell.x < width and 0 <= cell.y < height }

  cells.sort_by(cell => cell.y * width + cell.x)
  Shape { outline: outline_of(cells, cell => cell), cells, width, height }
}

// Returns the shape as `parse` reads it.
pub fn Shape.drawing(self) -> Text {
  var rows = List.filled(@height, List.filled(@width, u8('.')))
  for cell in @cells { rows[cell.y][cell.x] = 'x' }
  rows.map(row => row.utf8_lossy()).join("/")
}
