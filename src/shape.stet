// The shapes that the builder tries to make, and their turned and flipped copies.
import ./grid { Cell, Side }
import ./masks { has_bit }

part proofs/shape

pub type Shape {
  pub readonly cells: List<Cell>,
  pub readonly width: Side,
  pub readonly height: Side,
  pub readonly outline: u64,
}
  // The cells lie in a rectangle whose corner is 0,0, and touch all four of its sides.
  claim every cell in @cells { 0 <= cell.x < @width and 0 <= cell.y < @height }
  claim touches_every_side(@cells, @width, @height)
  // They're in reading order, and none is there twice.
  claim every j in 0..@cells.size {
    every i in 0..j { (@cells[i].y, @cells[i].x) < (@cells[j].y, @cells[j].x) }
  }
  // The outline has a bit for just the places that they're folded onto.
  claim every bit in 0..64 {
    has_bit(@outline, bit) == @cells.any(cell => folded(cell) == bit)
  }

pub spec fn folded(cell: Cell) -> Int { 8 * cell.y.floor_mod(8) + cell.x.floor_mod(8) }

spec fn touches_every_side(cells: [Cell], width: Int, height: Int) -> Bool {
  cells.any(cell => cell.x == 0)
    and cells.any(cell => cell.x == width - 1)
    and cells.any(cell => cell.y == 0)
    and cells.any(cell => cell.y == height - 1)
}

pub spec fn has_cell(cells: [Cell], x: Int, y: Int) -> Bool {
  any cell in cells { cell.x == x and cell.y == y }
}

// Folds the moved cells into a mask of 8 by 8, so that shapes are quick to compare.
pub inline fn outline_of(cells: [Cell], move: fn(Cell) -> Cell) -> u64 {
  claim every bit in 0..64 {
    has_bit(result, bit) == cells.any(cell => folded(move(cell)) == bit)
  }

  var outline: u64 = 0
  for at, cell in cells {
    invariant every bit in 0..64 {
      has_bit(outline, bit) == cells[..at].any(done => folded(move(done)) == bit)
    }

    moved = move(cell)
    proof masks.setting_a_bit(outline, folded(moved))
    outline |= u64(1) << (8 * moved.y.floor_mod(8) + moved.x.floor_mod(8))
  }

  outline
}

// Two small shapes are the same if their outlines are.
pub fn Shape.is_small(self) -> Bool { @width <= 8 and @height <= 8 }

pub fn Shape.has(self, wanted: Cell) -> Bool {
  claim result == @cells.has(wanted)

  at = @cells.partition_point(cell => (cell.y, cell.x) < (wanted.y, wanted.x))
  @cells.get(at) == wanted
}

pub type Turns = all | rotations | fixed

pub table ShapeError | message: Str {
  unknown_symbol     | "draw a shape with x for a cell, a period for a gap and / between rows, as in xx./.xx, or name a line, as in 5-in-a-row"
  empty              | "a shape needs at least one cell"
  too_large          | "a shape can be at most 32,767 cells across"
}

spec fn is_marked(rows: [List<u8>], x: Int, y: Int) -> Bool {
  0 <= y < rows.size and 0 <= x < rows[y].size and rows[y][x] != '.'
}

spec fn is_drawn_at(shape: Shape, rows: [List<u8>], left: Int, top: Int) -> Bool {
  every x: Int, y: Int {
    has_cell(shape.cells, x, y) == is_marked(rows, left + x, top + y)
  }
}

type Direction = across | down | falling | rising

spec fn is_on_line(x: Int, y: Int, length: Int, direction: Direction) -> Bool {
  0 <= x < length and 0 <= y < length and match direction {
    :across => y == 0
    :down => x == 0
    :falling => x == y
    :rising => x + y == length - 1
  }
}

spec fn is_line(shape: Shape, length: Int, direction: Direction) -> Bool {
  every x: Int, y: Int {
    has_cell(shape.cells, x, y) == is_on_line(x, y, length, direction)
  }
}

// Says whether the shapes are the line of this length in each direction, and nothing else.
spec fn are_all_lines(shapes: [Shape], length: Int) -> Bool {
  shapes.size == 4
    and is_line(shapes[0], length, :across)
    and is_line(shapes[1], length, :down)
    and is_line(shapes[2], length, :falling)
    and is_line(shapes[3], length, :rising)
}

// Reads a drawing such as xx./.xx, or a name such as 5-in-a-row. That name stands for four shapes:
// a row, a column and both diagonals.
pub fn parse(text: Str) -> List<Shape> {
  // A drawing gives one shape, which has just the cells that are drawn.
  claim if succeeds and not text.ends_with("-in-a-row") {
    result.size == 1
      and any left: Int, top: Int { is_drawn_at(result[0], text.parts('/'), left, top) }
  }

  // A name gives every direction itself, so none depends on how shapes may be turned.
  claim if succeeds and text.strip_suffix("-in-a-row") is some(digits) {
    digits.to_int() is some(length) and are_all_lines(result, length)
  }

  if text.strip_suffix("-in-a-row") is some(digits) { return parse_line(digits) }

  var cells = List<Cell>()
  for y, row in text.split('/').list() {
    for x, symbol in row.bytes {
      invariant every cell in cells {
        (cell.y, cell.x) < (y, x) and is_marked(text.parts('/'), cell.x, cell.y)
      }

      invariant every column: Int, above: Int {
        if above < y and is_marked(text.parts('/'), column, above) {
          has_cell(cells, column, above)
        }
      }

      invariant every column in 0..x {
        if is_marked(text.parts('/'), column, y) { has_cell(cells, column, y) }
      }

      match symbol {
        'x' | 'X' | '#' => cells.push(Cell { x, y })
        '.' => {}
        else => fail ShapeError.unknown_symbol
      }
    }
  }

  shape = Shape.of(cells)
  prove every x: Int, y: Int { has_cell(cells, x, y) == is_marked(text.parts('/'), x, y) }
  spec left = cells.map(cell => cell.x).min() else 0
  spec top = cells.map(cell => cell.y).min() else 0
  prove is_drawn_at(shape, text.parts('/'), left, top)
  [shape]
}

fn parse_line(digits: Str) -> List<Shape> {
  claim if succeeds {
    digits.to_int() is some(length) and are_all_lines(result, length)
  }

  if digits.is_empty() or not digits.bytes.all(byte => byte.is_digit()) {
    fail ShapeError.unknown_symbol
  }

  length = digits.to_int() else fail ShapeError.too_large
  if length > grid.max_side { fail ShapeError.too_large }
  [line(length, :across), line(length, :down), line(length, :falling), line(length, :rising)]
}

fn line(length: Size, direction: Direction) -> Shape {
  claim if succeeds { is_line(result, length, direction) }

  cells = List.filled_by(length, i => match direction {
    :across => Cell { x: i, y: 0 }
    :down => Cell { x: 0, y: i }
    :falling => Cell { x: i, y: i }
    :rising => Cell { x: length - 1 - i, y: i }
  })

  prove if length > 0 {
    cells.map(cell => cell.x).min() == 0 and cells.map(cell => cell.y).min() == 0
  }

  prove every x: Int, y: Int { has_cell(cells, x, y) == is_on_line(x, y, length, direction) }
  Shape.of(cells)
}

// Moves the cells up against the top and the left.
fn Shape.of(cells: [Cell]) -> Shape {
  proved require cells.all_distinct(cell => cell)
  claim if succeeds {
    cells.map(cell => cell.x).min() is some(left)
      and cells.map(cell => cell.y).min() is some(top)
      and every x: Int, y: Int {
        has_cell(result.cells, x, y) == has_cell(cells, left + x, top + y)
      }
  }

  left = cells.map(cell => cell.x).min() else fail ShapeError.empty
  top = cells.map(cell => cell.y).min() else fail ShapeError.empty

  var moved = List<Cell>(), width: Side = 1, height: Side = 1
  sorted = cells.sorted_by(cell => (cell.y, cell.x))
  for at, cell in sorted {
    invariant moved.size == at

    invariant width == 1 or moved.any(other => other.x == width - 1)
    invariant height == 1 or moved.any(other => other.y == height - 1)

    (x, y) = (cell.x - left, cell.y - top)
    if x >= grid.max_side or y >= grid.max_side { fail ShapeError.too_large }
    moved.push(Cell { x, y })
    width = max(width, x + 1)
    height = max(height, y + 1)
  }

  Shape { outline: outline_of(moved, cell => cell), cells: moved, width, height }
}

// One of the eight ways to turn or flip a shape. It flips the columns and the rows, and then swaps
// them.
pub spec data Turn { flips_x: Bool, flips_y: Bool, swaps: Bool }

// Each of the three reverses a shape's handedness, so an even number of them is a rotation.
pub spec fn allows(turns: Turns, turn: Turn) -> Bool {
  match turns {
    :all => true
    :rotations => (turn.flips_x != turn.flips_y) == turn.swaps
    :fixed => not (turn.flips_x or turn.flips_y or turn.swaps)
  }
}

// Says whether the turn carries the first shape's cells to just those of the second.
pub spec fn is_turned(shape: Shape, turn: Turn, other: Shape) -> Bool {
  (other.width, other.height)
      == (if turn.swaps { (shape.height, shape.width) } else { (shape.width, shape.height) })
    and every x in 0..shape.width, y in 0..shape.height {
      column = if turn.flips_x { shape.width - 1 - x } else { x }
      row = if turn.flips_y { shape.height - 1 - y } else { y }
      has_cell(shape.cells, x, y)
        == if turn.swaps {
          has_cell(other.cells, row, column)
        } else {
          has_cell(other.cells, column, row)
        }
    }
}

spec fn is_copy(shape: Shape, turns: Turns, other: Shape) -> Bool {
  any turn: Turn { allows(turns, turn) and is_turned(shape, turn, other) }
}

spec fn has_copies(found: [Shape], shape: Shape, turns: Turns) -> Bool {
  every turn: Turn {
    if allows(turns, turn) {
      any other in found { is_turned(shape, turn, other) }
    }
  }
}

// Returns each different copy of the shapes that counts as a win.
pub fn orientations(shapes: [Shape], turns: Turns) -> List<Shape> {
  // No copy that wins is left out, and nothing else is listed.
  claim every shape in shapes { has_copies(result, shape, turns) }
  claim every other in result {
    any shape in shapes { is_copy(shape, turns, other) }
  }

  // There can be thousands of shapes, so they're looked for in a set.
  var found = List<Shape>(), seen = Set<Shape>()
  for shape in shapes {
    match turns {
      :fixed => if seen.add(shape) { found.push(shape) }
      :rotations => add_rotations(edit found, edit seen, shape)
      :all => {
        add_rotations(edit found, edit seen, shape)
        add_rotations(edit found, edit seen, shape.transposed())
      }
    }

    prove has_copies(found, shape, turns) by {
      if turns == :fixed {
        prove is_turned(shape, no_turn(), shape)
      } else {
        closed_has_rotations(found, shape)
      }

      if turns == :all { closed_has_reflections(found, shape, shape.transposed()) }
    }
  }

  found
}

// The rotations are always added together, so the first that's there already ends them.
fn add_rotations(edit found: List<Shape>, edit seen: Set<Shape>, take shape: Shape) {
  proved require is_closed(found), every other: Shape { seen.has(other) == found.has(other) }
  claim every other: Shape { seen.has(other) == found.has(other) }
  claim is_closed(found), found.has(old shape)
  claim every other in old found { found.has(other) }
  claim every other in found {
    (old found).has(other) or is_copy(old shape, :rotations, other)
  }

  var turned = shape
  while not seen.has(turned) {
    invariant every other: Shape { seen.has(other) == found.has(other) }
    invariant every other in found {
      has_rotation(found, other) or is_turned(other, quarter_turn(), turned)
    }

    invariant found.has(old shape) or turned == old shape
    invariant is_copy(old shape, :rotations, turned)

    next = turned.rotated()
    proof rotation_of_copy(old shape, turned, next)
    seen.add(turned)
    found.push(replace(edit turned, next))
  }
}

// Swaps the rows with the columns.
fn Shape.transposed(self) -> Shape {
  claim is_turned(self, swap_turn(), result)

  Shape.arrange(@cells.map(cell => Cell { x: cell.y, y: cell.x }), @height, @width)
}

// Makes a quarter turn clockwise.
fn Shape.rotated(self) -> Shape {
  claim is_turned(self, quarter_turn(), result)

  Shape.arrange(@cells.map(cell => Cell { x: @height - 1 - cell.y, y: cell.x }), @height, @width)
}

fn Shape.arrange(take cells: List<Cell>, width: Side, height: Side) -> Shape {
  proved require every cell in cells { 0 <= cell.x < width and 0 <= cell.y < height }
  proved require touches_every_side(cells, width, height), cells.all_distinct(cell => cell)
  claim result.width == width, result.height == height
  claim every x: Int, y: Int { has_cell(result.cells, x, y) == has_cell(old cells, x, y) }

  cells.sort_by(cell => cell.y * width + cell.x)
  Shape { outline: outline_of(cells, cell => cell), cells, width, height }
}

// Returns the shape as `parse` reads it.
pub fn Shape.drawing(self) -> Text {
  var rows = List.filled(@height, List.filled(@width, u8('.')))
  for cell in @cells { rows[cell.y][cell.x] = 'x' }
  rows.map(row => row.utf8_lossy()).join("/")
}
