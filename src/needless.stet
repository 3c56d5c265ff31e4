// Spares the search the shapes that can't change its answer. Each of them would only give it more
// to do, and one that doesn't fit on the board would still have to be stopped on a helper patch.
import ./defense { Pairing, has_any_room, has_stone, is_spoiled, wins }
import ./denial
import ./grid { Area, Cell, Field }
import ./shape { Shape, has_cell }

part proofs/needless

// Comparing the shapes may take one of this many parts of the effort. That's on top of the search's
// own, so that a needless shape doesn't change the search's path.
const parts_for_comparing = 8

// Looking for a cell in a shape takes about as long as this many mask tests.
const tests_per_compared_cell = 8

// Says whether the part lies within the shape, with its corner at this offset.
pub spec fn lies_at(part: Shape, offset: Cell, shape: Shape) -> Bool {
  0 <= offset.x <= shape.width - part.width
    and 0 <= offset.y <= shape.height - part.height
    and every cell in part.cells { has_cell(shape.cells, offset.x + cell.x, offset.y + cell.y) }
}

pub spec fn is_part(part: Shape, shape: Shape) -> Bool {
  any offset: Cell { lies_at(part, offset, shape) }
}

// The needed shapes are some of the shapes. Any other either doesn't fit, or contains one of them.
pub spec fn stand_for(needed: [Shape], shapes: [Shape], field: Field) -> Bool {
  (every part in needed { shapes.has(part) }) and every shape in shapes {
    is_too_large(shape, field) or needed.has(shape) or any part in needed { is_part(part, shape) }
  }
}

pub fn is_too_large(shape: Shape, field: Field) -> Bool {
  field is :exactly(area) and not has_any_room(area, shape)
}

// Returns the shapes that are needed, smallest first. Once its part of the effort is spent, it
// keeps all the others that fit.
pub fn leave_out(shapes: [Shape], field: Field, effort: Int) -> List<Shape> {
  claim stand_for(result, shapes, field)
  claim every shape in result { not is_too_large(shape, field) }

  var fitting = shapes.filter(shape => not is_too_large(shape, field))
  fitting.sort_by(shape => shape.cells.size)
  var needed = List<Shape>(), tests_left = effort / parts_for_comparing
  for shape in take fitting {
    if not contains_any(shape, needed, edit tests_left) { needed.push(shape) }
  }

  needed
}

// The parts come smallest first. Returns false if the tests run out.
fn contains_any(shape: Shape, parts: [Shape], edit tests_left: Int) -> Bool {
  claim if result {
    any part in parts { is_part(part, shape) }
  }

  for part in parts {
    if tests_left <= 0 or part.cells.size >= shape.cells.size { break }
    if contains(shape, part, edit tests_left) { return true }
  }

  false
}

// Tries the part's first cell on each of the shape's. Returns false if the tests run out.
fn contains(shape: Shape, part: Shape, edit tests_left: Int) -> Bool {
  claim if result { is_part(part, shape) }

  tests_left -= 1
  (columns, rows) = (shape.width - part.width, shape.height - part.height)
  if columns < 0 or rows < 0 { return false }
  for anchor in shape.cells {
    offset = anchor.minus(part.cells[0])
    if tests_left <= 0 or offset.y > rows { break }
    tests_left -= 1
    if offset.y < 0 or not 0 <= offset.x <= columns { continue }
    outside = part.cells.find_where(cell => not shape.has(offset.plus(cell))) else {
      prove lies_at(part, offset, shape)
      return true
    }

    tests_left -= tests_per_compared_cell * outside
  }

  false
}
