// Why the tables leave out no pair that a pairing could use.
part of pair_masks

// Says whether the piece has the pair that starts at a shape's cell, and has this step.
spec fn Piece.has(self, area: Area, cell: Cell, number: Int) -> Bool {
  @offset.x == cell.x % area.width
    and @offset.y == cell.y % area.height
    and @part == number / 64
    and has_bit(@bits, number % 64)
}

spec fn has_piece(pieces: [Piece], steps: Steps, area: Area, a: Cell, b: Cell) -> Bool {
  every number, step in steps.all {
    if step.dx == b.x - a.x and step.dy == b.y - a.y {
      any piece in pieces { piece.has(area, a, number) }
    }
  }
}

// The pieces have every pair that starts at one of the shape's first `count` cells.
spec fn has_pieces(pieces: [Piece], steps: Steps, area: Area, shape: Shape, count: Int) -> Bool {
  every i in 0..min(count, shape.cells.size), j in i + 1..shape.cells.size {
    has_piece(pieces, steps, area, shape.cells[i], shape.cells[j])
  }
}

spec fn are_in_rows(pieces: [Piece], offsets: [Cell], row_size: Int) -> Bool {
  pieces.size == offsets.size * row_size and every row in 0..offsets.size, part in 0..row_size {
    pieces.get(row * row_size + part) is some(piece)
      and piece.offset == offsets[row]
      and piece.part == part
  }
}

spec fn only_grow(before: [Piece], after: [Piece]) -> Bool {
  before.size <= after.size and every i, piece in before {
    after[i].offset == piece.offset and after[i].part == piece.part and every bit in 0..64 {
      if has_bit(piece.bits, bit) { has_bit(after[i].bits, bit) }
    }
  }
}

// The mask is the shape's pieces, moved to x,y.
proof fn placing(
  mask: [Word],
  pieces: [Piece],
  steps: Steps,
  shapes: [Shape],
  area: Area,
  shape: Shape,
  x: Int,
  y: Int,
) {
  require shapes.has(shape),
    defense.wins(area, shape, x, y),
    0 <= x < area.width,
    0 <= y < area.height
  require has_steps(steps.all, area, shape, shape.cells.size),
    has_pieces(pieces, steps, area, shape, shape.cells.size)
  require mask.size == pieces.size,
    every i, piece in pieces {
      if 0 <= piece.offset.x < area.width and 0 <= piece.offset.y < area.height {
        mask[i].bits == piece.bits
          and mask[i].at
            == index_at(area, x + piece.offset.x, y + piece.offset.y) * steps.words_per_cell
              + piece.part
      }
    }

  claim steps.is_needed(mask, shapes, area)

  prove every pairing: Pairing {
    if defends(pairing, shapes, area) {
      any pair: Pair {
        steps.is_used(pair, pairing) and is_in(mask, steps.bit(pair))
      }
    }
  } by {
    (a, b) = denial.pair_in(pairing, shapes, shape, x, y)
    (i, j) = (shape.cells.find(a) else never, shape.cells.find(b) else never)
    prove i < j and has_step(steps.all, area, a, b) and has_piece(pieces, steps, area, a, b)
    (first, step) = (index_at(area, x + a.x, y + a.y), defense.step_at(pairing, x + a.x, y + a.y))
    denial.step_of_cell(pairing, x + a.x, y + a.y)
    partner_is_no_copy(pairing, shapes, x + a.x, y + a.y)
    number = steps.numbers.get(step) else never
    at = pieces.find_where(piece => piece.has(area, a, number)) else never
    defense.offset_repeats(a.x, x, area.width)
    defense.offset_repeats(a.y, y, area.height)
    pair = Pair { first: u32(first), step: number }
    prove steps.is_used(pair, pairing) and mask[at].has(steps.bit(pair))
  }
}

proof fn partner_is_no_copy(pairing: Pairing, shapes: [Shape], x: Int, y: Int) {
  require defends(pairing, shapes, pairing.area), is_forward(defense.step_at(pairing, x, y))
  claim not joins_copies(defense.step_at(pairing, x, y), pairing.area)

  (area, step) = (pairing.area, defense.step_at(pairing, x, y))
  denial.step_of_cell(pairing, x, y)
  denial.step_back(pairing, shapes, index_at(area, x, y))
  denial.shifting(area, x, y, step.dx, step.dy)
  defense.offset_repeats(step.dx, x, area.width)
  defense.offset_repeats(step.dy, y, area.height)
}

proof fn wrapping(area: Area, x: Int, y: Int, dx: Int, dy: Int) {
  require 0 <= x < area.width, 0 <= y < area.height
  claim index_at(area, x + dx.floor_mod(area.width), y + dy.floor_mod(area.height))
    == shifted(area, y * area.width + x, dx, dy)

  denial.shifting(area, x, y, dx, dy)
  defense.offset_repeats(dx, x, area.width)
  defense.offset_repeats(dy, y, area.height)
}

spec fn entry(entries: [u32], steps: Steps, cell: Int, number: Int) -> Int {
  opaque

  entries.get(cell * (steps.per_word * steps.words_per_cell) + number) else 0
}

// The tables are right for the first `count` steps, and for the next from the cells before `end`.
spec fn are_linked(
  seconds: [u32],
  firsts: [u32],
  steps: Steps,
  area: Area,
  count: Int,
  end: Int,
) -> Bool {
  every number, step in steps.all {
    every cell in 0..area.width * area.height {
      (ahead, behind) =
        (shifted(area, cell, step.dx, step.dy), shifted(area, cell, -step.dx, -step.dy))
      (if (number, cell) < (count, end) { entry(seconds, steps, cell, number) == ahead })
        and (if (number, behind) < (count, end) { entry(firsts, steps, cell, number) == behind })
    }
  }
}

proof fn setting_an_entry(
  entries: [u32],
  steps: Steps,
  cell: Int,
  number: Int,
  value: u32,
  other_cell: Int,
  other_number: Int,
) {
  require 0 <= number < steps.all.size, 0 <= other_number < steps.all.size
  require 0 <= cell * (steps.per_word * steps.words_per_cell) + number < entries.size
  claim entry(
    entries.with_item_at(cell * (steps.per_word * steps.words_per_cell) + number, value),
    steps,
    other_cell,
    other_number,
  )
    == if (cell, number) == (other_cell, other_number) {
      Int(value)
    } else {
      entry(entries, steps, other_cell, other_number)
    }
}

proof fn linking(
  seconds: [u32],
  firsts: [u32],
  steps: Steps,
  area: Area,
  number: Int,
  first: Int,
  second: Int,
) {
  require 0 <= number < steps.all.size, 0 <= first < area.width * area.height
  require second == shifted(area, first, steps.all[number].dx, steps.all[number].dy)
  require are_linked(seconds, firsts, steps, area, number, first)
  claim if first * (steps.per_word * steps.words_per_cell) + number < seconds.size
      and second * (steps.per_word * steps.words_per_cell) + number < firsts.size {
    are_linked(
      seconds.with_item_at(first * (steps.per_word * steps.words_per_cell) + number, u32(second)),
      firsts.with_item_at(second * (steps.per_word * steps.words_per_cell) + number, u32(first)),
      steps,
      area,
      number,
      first + 1,
    )
  }

  per_cell = steps.per_word * steps.words_per_cell
  if first * per_cell + number < seconds.size and second * per_cell + number < firsts.size {
    step = steps.all[number]
    new_seconds = seconds.with_item_at(first * per_cell + number, u32(second))
    new_firsts = firsts.with_item_at(second * per_cell + number, u32(first))
    denial.shifting_back(area, first, step.dx, step.dy)

    prove every other in 0..steps.all.size, cell in 0..area.width * area.height {
      entry(new_seconds, steps, cell, other)
          == (if (cell, other) == (first, number) {
            second
          } else {
            entry(seconds, steps, cell, other)
          })
        and entry(new_firsts, steps, cell, other)
          == (if (cell, other) == (second, number) {
            first
          } else {
            entry(firsts, steps, cell, other)
          })
    } by {
      setting_an_entry(seconds, steps, first, number, u32(second), cell, other)
      setting_an_entry(firsts, steps, second, number, u32(first), cell, other)
    }
  }
}

// A pair is known by the number of its first cell, but on a board that can't have wrapped around.
proof fn either_end(pairing: Pairing, shapes: [Shape], x1: Int, y1: Int, x2: Int, y2: Int) {
  require defends(pairing, shapes, pairing.area)
  require defense.is_inside(pairing.area, x1, y1) or defense.is_inside(pairing.area, x2, y2)
  require step_of(pairing, index_at(pairing.area, x1, y1)).dx == x2 - x1
  require step_of(pairing, index_at(pairing.area, x1, y1)).dy == y2 - y1
  claim defense.step_at(pairing, x1, y1).dx == x2 - x1,
    defense.step_at(pairing, x1, y1).dy == y2 - y1
  claim defense.step_at(pairing, x2, y2).dx == x1 - x2,
    defense.step_at(pairing, x2, y2).dy == y1 - y2

  area = pairing.area
  (x, y) = (x1.floor_mod(area.width), y1.floor_mod(area.height))
  defense.mutual_repeats(pairing, x, y)
  denial.step_of_cell(pairing, x1, y1)
  defense.mutual_repeats(pairing, x1, y1)
}

pub proof fn bits_differ(steps: Steps, a: Pair, b: Pair) {
  require a.step < 64 * steps.words_per_cell, b.step < 64 * steps.words_per_cell
  claim if steps.bit(a) == steps.bit(b) { a == b }
}

proof fn all_end_at(table: PairMasks, word: Word, cell: Int, only: Pair) {
  require 0 <= cell < table.area.width * table.area.height, only.step < table.steps.all.size
  require only.first == entry(table.firsts, table.steps, cell, only.step)
  require every bit: Int {
    if word.has(bit) { bit == table.steps.bit(only) }
  }

  claim table.all_touch(word, cell)

  step = table.steps.all[only.step]
  denial.shifting_back(table.area, cell, -step.dx, -step.dy)
  prove every pair: Pair {
    if table.steps.is_pair(pair, table.area) and word.has(table.steps.bit(pair)) { pair == only }
  }
}

// Two different pairs that a pairing uses have four different cells.
pub proof fn used_pairs_are_apart(
  steps: Steps,
  pairing: Pairing,
  shapes: [Shape],
  a: Pair,
  b: Pair,
) {
  require defends(pairing, shapes, pairing.area),
    steps.is_used(a, pairing),
    steps.is_used(b, pairing)
  claim a.first != steps.second_of(b, pairing.area), b.first != steps.second_of(a, pairing.area)
  claim if a != b {
    a.first != b.first and steps.second_of(a, pairing.area) != steps.second_of(b, pairing.area)
  }

  denial.step_back(pairing, shapes, a.first)
  denial.step_back(pairing, shapes, b.first)
  denial.partners_are_mutual(pairing, shapes, a.first)
  denial.partners_are_mutual(pairing, shapes, b.first)
}

pub proof fn used_pair_is_free(
  steps: Steps,
  pairing: Pairing,
  shapes: [Shape],
  pair: Pair,
  cell: Int,
) {
  require defends(pairing, shapes, pairing.area),
    steps.is_used(pair, pairing),
    denial.is_occupied(pairing.area, cell)
  claim pair.first != cell, steps.second_of(pair, pairing.area) != cell

  denial.step_back(pairing, shapes, pair.first)
}

pub proof fn second_at(table: PairMasks, pair: Pair, slot: Int) {
  require slot == table.steps.bit(pair) / 64 * table.steps.per_word + pair.step % 64
  claim if table.steps.is_pair(pair, table.area) {
    (table.seconds.get(slot) else 0) == table.steps.second_of(pair, table.area)
  }
}
