// Lists a pairing's pairs. A large board has millions, so each is put together from four words.
import ./defense { Pairing, Step, is_inside, step_at }
import ./denial { is_forward }
import ./grid { Side }

part proofs/pair_count

const line_width = 80

// The buffer is written at the end of a row, once it holds this much.
const piece_size = 1 << 14

// A pair takes at most this much room, with a newline and the unused bytes of its last word.
const max_pair_size = 33

// Says whether the cell has a partner that comes after it in reading order.
spec fn starts_pair(pairing: Pairing, x: Int, y: Int) -> Bool {
  step = step_at(pairing, x, y)
  is_forward(step) and is_inside(pairing.area, x + step.dx, y + step.dy)
}

inline fn is_first(step: Step) -> Bool { step.dy > 0 or (step.dy == 0 and step.dx > 0) }

// Counts each of the tile's pairs by the number of copies of it that the area holds.
pub fn count(pairing: Pairing) -> Int {
  claim result == range_list(0, pairing.area.height).sum(y => {
    range_list(0, pairing.area.width).count(x => starts_pair(pairing, x, y))
  })

  (area, tile) = (pairing.area, pairing.tile)
  var pairs = 0
  for y in 0..tile.height {
    invariant pairs == range_list(0, y).sum(row => copies_in_row(pairing, row, tile.width))

    for x, step in pairing.steps.chunk(y, tile.width) {
      invariant pairs
        == range_list(0, y).sum(row => copies_in_row(pairing, row, tile.width))
          + copies_in_row(pairing, y, x)

      prove step == tile_step(pairing, x, y)
      if not is_first(step) { continue }
      (dx, dy) = if area.kind == :board { (Int(step.dx), Int(step.dy)) } else { (0, 0) }
      pairs += count_copies(x, dx, tile.width, area.width)
        * count_copies(y, dy, tile.height, area.height)
    }
  }

  proof counting_by_tile(pairing)
  pairs
}

// Counts the copies of `at` that lie within 0..size, and still do when they're moved by `offset`.
fn count_copies(at: Int, offset: Int, period: Int, size: Int) -> Int {
  claim if 0 <= at < period and size >= 0 { result == copies_of(at, offset, period, size) }

  (start, end) = (max(0, -offset), min(size, size - offset))
  prove if 0 <= at < period and size >= 0 {
    copies_of(at, offset, period, size)
      == max(0, (end - at).ceil_div(period) - (start - at).ceil_div(period))
  } by {
    counting_copies(at, period, start, end, size)
  }

  max(0, (end - at).ceil_div(period) - (start - at).ceil_div(period))
}

// Up to seven bytes of text, with their number in the top three bits.
data Snippet { word: u64 }

inline fn Snippet.size(self) -> Int { Int(@word >> 61) }

inline fn Snippet.after(self, first: u8) -> Snippet {
  Snippet { word: ((@word >> 61) + 1) << 61 | (@word & 0xffff_ffff_ffff) << 8 | u64(first) }
}

const empty = Snippet { word: 0 }

// Puts a column or a row, which has at most five digits and a sign, in front of the text.
fn Snippet.after_number(self, number: Int) -> Snippet {
  var snippet = self, rest = number.abs()
  loop {
    snippet = snippet.after('0' + u8(rest % 10))
    rest /= 10
    if rest == 0 {
      return if number < 0 { snippet.after('-') } else { snippet }
    }
  }
}

// A pair in the row's first copy of the tile: its two places in the table of columns, and its end.
data Entry { first: u32, second: u32, ending: Snippet }

// How much of the buffer is filled, and how much of that is the last line.
data Cursor { at: Size, line_size: Size = 0 }

// Lists each pair once, under whichever of its cells comes first in reading order. The list is
// added to the buffer, which is written and emptied whenever it has grown large.
pub fn add_all(pairing: Pairing, edit buffer: List<u8>, write: fn([u8])) {
  (area, tile) = (pairing.area, pairing.tile)
  var reach = 0
  for step in pairing.steps { reach = max(reach, Int(step.dx).abs()) }

  // It starts at the column -reach, and is empty beyond a board's edges.
  columns = List.filled_by(area.width + tile.width + 2 * reach, at => {
    x = at - reach
    if area.kind == :board and not 0 <= x < area.width { empty } else { empty.after_number(x) }
  })

  var cursor = Cursor { at: buffer.size }, entries = List<Entry>()
  copies = area.width.ceil_div(tile.width)
  for y in 0..area.height {
    find_entries(pairing, y, reach, edit entries)
    buffer.grow_to(cursor.at + copies * entries.size * max_pair_size + 1, 0)
    middle = empty.after(' ').after_number(y).after(',')
    cursor = put_row(edit buffer, cursor, entries, middle, columns, tile.width, copies)
    if cursor.at >= piece_size { write(buffer[..replace(edit cursor.at, 0)]) }
  }

  buffer[cursor.at] = '\n'
  buffer.truncate(cursor.at + 1)
}

fn find_entries(pairing: Pairing, y: Int, reach: Int, edit entries: List<Entry>) {
  (area, tile) = (pairing.area, pairing.tile)
  entries.clear()
  for x, step in pairing.steps.chunk(y % tile.height, tile.width) {
    if not is_first(step) or (area.kind == :board and y + step.dy >= area.height) { continue }
    ending = empty.after(')').after_number(y + step.dy).after(',')
    entries.push(Entry { first: u32(reach + x), second: u32(reach + x + step.dx), ending })
  }
}

// Each word overwrites the unused bytes of the one before.
fn put_row(
  edit buffer: [u8],
  start: Cursor,
  entries: [Entry],
  middle: Snippet,
  columns: [Snippet],
  period: Side,
  copies: Side,
) -> Cursor {
  var at = start.at, line_size = start.line_size
  for number in 0..copies {
    shifted = columns[number * period..]
    for entry in entries {
      (first, second) = (shifted[entry.first], shifted[entry.second])
      if first == empty or second == empty { continue }
      to_middle = 3 + first.size()
      to_second = to_middle + middle.size()
      to_ending = to_second + second.size()
      size = to_ending + entry.ending.size()
      if line_size + size > line_width {
        buffer[at] = '\n'
        (at, line_size) = (at + 1, 0)
      }

      edit out = buffer[at..at + max_pair_size - 1]
      out.store_le64(0, first.word <<% 24 | 0x28_20_20)  // after two spaces and a parenthesis
      out.store_le64(to_middle, middle.word)
      out.store_le64(to_second, second.word)
      out.store_le64(to_ending, entry.ending.word)
      (at, line_size) = (at + size, line_size + size)
    }
  }

  Cursor { at, line_size }
}
