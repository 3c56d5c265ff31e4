// Lists a pairing's pairs. A large board has millions, so each is put together from four words.
import ./defense { Pairing, Step, is_inside, is_tiled, step_at }
import ./denial { is_forward }
import ./grid { Area, Cell, Side }

part proofs/pair_count, proofs/pair_list

const line_width = 80

// The buffer is written at the end of a row, once it holds this much.
const piece_size = 1 << 14

// A pair takes at most this much room, with a newline and the unused bytes of its last word.
const max_pair_size = 33

// Says whether the cell has a partner that comes after it in reading order.
spec fn starts_pair(pairing: Pairing, x: Int, y: Int) -> Bool {
  step = step_at(pairing, x, y)
  is_forward(step) and is_inside(pairing.area, x + step.dx, y + step.dy)
}

// Lists the text of the pair that starts at the cell, if there is one.
spec fn pairs_at(pairing: Pairing, x: Int, y: Int) -> List<List<u8>> {
  if not starts_pair(pairing, x, y) { return [] }
  step = step_at(pairing, x, y)
  [
    "  ("
      + signed_decimal(x)
      + ","
      + signed_decimal(y)
      + " "
      + signed_decimal(x + step.dx)
      + ","
      + signed_decimal(y + step.dy)
      + ")",
  ]
}

spec fn row_of_pairs(pairing: Pairing, y: Int) -> List<List<u8>> {
  range_list(0, pairing.area.width).flat_map(x => pairs_at(pairing, x, y))
}

spec fn all_pairs(pairing: Pairing, end: Int) -> List<List<u8>> {
  range_list(0, end).flat_map(y => row_of_pairs(pairing, y))
}

// Some text, and the size of its last line.
spec data Page { text: List<u8>, line_size: Int }

// Joins the pairs into lines, of which the first is already `used` bytes long.
spec fn wrapped(pairs: [List<u8>], used: Int) -> Page {
  last = pairs.last() else return Page { text: [], line_size: used }
  page = wrapped(pairs[..pairs.size - 1], used)
  if page.line_size + last.size > line_width {
    Page { text: page.text + "\n" + last, line_size: last.size }
  } else {
    Page { text: page.text + last, line_size: page.line_size + last.size }
  }
}

inline fn is_first(step: Step) -> Bool { step.dy > 0 or (step.dy == 0 and step.dx > 0) }

pub fn count(pairing: Pairing) -> Int {
  claim result == range_list(0, pairing.area.height).sum(y => {
    range_list(0, pairing.area.width).count(x => starts_pair(pairing, x, y))
  })

  var pairs = count_tiled(pairing)
  spec tiled = pairs
  for y in 0..pairing.area.height {
    invariant pairs + range_list(0, y).sum(row => pairs_in_row(pairing, row))
      == tiled + range_list(0, y)
        .sum(row => range_list(0, pairing.area.width).count(x => starts_pair(pairing, x, row)))

    spec before = pairs
    if may_lose_pairs(pairing, y) { pairs -= count_lost(pairing, y) }
    prove pairs + pairs_in_row(pairing, y)
      == before + range_list(0, pairing.area.width).count(x => starts_pair(pairing, x, y))
  }

  pairs
}

// Says whether a stone is near enough to take one of the tile's pairs out of this row.
inline fn may_lose_pairs(pairing: Pairing, y: Size) -> Bool {
  claim result or is_whole(pairing, y)

  (area, tile) = (pairing.area, pairing.tile)
  if area.stones.is_empty() or tile.kind == :board or area.kind == :patch { return false }
  var depth = 0
  for step in pairing.steps.chunk(y % tile.height, tile.width) { depth = max(depth, step.dy) }
  prove every x in 0..tile.width { tile_step(pairing, x, y % tile.height).dy <= depth } by {
    prove tile_step(pairing, x, y % tile.height)
      == pairing.steps.chunk(y % tile.height, tile.width)[x]
  }

  prove every x: Int, row: Int {
    if defense.is_taken(area, x, row) { area.stones.all.any(stone => stone.cell.y == row) }
  }

  area.stones.all.any(stone => y <= stone.cell.y <= y + depth)
}

// Counts the copies of the tile's pairs that would start in this row, but for a stone.
fn count_lost(pairing: Pairing, y: Size) -> Int {
  claim result + range_list(0, pairing.area.width).count(x => starts_pair(pairing, x, y))
    == pairs_in_row(pairing, y)

  var lost = 0
  for x in 0..pairing.area.width {
    invariant lost + range_list(0, x).count(column => starts_pair(pairing, column, y))
      == range_list(0, x).count(column => starts_copy(pairing, column, y))

    step = pairing.steps[pairing.tile.index_of(Cell { x, y })]
    is_copied = is_first(step) and pairing.area.has(Cell { x: x + step.dx, y: y + step.dy })
    lost += Int(is_copied and pairing.step(Cell { x, y }) != step)
  }

  lost
}

// Counts each of the tile's pairs by the number of copies of it that the area has room for.
fn count_tiled(pairing: Pairing) -> Int {
  claim result == range_list(0, pairing.area.height).sum(row => pairs_in_row(pairing, row))

  (area, tile) = (pairing.area, pairing.tile)
  var pairs = 0
  for y in 0..tile.height {
    invariant pairs == range_list(0, y).sum(row => copies_in_row(pairing, row, tile.width))

    for x, step in pairing.steps.chunk(y, tile.width) {
      invariant pairs
        == range_list(0, y).sum(row => copies_in_row(pairing, row, tile.width))
          + copies_in_row(pairing, y, x)

      if not is_first(step) { continue }
      (dx, dy) = if area.kind == :board { (Int(step.dx), Int(step.dy)) } else { (0, 0) }
      pairs += count_copies(x, dx, tile.width, area.width)
        * count_copies(y, dy, tile.height, area.height)
    }
  }

  proof counting_by_tile(pairing)
  pairs
}

// Counts the copies of `at` that lie within 0..size, and still do when they're moved by `offset`.
fn count_copies(at: Int, offset: Int, period: Int, size: Int) -> Int {
  claim if 0 <= at < period and size >= 0 { result == copies_of(at, offset, period, size) }

  (start, end) = (max(0, -offset), min(size, size - offset))
  prove if 0 <= at < period and size >= 0 {
    copies_of(at, offset, period, size)
      == max(0, (end - at).ceil_div(period) - (start - at).ceil_div(period))
  } by {
    counting_copies(at, period, start, end, size)
  }

  max(0, (end - at).ceil_div(period) - (start - at).ceil_div(period))
}

// Up to seven bytes of text, with their number in the top three bits.
data Snippet { word: u64 }

inline fn Snippet.size(self) -> Int { Int(@word >> 61) }

inline fn Snippet.after(self, first: u8) -> Snippet {
  claim if @size() < 7 { result.text() == [first] + @text() }

  proof prepending(self, first)
  Snippet { word: ((@word >> 61) + 1) << 61 | (@word & 0xffff_ffff_ffff) << 8 | u64(first) }
}

const empty = Snippet { word: 0 }

// Puts a column or a row, which has at most five digits and a sign, in front of the text.
fn Snippet.after_number(self, number: Int) -> Snippet {
  claim if @size() + signed_decimal(number).size <= 7 {
    result.text() == signed_decimal(number) + @text()
  }

  var snippet = self, rest = number.abs()
  loop {
    invariant if @size() + signed_decimal(number).size <= 7 {
      decimal(rest) + snippet.text() == decimal(number.abs()) + @text()
    }

    snippet = snippet.after('0' + u8(rest % 10))
    rest /= 10
    if rest == 0 {
      return if number < 0 { snippet.after('-') } else { snippet }
    }
  }
}

// A pair in the row's first copy of the tile: its two places in the table of columns, and its end.
data Entry { first: u32, second: u32, ending: Snippet }

// How much of the buffer is filled, and how much of that is the last line.
data Cursor { at: Size, line_size: Size = 0 }

// Lists each pair once, under whichever of its cells comes first in reading order. The list is
// added to the buffer, which is written and emptied whenever it has grown large. Returns what was
// written, for the claim's sake.
pub fn add_all(pairing: Pairing, edit buffer: List<u8>, write: fn([u8])) -> ProofOnly<List<u8>> {
  proved require is_tiled(pairing)
  claim result + buffer
    == old buffer + wrapped(all_pairs(pairing, pairing.area.height), 0).text + "\n"

  (area, tile) = (pairing.area, pairing.tile)
  var reach = 0
  for step in pairing.steps { reach = max(reach, Int(step.dx).abs()) }
  prove reach <= 32_768 and every step in pairing.steps { -reach <= step.dx <= reach }

  widest = if area.stones.is_empty() { tile.width } else { max(tile.width, area.width) }
  columns = List.filled_by(area.width + widest + 2 * reach, at => column_for(area, at - reach))
  prove are_columns(columns, pairing, reach)
  var cursor = Cursor { at: buffer.size }, entries = List<Entry>()
  var written: ProofOnly<List<u8>> = proof_only([])
  for y in 0..area.height {
    invariant cursor.at <= buffer.size,
      cursor.line_size == wrapped(all_pairs(pairing, y), 0).line_size
    invariant written + buffer[..cursor.at] == old buffer + wrapped(all_pairs(pairing, y), 0).text

    proof wrapping_more(all_pairs(pairing, y), row_of_pairs(pairing, y), 0)
    cursor = if may_lose_pairs(pairing, y) {
      add_row(written_out(pairing, y), y, reach, columns, edit entries, edit buffer, cursor)
    } else {
      add_row(pairing, y, reach, columns, edit entries, edit buffer, cursor)
    }

    if cursor.at >= piece_size {
      write(buffer[..cursor.at])
      written = proof_only(written + buffer[..cursor.at])
      cursor.at = 0
    }
  }

  buffer[cursor.at] = '\n'
  buffer.truncate(cursor.at + 1)
  written
}

// Returns a pairing that has the same pairs in this row, and no stones. The row is its tile.
fn written_out(pairing: Pairing, y: Size) -> Pairing {
  proved require pairing.area.kind == :board
  claim row_of_pairs(result, y) == row_of_pairs(pairing, y), is_whole(result, y)

  (width, height) = (pairing.area.width, pairing.area.height)
  Pairing {
    area: Area { kind: :board, width, height },
    tile: Area { kind: :patch, width, height: 1 },
    steps: List.filled_by(width, x => pairing.step(Cell { x, y })),
  }
}

// Lists the copies of the tile's pairs that start in one row. `entries` is only scratch space.
fn add_row(
  pairing: Pairing,
  y: Size,
  reach: Int,
  columns: [Snippet],
  edit entries: List<Entry>,
  edit buffer: List<u8>,
  cursor: Cursor,
) -> Cursor {
  proved require is_tiled(pairing),
    is_whole(pairing, y),
    y < pairing.area.height,
    cursor.at <= buffer.size
  proved require 0 <= reach <= 32_768, are_columns(columns, pairing, reach)
  proved require every step in pairing.steps { -reach <= step.dx <= reach }
  claim has_put(old buffer, cursor, buffer, result, row_of_pairs(pairing, y))

  copies = pairing.area.width.ceil_div(pairing.tile.width)
  find_entries(pairing, y, reach, edit entries)
  buffer.grow_to(cursor.at + copies * entries.size * max_pair_size + 1, 0)
  middle = empty.after(' ').after_number(y).after(',')
  proof few_digits(y)
  proof listing_a_row(pairing, y, reach, entries, middle, columns, copies)
  put_row(edit buffer, cursor, entries, middle, columns, pairing.tile.width, copies)
}

// A column beyond a board's edges is empty.
inline fn column_for(area: Area, x: Int) -> Snippet {
  claim if -99_999 <= x <= 99_999 { is_column(result, area, x) }

  if area.kind == :board and not 0 <= x < area.width { empty } else { empty.after_number(x) }
}

fn find_entries(pairing: Pairing, y: Int, reach: Int, edit entries: List<Entry>) {
  proved require 0 <= y < pairing.area.height
  claim are_entries(entries, pairing, y, reach, pairing.tile.width)

  (area, tile) = (pairing.area, pairing.tile)
  entries.clear()
  for x, step in pairing.steps.chunk(y % tile.height, tile.width) {
    invariant are_entries(entries, pairing, y, reach, x)

    proof few_digits(y + step.dy)
    if not is_first(step) or (area.kind == :board and y + step.dy >= area.height) { continue }
    ending = empty.after(')').after_number(y + step.dy).after(',')
    entries.push(Entry { first: u32(reach + x), second: u32(reach + x + step.dx), ending })
  }
}

// Each word overwrites the unused bytes of the one before.
fn put_row(
  edit buffer: [u8],
  start: Cursor,
  entries: [Entry],
  middle: Snippet,
  columns: [Snippet],
  period: Side,
  copies: Side,
) -> Cursor {
  proved require start.at <= buffer.size, are_short(entries, columns)
  claim has_put(old buffer, start, buffer, result, copied(entries, middle, columns, period, copies))

  var cursor = start
  for number in 0..copies {
    shifted = columns[number * period..]
    spec var done = copied(entries, middle, columns, period, number)
    for i, entry in entries {
      invariant has_put(old buffer, start, buffer, cursor, done)
      invariant done
        == copied(entries, middle, columns, period, number)
          + entries[..i].flat_map(one => spelled(one.parts(), middle, columns, number * period))

      (first, second) = (shifted[entry.first], shifted[entry.second])
      if first == empty or second == empty { continue }
      cursor = put_pair(edit buffer, cursor, first, middle, second, entry.ending)
      spec done = done + [joined(first, middle, second, entry.ending.text())]
    }
  }

  cursor
}

inline fn put_pair(
  edit buffer: [u8],
  start: Cursor,
  first: Snippet,
  middle: Snippet,
  second: Snippet,
  ending: Snippet,
) -> Cursor {
  proved require first.size() <= 5
  claim has_put(old buffer, start, buffer, result, [joined(first, middle, second, ending.text())])

  to_middle = 3 + first.size()
  to_second = to_middle + middle.size()
  to_ending = to_second + second.size()
  size = to_ending + ending.size()
  var at = start.at, line_size = start.line_size
  if line_size + size > line_width {
    buffer[at] = '\n'
    (at, line_size) = (at + 1, 0)
  }

  edit out = buffer[at..at + max_pair_size - 1]
  opening = first.word <<% 24 | 0x28_20_20  // after two spaces and a parenthesis
  store(edit out, 0, opening)
  store(edit out, to_middle, middle.word)
  store(edit out, to_second, second.word)
  store(edit out, to_ending, ending.word)
  prove out[..size] == joined(first, middle, second, ending.text())
  Cursor { at: at + size, line_size: line_size + size }
}

inline fn store(edit out: [u8], at: Int, word: u64) {
  claim 0 <= at <= out.size - 8, out[..at] == (old out)[..at], out[at..at + 8] == bytes_of(word)

  out.store_le64(at, word)
}
