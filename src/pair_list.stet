// Lists a pairing's pairs. A large board has millions, so each is put together from four words.
import ./defense { Pairing, unpaired }

const line_width = 80

// The list is handed over in pieces of this size.
const piece_size = 1 << 15

// A pair takes at most this much room, with a newline and the unused bytes of its last word.
const max_pair_size = 40

// Counts each pair at both of its cells, by the number of copies of those that the area holds.
pub fn count(pairing: Pairing) -> Int {
  (area, tile) = (pairing.area, pairing.tile)
  var ends = 0
  for y in 0..tile.height {
    for x, step in pairing.steps.chunk(y, tile.width) {
      if step == unpaired { continue }
      (dx, dy) = if area.kind == :board { (Int(step.dx), Int(step.dy)) } else { (0, 0) }
      ends += count_copies(x, dx, tile.width, area.width)
        * count_copies(y, dy, tile.height, area.height)
    }
  }

  ends / 2
}

// Counts the copies of `at` that lie within 0..size, and still do when they're moved by `offset`.
fn count_copies(at: Int, offset: Int, period: Int, size: Int) -> Int {
  (start, end) = (max(0, -offset), min(size, size - offset))
  max(0, (end - at).ceil_div(period) - (start - at).ceil_div(period))
}

// Up to seven bytes of text, with their number in the top byte.
data Snippet { word: u64 }

inline fn Snippet.size(self) -> Int { Int(@word >> 56) }

inline fn Snippet.after(self, first: u8) -> Snippet {
  Snippet { word: ((@word >> 56) + 1) << 56 | (@word & 0xffff_ffff_ffff) << 8 | u64(first) }
}

const empty = Snippet { word: 0 }

// Puts a column or a row, which has at most five digits, in front of the text.
fn Snippet.after_number(self, number: Int) -> Snippet {
  var snippet = self, rest = number.abs()
  loop {
    snippet = snippet.after('0' + u8(rest % 10))
    rest /= 10
    if rest == 0 {
      return if number < 0 { snippet.after('-') } else { snippet }
    }
  }
}

// A pair that starts in one row of the tile, and the text that ends it in the current row.
data Entry { x: Int, dx: Int, ending: Snippet }

// Lists each pair once, under whichever of its cells comes first in reading order.
pub fn write_all(pairing: Pairing, write: fn([u8])) {
  (area, tile) = (pairing.area, pairing.tile)
  var reach = 0
  if area.kind == :patch {
    for step in pairing.steps { reach = max(reach, Int(step.dx).abs()) }
  }

  columns = List.filled_by(area.width + 2 * reach, at => empty.after_number(at - reach))
  room = min(piece_size, area.cell_count() * max_pair_size / 2) + max_pair_size
  var buffer = List.filled(room, u8(0)), at = 0, line_size = 0, entries = List<Entry>()
  for y in 0..area.height {
    find_entries(pairing, y, edit entries)
    middle = empty.after(' ').after_number(y).after(',')
    for left in 0..area.width by tile.width {
      for entry in entries {
        x = left + entry.x
        if x >= area.width { break }
        second = columns.get(reach + x + entry.dx) else continue  // It's over a board's edge.
        first = columns[reach + x]
        size = 3 + first.size() + middle.size() + second.size() + entry.ending.size()
        is_full = line_size + size > line_width
        line_size = if is_full { size } else { line_size + size }

        edit out = buffer[at..at + max_pair_size]
        out[0] = '\n'
        put_pair(edit out, Int(is_full), first, middle, second, entry.ending)
        at += Int(is_full) + size
        if at >= piece_size {
          write(buffer[..piece_size])
          at -= piece_size
          buffer.copy_items(piece_size, 0, at)
        }
      }
    }
  }

  buffer[at] = '\n'
  write(buffer[..at + 1])
}

fn find_entries(pairing: Pairing, y: Int, edit entries: List<Entry>) {
  (area, tile) = (pairing.area, pairing.tile)
  entries.clear()
  for x, step in pairing.steps.chunk(y % tile.height, tile.width) {
    is_first = step.dy > 0 or (step.dy == 0 and step.dx > 0)
    if not is_first or (area.kind == :board and y + step.dy >= area.height) { continue }
    entries.push(Entry {
      x,
      dx: step.dx,
      ending: empty.after(')').after_number(y + step.dy).after(','),
    })
  }
}

// Each word overwrites the unused bytes of the one before.
inline fn put_pair(
  edit out: [u8],
  start: Int,
  first: Snippet,
  middle: Snippet,
  second: Snippet,
  ending: Snippet,
) {
  out.store_le64(start, first.word <<% 24 | 0x28_20_20)  // two spaces and a parenthesis
  var at = start + 3 + first.size()
  for snippet in [middle, second, ending] {
    out.store_le64(at, snippet.word)
    at += snippet.size()
  }
}
