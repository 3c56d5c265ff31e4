// Why the packed words, copied along each row, spell out the plain list.
part of pair_list

spec fn bytes_of(word: u64) -> List<u8> {
  [
    u8.wrap(word),
    u8.wrap(word >> 8),
    u8.wrap(word >> 16),
    u8.wrap(word >> 24),
    u8.wrap(word >> 32),
    u8.wrap(word >> 40),
    u8.wrap(word >> 48),
    u8.wrap(word >> 56),
  ]
}

spec fn Snippet.text(self) -> List<u8> {
  opaque

  claim result.size == @size()

  bytes_of(@word)[..@size()]
}

proof fn prepending(snippet: Snippet, first: u8) {
  claim if snippet.size() < 7 {
    Snippet {
      word: ((snippet.word >> 61) + 1) << 61 | (snippet.word & 0xffff_ffff_ffff) << 8 | u64(first),
    }.text() == [first] + snippet.text()
  }

  if snippet.size() < 7 {
    word = ((snippet.word >> 61) + 1) << 61 | (snippet.word & 0xffff_ffff_ffff) << 8 | u64(first)
    prove word >> 61 == (snippet.word >> 61) + 1
  }
}

proof fn few_digits(number: Int) {
  claim if 0 <= number <= 99_999 { signed_decimal(number).size <= 5 }
  claim if -99_999 <= number <= 99_999 { 1 <= signed_decimal(number).size <= 6 }
}

proof fn wrapping_more(pairs: [List<u8>], more: [List<u8>], used: Int) {
  claim wrapped(pairs + more, used).line_size
    == wrapped(more, wrapped(pairs, used).line_size).line_size
  claim wrapped(pairs + more, used).text
    == wrapped(pairs, used).text + wrapped(more, wrapped(pairs, used).line_size).text
  decreases more.size

  if more.size > 0 { wrapping_more(pairs, more[..more.size - 1], used) }
}

spec fn has_put(before: [u8], start: Cursor, after: [u8], end: Cursor, pairs: [List<u8>]) -> Bool {
  page = wrapped(pairs, start.line_size)
  start.at <= before.size
    and end.at <= after.size
    and end.line_size == page.line_size
    and after[..end.at] == before[..start.at] + page.text
}

spec fn is_column(snippet: Snippet, area: Area, x: Int) -> Bool {
  if area.kind == :board and not 0 <= x < area.width {
    snippet == empty
  } else {
    snippet != empty and snippet.text() == signed_decimal(x)
  }
}

spec fn are_columns(columns: [Snippet], pairing: Pairing, reach: Int) -> Bool {
  columns.size >= pairing.area.width + pairing.tile.width + 2 * reach
    and columns.size <= 2 * (grid.max_side + reach)
    and every at, column in columns { is_column(column, pairing.area, at - reach) }
}

// An entry, with its ending spelled out.
spec data Parts { first: Int, second: Int, ending: List<u8> }

spec fn Entry.parts(self) -> Parts {
  Parts { first: @first, second: @second, ending: @ending.text() }
}

spec fn parts_at(pairing: Pairing, x: Int, y: Int, reach: Int) -> List<Parts> {
  step = tile_step(pairing, x, y % pairing.tile.height)
  if not is_forward(step) or (pairing.area.kind == :board and y + step.dy >= pairing.area.height) {
    return []
  }

  [
    Parts {
      first: reach + x,
      second: reach + x + step.dx,
      ending: "," + signed_decimal(y + step.dy) + ")",
    },
  ]
}

spec fn are_entries(entries: [Entry], pairing: Pairing, y: Int, reach: Int, end: Int) -> Bool {
  entries.map(entry => entry.parts())
      == range_list(0, end).flat_map(x => parts_at(pairing, x, y, reach))
    and every entry in entries { entry.first >= reach }
}

spec fn joined(first: Snippet, middle: Snippet, second: Snippet, ending: [u8]) -> List<u8> {
  "  (" + first.text() + middle.text() + second.text() + ending
}

spec fn spelled(parts: Parts, middle: Snippet, columns: [Snippet], shift: Int) -> List<List<u8>> {
  (first, second) =
    (columns.get(shift + parts.first) else empty, columns.get(shift + parts.second) else empty)
  if first == empty or second == empty { [] } else { [joined(first, middle, second, parts.ending)] }
}

spec fn copied(
  entries: [Entry],
  middle: Snippet,
  columns: [Snippet],
  period: Int,
  copies: Int,
) -> List<List<u8>> {
  if copies <= 0 { return [] }
  copied(entries, middle, columns, period, copies - 1)
    + entries.flat_map(entry => spelled(entry.parts(), middle, columns, (copies - 1) * period))
}

// A pair's first column is never negative, so it fits in a word after three other bytes.
spec fn are_short(entries: [Entry], columns: [Snippet]) -> Bool {
  every entry in entries {
    every at, column in columns { at < entry.first or column.size() <= 5 }
  }
}

spec fn is_row(pairing: Pairing, y: Int, reach: Int, middle: Snippet, columns: [Snippet]) -> Bool {
  0 <= y < pairing.area.height
    and is_whole(pairing, y)
    and 0 <= reach <= 32_768
    and (every step in pairing.steps { -reach <= step.dx <= reach })
    and are_columns(columns, pairing, reach)
    and middle.text() == "," + signed_decimal(y) + " "
}

proof fn listing_a_copy(
  pairing: Pairing,
  y: Int,
  reach: Int,
  middle: Snippet,
  columns: [Snippet],
  number: Int,
  end: Int,
) {
  require is_row(pairing, y, reach, middle, columns), 0 <= end <= pairing.tile.width
  require 0 <= number, number * pairing.tile.width < pairing.area.width
  claim range_list(0, number * pairing.tile.width + end).flat_map(x => pairs_at(pairing, x, y))
    == range_list(0, number * pairing.tile.width).flat_map(x => pairs_at(pairing, x, y))
      + range_list(0, end)
        .flat_map(x => parts_at(pairing, x, y, reach))
        .flat_map(parts => spelled(parts, middle, columns, number * pairing.tile.width))
  decreases end

  if end > 0 {
    (shift, last) = (number * pairing.tile.width, end - 1)
    listing_a_copy(pairing, y, reach, middle, columns, number, last)
    prove (shift + last).floor_mod(pairing.tile.width) == last
    listing_a_cell(pairing, y, reach, middle, columns, shift, last)
    prove range_list(0, shift + end) == range_list(0, shift + last) + [shift + last]
    prove range_list(0, end) == range_list(0, last) + [last]
  }
}

proof fn listing_a_cell(
  pairing: Pairing,
  y: Int,
  reach: Int,
  middle: Snippet,
  columns: [Snippet],
  shift: Int,
  x: Int,
) {
  require is_row(pairing, y, reach, middle, columns),
    0 <= shift < pairing.area.width,
    (shift + x).floor_mod(pairing.tile.width) == x
  claim pairs_at(pairing, shift + x, y)
    == parts_at(pairing, x, y, reach).flat_map(parts => spelled(parts, middle, columns, shift))

  step = tile_step(pairing, x, y % pairing.tile.height)
  prove starts_pair(pairing, shift + x, y) == starts_copy(pairing, shift + x, y)
  prove is_column(columns[shift + reach + x], pairing.area, shift + x)
  prove is_column(columns[shift + reach + x + step.dx], pairing.area, shift + x + step.dx)
}

proof fn listing_copies(
  pairing: Pairing,
  y: Int,
  reach: Int,
  entries: [Entry],
  middle: Snippet,
  columns: [Snippet],
  copies: Int,
) {
  require is_row(pairing, y, reach, middle, columns),
    are_entries(entries, pairing, y, reach, pairing.tile.width)
  require 0 <= copies, (copies - 1) * pairing.tile.width < pairing.area.width
  claim copied(entries, middle, columns, pairing.tile.width, copies)
    == range_list(0, copies * pairing.tile.width).flat_map(x => pairs_at(pairing, x, y))
  decreases copies

  if copies > 0 {
    shift = (copies - 1) * pairing.tile.width
    listing_copies(pairing, y, reach, entries, middle, columns, copies - 1)
    listing_a_copy(pairing, y, reach, middle, columns, copies - 1, pairing.tile.width)
    flat_map_same(
      entries,
      entry => spelled(entry.parts(), middle, columns, shift),
      entries.map(entry => entry.parts()),
      parts => spelled(parts, middle, columns, shift),
    )
  }
}

proof fn listing_a_row(
  pairing: Pairing,
  y: Int,
  reach: Int,
  entries: [Entry],
  middle: Snippet,
  columns: [Snippet],
  copies: Int,
) {
  require is_row(pairing, y, reach, middle, columns),
    are_entries(entries, pairing, y, reach, pairing.tile.width)
  require is_tiled(pairing), copies == pairing.area.width.ceil_div(pairing.tile.width)
  claim copied(entries, middle, columns, pairing.tile.width, copies) == row_of_pairs(pairing, y)
  claim are_short(entries, columns)

  listing_copies(pairing, y, reach, entries, middle, columns, copies)
  beyond = range_list(pairing.area.width, copies * pairing.tile.width)
  prove range_list(0, copies * pairing.tile.width) == range_list(0, pairing.area.width) + beyond
  prove every x in beyond { pairs_at(pairing, x, y).is_empty() }
  prove beyond.flat_map(x => pairs_at(pairing, x, y)).is_empty()
  prove every at, column in columns { at < reach or column.size() <= 5 } by {
    few_digits(at - reach)
  }
}
