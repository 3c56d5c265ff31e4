// Why counting the copies of the tile's pairs counts the area's.
part of pair_list

spec fn tile_step(pairing: Pairing, x: Int, y: Int) -> Step {
  pairing.steps.get(y * pairing.tile.width + x) else defense.unpaired
}

// Says whether a pair would start at the cell, if the area had no stones.
spec fn starts_copy(pairing: Pairing, x: Int, y: Int) -> Bool {
  step = tile_step(pairing, x.floor_mod(pairing.tile.width), y.floor_mod(pairing.tile.height))
  is_inside(pairing.area, x, y)
    and is_forward(step)
    and is_inside(pairing.area, x + step.dx, y + step.dy)
}

// The row loses no pair to a stone.
spec fn is_whole(pairing: Pairing, y: Int) -> Bool {
  opaque

  every x: Int { starts_pair(pairing, x, y) == starts_copy(pairing, x, y) }
}

spec fn is_copy(at: Int, offset: Int, period: Int, size: Int, other: Int) -> Bool {
  period > 0 and other % period == at and 0 <= other + offset < size
}

spec fn copies_of(at: Int, offset: Int, period: Int, size: Int) -> Int {
  range_list(0, size).count(other => is_copy(at, offset, period, size, other))
}

proof fn counting_copies(at: Int, period: Int, start: Int, end: Int, size: Int) {
  require 0 <= at < period, start >= 0, size >= 0
  claim range_list(0, size).count(other => other % period == at and start <= other < end)
    == max(0, (min(size, end) - at).ceil_div(period) - (start - at).ceil_div(period))
  decreases size

  if size > 0 {
    counting_copies(at, period, start, end, size - 1)
    prove (size - at).ceil_div(period)
      == (size - 1 - at).ceil_div(period) + if (size - 1) % period == at { 1 } else { 0 }
  }
}

// How far a pair reaches toward the edges. A patch has none.
spec fn overhang(pairing: Pairing, x: Int, y: Int) -> (Int, Int) {
  step = tile_step(pairing, x, y)
  if pairing.area.kind == :board { (step.dx, step.dy) } else { (0, 0) }
}

// Counts the copies of the tile's pair at x,y in one of the area's rows, if that has any.
spec fn copies_across(pairing: Pairing, x: Int, y: Int) -> Int {
  if not is_forward(tile_step(pairing, x, y)) { return 0 }
  copies_of(x, overhang(pairing, x, y).0, pairing.tile.width, pairing.area.width)
}

spec fn copies_at(pairing: Pairing, x: Int, y: Int, row: Int) -> Int {
  if is_copy(y, overhang(pairing, x, y).1, pairing.tile.height, pairing.area.height, row) {
    copies_across(pairing, x, y)
  } else {
    0
  }
}

spec fn copies_in_row(pairing: Pairing, y: Int, end: Int) -> Int {
  range_list(0, end).sum(
    x => copies_across(pairing, x, y)
      * copies_of(y, overhang(pairing, x, y).1, pairing.tile.height, pairing.area.height)
  )
}

spec fn sum_at(terms: [Int], period: Int, at: Int) -> Int {
  require period > 0

  range_list(0, terms.size).sum(other => if other % period == at { terms[other] } else { 0 })
}

proof fn summing_by_remainder(terms: [Int], period: Int) {
  require period > 0
  claim range_list(0, period).sum(at => sum_at(terms, period, at)) == terms.sum()
  decreases terms.size

  if terms.last() is some(last) {
    rest = terms[..terms.size - 1]
    summing_by_remainder(rest, period)

    sum_differs_at(
      range_list(0, period),
      rest.size % period,
      at => sum_at(terms, period, at),
      at => sum_at(rest, period, at),
    )
  }
}

spec fn pairs_in_row(pairing: Pairing, row: Int) -> Int {
  range_list(0, pairing.area.width).count(x => starts_copy(pairing, x, row))
}

proof fn counting_a_row(pairing: Pairing, row: Int) {
  require 0 <= row < pairing.area.height
  claim pairs_in_row(pairing, row) == range_list(0, pairing.tile.width)
    .sum(x => copies_at(pairing, x, row % pairing.tile.height, row))

  (area, tile, y) = (pairing.area, pairing.tile, row % pairing.tile.height)
  prove every x in 0..tile.width {
    copies_at(pairing, x, y, row)
      == range_list(0, area.width).sum(column => if column % tile.width == x {
        Int(starts_copy(pairing, column, row))
      } else {
        0
      })
  } by {
    (dx, dy) = overhang(pairing, x, y)
    is_here = is_forward(tile_step(pairing, x, y)) and is_copy(y, dy, tile.height, area.height, row)
    prove every column in 0..area.width {
      (column % tile.width == x and starts_copy(pairing, column, row))
        == (is_here and is_copy(x, dx, tile.width, area.width, column))
    }
  }

  terms = range_list(0, area.width).map(column => Int(starts_copy(pairing, column, row)))
  prove every x in 0..tile.width {
    copies_at(pairing, x, y, row) == sum_at(terms, tile.width, x)
  }

  summing_by_remainder(terms, tile.width)
}

proof fn counting_by_tile(pairing: Pairing) {
  claim range_list(0, pairing.tile.height).sum(y => copies_in_row(pairing, y, pairing.tile.width))
    == range_list(0, pairing.area.height).sum(row => pairs_in_row(pairing, row))

  (area, tile) = (pairing.area, pairing.tile)
  prove every y in 0..tile.height {
    copies_in_row(pairing, y, tile.width)
      == range_list(0, area.height)
        .sum(row => if row % tile.height == y { pairs_in_row(pairing, row) } else { 0 })
  } by {
    counting_a_tile_row(pairing, y)
  }

  terms = range_list(0, area.height).map(row => pairs_in_row(pairing, row))
  prove every y in 0..tile.height {
    copies_in_row(pairing, y, tile.width) == sum_at(terms, tile.height, y)
  }

  summing_by_remainder(terms, tile.height)
}

proof fn counting_a_tile_row(pairing: Pairing, y: Int) {
  claim copies_in_row(pairing, y, pairing.tile.width)
    == range_list(0, pairing.area.height)
      .sum(row => if row % pairing.tile.height == y { pairs_in_row(pairing, row) } else { 0 })

  (area, tile) = (pairing.area, pairing.tile)
  (columns, rows) = (range_list(0, tile.width), range_list(0, area.height))
  prove every row in rows {
    columns.sum(x => copies_at(pairing, x, y, row))
      == if row % tile.height == y { pairs_in_row(pairing, row) } else { 0 }
  } by {
    counting_a_row(pairing, row)
  }

  prove every x in columns {
    rows.sum(row => copies_at(pairing, x, y, row))
      == copies_across(pairing, x, y)
        * copies_of(y, overhang(pairing, x, y).1, tile.height, area.height)
  } by {
    sum_scaled(
      rows,
      copies_across(pairing, x, y),
      row => Int(is_copy(y, overhang(pairing, x, y).1, tile.height, area.height, row)),
      row => copies_at(pairing, x, y, row),
    )
  }

  sum_by_rows_or_columns(
    columns,
    rows,
    (x, row) => copies_at(pairing, x, y, row),
    x => copies_across(pairing, x, y)
      * copies_of(y, overhang(pairing, x, y).1, tile.height, area.height),
    row => if row % tile.height == y { pairs_in_row(pairing, row) } else { 0 },
  )
}
