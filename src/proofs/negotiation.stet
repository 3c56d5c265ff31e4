// Why a pairing can afford the cheapest cover of every line.
part of negotiation

// Says whether the cell is in one of the line's pairs.
spec fn is_bought(pairing: Pairing, line: Line, cell: Int) -> Bool {
  partner_of(pairing, cell) != cell and line.has(cell) and line.has(partner_of(pairing, cell))
}

spec fn bill(pairing: Pairing, buyers: [Line], prices: [Int]) -> Int {
  range_list(0, prices.size)
    .sum(cell => if buyers.any(line => is_bought(pairing, line, cell)) { prices[cell] } else { 0 })
}

// Any pairing pays at least this much for the pairs on the first `count` lines.
spec fn costs_at_least(
  all_lines: [Line],
  count: Int,
  area: Area,
  prices: [Int],
  spent: Int,
) -> Bool {
  0 <= count <= all_lines.size and every shapes: List<Shape>, pairing: Pairing {
    if compete(all_lines, shapes, area) and defends(pairing, shapes, area) {
      spent <= bill(pairing, all_lines[..count], prices)
    }
  }
}

spec fn mate_on(pairing: Pairing, line: Line, position: Int) -> Int {
  require line.stride > 0, 0 <= position < line.length
  claim 0 <= result < line.length
  claim every i in 0..line.length {
    if partner_of(pairing, line.place(position)) == line.place(i) { result == i }
  }

  claim result == position or partner_of(pairing, line.place(position)) == line.place(result)

  range_list(0, line.length)
      .first_where(i => partner_of(pairing, line.place(position)) == line.place(i))
    else position
}

spec fn mates_on(pairing: Pairing, line: Line) -> [Int] {
  require line.stride > 0

  range_list(0, line.length).map(i => mate_on(pairing, line, i))
}

spec fn costs_on(line: Line, prices: [Int]) -> [Int] {
  range_list(0, line.length).map(i => prices.get(line.place(i)) else 0)
}

proof fn pairing_covers(pairing: Pairing, shapes: [Shape], line: Line) {
  require defends(pairing, shapes, pairing.area), line.needs_pairs(shapes, pairing.area)
  claim lines.covers(mates_on(pairing, line), line)

  mates = mates_on(pairing, line)
  prove every i, mate in mates { mates[mate] == i } by {
    denial.partners_are_mutual(pairing, shapes, line.place(i))
  }

  prove every start in 0..=line.length - line.run {
    lines.has_pair(mates, start, start + line.run)
  } by {
    prove line.has_partners(pairing, start)
  }
}

proof fn line_is_billed(pairing: Pairing, line: Line, prices: [Int]) {
  require line.stride > 0,
    line.place(line.length - 1) < prices.size,
    every price in prices { price >= 0 }
  claim lines.paid(mates_on(pairing, line), costs_on(line, prices), line.length)
    <= bill(pairing, [line], prices)

  owed = range_list(0, prices.size)
    .map(cell => if is_bought(pairing, line, cell) { prices[cell] } else { 0 })
  cells = range_list(0, line.length).map(i => line.place(i))
  counting.distinct_cost(cells, owed)
  prove every i in 0..line.length {
    if mate_on(pairing, line, i) != i { is_bought(pairing, line, line.place(i)) }
  }

  prove lines.paid(mates_on(pairing, line), costs_on(line, prices), line.length)
    <= range_list(0, line.length).sum(i => owed[line.place(i)])
}

proof fn bills_add_up(pairing: Pairing, earlier: [Line], line: Line, prices: [Int]) {
  require every other in earlier { not other.overlaps(line) }
  claim bill(pairing, earlier + [line], prices)
    == bill(pairing, earlier, prices) + bill(pairing, [line], prices)

  prove every other in earlier, cell in 0..prices.size {
    not (is_bought(pairing, other, cell) and is_bought(pairing, line, cell))
  }
}

proof fn one_more_line(
  all_lines: [Line],
  at: Int,
  area: Area,
  prices: [Int],
  spent: Int,
  cheapest: lines.Cover?,
) {
  require 0 <= at < all_lines.size,
    prices.size == area.width * area.height,
    every price in prices { price >= 0 }
  require costs_at_least(all_lines, at, area, prices, spent)
  require lines.is_least(cheapest, all_lines[at], costs_on(all_lines[at], prices))
  claim if cheapest is some(cover) {
    costs_at_least(all_lines, at + 1, area, prices, spent + cover.cost)
  } else {
    rule_out(all_lines, area)
  }

  line = all_lines[at]
  prove every shapes: List<Shape>, pairing: Pairing {
    if compete(all_lines, shapes, area) and defends(pairing, shapes, area) {
      cheapest is some(cover) and spent + cover.cost <= bill(pairing, all_lines[..at + 1], prices)
    }
  } by {
    pairing_covers(pairing, shapes, line)
    line_is_billed(pairing, line, prices)
    bills_add_up(pairing, all_lines[..at], line, prices)
  }
}

proof fn buying_no_stone(
  pairing: Pairing,
  shapes: [Shape],
  buyers: [Line],
  prices: [Int],
  free_prices: [Int],
) {
  require defends(pairing, shapes, pairing.area), free_prices.size == prices.size
  require every cell, price in free_prices {
    price >= 0 and (price == prices[cell] or denial.is_occupied(pairing.area, cell))
  }

  claim bill(pairing, buyers, prices) <= free_prices.sum()

  prove every cell in 0..prices.size {
    free_prices[cell] == prices[cell] or partner_of(pairing, cell) == cell
  }
}
