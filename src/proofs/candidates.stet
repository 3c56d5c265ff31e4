// Why the table of candidates leaves out no pair that a pairing could use.
part of candidates

spec fn listed(numbers: Map<Candidate, Size>) -> [Candidate] {
  numbers.entry_list().map(entry => entry.key)
}

spec fn are_numbered(numbers: Map<Candidate, Size>, area: Area) -> Bool {
  every i, entry in numbers.entry_list() { entry.value == i and is_pair(entry.key, area) }
}

spec fn are_recorded(inside: Masks, numbers: Map<Candidate, Size>, winning: Placements) -> Bool {
  are_numbered(numbers, winning.area) and every mask in inside.rows() {
    is_needed(mask, listed(numbers), winning.shapes, winning.area)
  }
}

spec fn has_pair(contained: [Size], pairs: [Candidate], area: Area, a: Cell, b: Cell) -> Bool {
  defense.is_taken(area, a.x, a.y)
    or defense.is_taken(area, b.x, b.y)
    or index_at(area, a.x, a.y) == index_at(area, b.x, b.y)
    or any number in contained {
      pairs.get(number) is some(pair)
        and pair.first == index_at(area, a.x, a.y)
        and pair.step.dx == b.x - a.x
        and pair.step.dy == b.y - a.y
    }
}

// The list has each pair of the cells that comes before the pair of cells `first` and `second`.
spec fn has_pairs(
  contained: [Size],
  pairs: [Candidate],
  area: Area,
  cells: [Cell],
  first: Int,
  second: Int,
) -> Bool {
  every j in 0..cells.size, i in 0..j {
    if (i, j) < (first, second) { has_pair(contained, pairs, area, cells[i], cells[j]) }
  }
}

proof fn still_needed(
  mask: [Word],
  before: [Candidate],
  after: [Candidate],
  shapes: [Shape],
  area: Area,
) {
  require is_needed(mask, before, shapes, area), before.is_prefix_of(after)
  claim is_needed(mask, after, shapes, area)
}

proof fn placing(
  mask: [Word],
  contained: [Size],
  pairs: [Candidate],
  cells: [Cell],
  shapes: [Shape],
  area: Area,
) {
  require is_placement(cells, shapes, area), has_pairs(contained, pairs, area, cells, cells.size, 0)
  require every number in contained { is_in(mask, number) }
  claim is_needed(mask, pairs, shapes, area)

  prove every shape: Shape, x: Int, y: Int, pairing: Pairing {
    if shapes.has(shape)
        and defense.wins(area, shape, x, y)
        and is_placed(cells, shape, x, y)
        and defends(pairing, shapes, area) {
      any number: Int { is_used(pairs, number, pairing) and is_in(mask, number) }
    }
  } by {
    (a, b) = denial.pair_in(pairing, shapes, shape, x, y)
    (i, j) = (shape.cells.find(a) else never, shape.cells.find(b) else never)
    prove i < j and has_pair(contained, pairs, area, cells[i], cells[j])
    denial.step_of_cell(pairing, x + a.x, y + a.y)
    prove index_at(area, cells[i].x, cells[i].y) != index_at(area, cells[j].x, cells[j].y)
  }
}

// Two different pairs that a pairing uses have four different cells.
pub proof fn used_pairs_are_apart(table: Candidates, pairing: Pairing, a: Int, b: Int) {
  require defends(pairing, table.shapes, table.area),
    is_used(table.pairs, a, pairing),
    is_used(table.pairs, b, pairing)
  claim table.pairs[a].first != table.pairs[b].second, table.pairs[b].first != table.pairs[a].second
  claim if a != b {
    table.pairs[a].first != table.pairs[b].first and table.pairs[a].second != table.pairs[b].second
  }

  denial.step_back(pairing, table.shapes, table.pairs[a].first)
  denial.step_back(pairing, table.shapes, table.pairs[b].first)
  denial.partners_are_mutual(pairing, table.shapes, table.pairs[a].first)
  denial.partners_are_mutual(pairing, table.shapes, table.pairs[b].first)
}

// Says whether the pairing has this pair in one of these placements.
pub spec fn Candidates.is_serving(self, pairing: Pairing, placements: [Int], number: Int) -> Bool {
  is_used(@pairs, number, pairing) and any placement in placements { @holds(placement, number) }
}

pub spec fn Candidates.holds(self, placement: Int, number: Int) -> Bool {
  is_in(@inside.rows().get(placement) else [], number)
}

pub spec fn Candidates.cost(self, prices: [Int], number: Int) -> Int {
  pair = @pairs.get(number) else return 0
  (prices.get(pair.first) else 0) + (prices.get(pair.second) else 0)
}

// If no pair earns more than its cells cost, a pairing can afford the placements' rewards, and none
// of its pairs wastes more than is left over.
pub proof fn affording(
  table: Candidates,
  pairing: Pairing,
  placements: [Int],
  reward: fn(Int) -> Int,
  income: fn(Int) -> Int,
  prices: [Int],
) {
  require defends(pairing, table.shapes, table.area)
  require prices.size == table.area.width * table.area.height, every price in prices { price >= 0 }
  require every placement in placements {
    0 <= placement < table.inside.rows().size and reward(placement) >= 0
  }

  require every number in 0..table.pairs.size {
    if table.is_serving(pairing, placements, number) {
      income(number) >= placements.sum(placement => if table.holds(placement, number) {
        reward(placement)
      } else {
        0
      }) and income(number) <= table.cost(prices, number)
    }
  }

  claim prices.sum() >= placements.sum(reward)
  claim every number in 0..table.pairs.size {
    if table.is_serving(pairing, placements, number) {
      table.cost(prices, number) - income(number) <= prices.sum() - placements.sum(reward)
    }
  }

  all = range_list(0, table.pairs.size)
  prove every number in 0..table.pairs.size { all[number] == number }
  used = all.filter(number => table.is_serving(pairing, placements, number))
  prove every number in 0..table.pairs.size {
    if table.is_serving(pairing, placements, number) { used.has(number) }
  } by {
    prove all[number] == number
  }

  prove every placement in placements { used.any(number => table.holds(placement, number)) } by {
    prove is_needed(table.inside.rows()[placement], table.pairs, table.shapes, table.area)
    prove any number: Int {
      is_used(table.pairs, number, pairing) and table.holds(placement, number)
    }

    prove every number in 0..table.pairs.size {
      if is_used(table.pairs, number, pairing) and table.holds(placement, number) {
        used.has(number)
      }
    }
  }

  counting.covering_gain(
    used,
    placements,
    (placement, number) => table.holds(placement, number),
    reward,
    income,
  )
  prove used.all_distinct(number => number)
  prove every a in used, b in used {
    table.pairs[a].first != table.pairs[b].second
      and (a == b
        or (table.pairs[a].first != table.pairs[b].first
          and table.pairs[a].second != table.pairs[b].second))
  } by {
    used_pairs_are_apart(table, pairing, a, b)
  }

  counting.slack(
    used,
    number => table.pairs.get(number)?.first else 0,
    number => table.pairs.get(number)?.second else 0,
    income,
    prices,
    placements.sum(reward),
  )
}
