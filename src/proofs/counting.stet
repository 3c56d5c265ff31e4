// The counting argument behind every bound: a pairing spoils each placement, and buys no cell
// twice.

// Different cells cost no more than all the cells do.
pub proof fn distinct_cost(cells: [Int], prices: [Int]) {
  require cells.all_distinct(cell => cell), every cell in cells { 0 <= cell < prices.size }
  require every price in prices { price >= 0 }
  claim cells.sum(cell => prices[cell]) <= prices.sum()
  decreases cells.size

  if cells.last() is some(last) {
    distinct_cost(cells[..cells.size - 1], prices.with_item_at(last, 0))
  }
}

// Pairs that share no cell cost no more than all the cells do.
proof fn disjoint_cost<P: Exact>(
  pairs: [P],
  first: fn(P) -> Int,
  second: fn(P) -> Int,
  prices: [Int],
) {
  require every pair in pairs {
    0 <= first(pair) < prices.size and 0 <= second(pair) < prices.size
  }

  require pairs.all_distinct(first), pairs.all_distinct(second)
  require every a in pairs, b in pairs { first(a) != second(b) }
  require every price in prices { price >= 0 }
  claim pairs.sum(pair => prices[first(pair)] + prices[second(pair)]) <= prices.sum()

  distinct_cost(pairs.map(first) + pairs.map(second), prices)
}

// If each placement has one of the pairs, those earn every placement's weight.
pub proof fn covering_gain<P: Exact, W: Exact>(
  pairs: [P],
  placements: [W],
  has: fn(W, P) -> Bool,
  weight: fn(W) -> Int,
  gain: fn(P) -> Int,
) {
  require every placement in placements {
    weight(placement) >= 0 and pairs.any(pair => has(placement, pair))
  }

  require every pair in pairs {
    gain(pair)
      >= placements.sum(placement => if has(placement, pair) { weight(placement) } else { 0 })
  }

  claim pairs.sum(gain) >= placements.sum(weight)

  sum_by_rows_or_columns(
    pairs,
    placements,
    (pair, placement) => if has(placement, pair) { weight(placement) } else { 0 },
    pair => placements.sum(placement => if has(placement, pair) { weight(placement) } else { 0 }),
    placement => pairs.sum(pair => if has(placement, pair) { weight(placement) } else { 0 }),
  )
}

// If disjoint pairs are worth `needed` and none is a bargain, the prices have the rest to spare. No
// pair wastes more than that, and nor does a cell that's left out.
pub proof fn slack<P: Exact>(
  pairs: [P],
  first: fn(P) -> Int,
  second: fn(P) -> Int,
  worth: fn(P) -> Int,
  prices: [Int],
  needed: Int,
) {
  require every pair in pairs {
    0 <= first(pair) < prices.size and 0 <= second(pair) < prices.size
  }

  require pairs.all_distinct(first), pairs.all_distinct(second)
  require every a in pairs, b in pairs { first(a) != second(b) }
  require every price in prices { price >= 0 }
  require every pair in pairs { worth(pair) <= prices[first(pair)] + prices[second(pair)] }
  require pairs.sum(worth) >= needed
  claim prices.sum() >= needed
  claim every pair in pairs {
    prices[first(pair)] + prices[second(pair)] - worth(pair) <= prices.sum() - needed
  }

  claim every cell, price in prices {
    price <= prices.sum() - needed
      or any pair in pairs { first(pair) == cell or second(pair) == cell }
  }

  disjoint_cost(pairs, first, second, prices)

  prove every cell, price in prices {
    if not pairs.any(pair => first(pair) == cell or second(pair) == cell) {
      price <= prices.sum() - needed
    }
  } by {
    disjoint_cost(pairs, first, second, prices.with_item_at(cell, 0))
  }
}

// A list that may repeat itself adds up to at least what its different items do.
pub proof fn listed_cost(items: [Int], count: Int, cost: fn(Int) -> Int) {
  require every item in items { cost(item) >= 0 }
  claim range_list(0, count).sum(item => if items.has(item) { cost(item) } else { 0 })
    <= items.sum(cost)
  decreases items.size

  if items.last() is some(last) {
    rest = items[..items.size - 1]
    listed_cost(rest, count, cost)
    if 0 <= last < count {
      sum_differs_at(
        range_list(0, count),
        last,
        item => if items.has(item) { cost(item) } else { 0 },
        item => if rest.has(item) { cost(item) } else { 0 },
      )
    }
  }
}
