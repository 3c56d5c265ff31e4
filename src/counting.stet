// The counting argument behind every bound: a pairing spoils each placement, and buys no cell
// twice.

// Different cells cost no more than all the cells do.
pub proof fn distinct_cost(cells: [Int], prices: [Int]) {
  require cells.all_distinct(cell => cell), every cell in cells { 0 <= cell < prices.size }
  require every price in prices { price >= 0 }
  claim cells.sum(cell => prices[cell]) <= prices.sum()
  decreases cells.size

  if cells.last() is some(last) {
    distinct_cost(cells[..cells.size - 1], prices.with_item_at(last, 0))
  }
}
