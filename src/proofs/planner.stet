// Why no way to defend a line is cheaper than the planner's, even if its pairs overlap.
part of lines

spec fn packed(cost: Int, position: Int) -> Int {
  require position >= 0

  cost * (1 << 32) + (1 << position)
}

proof fn packing(cost: Cost, position: Int) {
  require 0 <= position < max_length
  claim (cost << 32) | (1 << position) == packed(cost, position)
}

// The masks never carry into the costs.
proof fn unpacking(mates: [Int], costs: [Int], cells: [Int], end: Int) {
  require 0 <= end <= costs.size, end <= cells.size
  require every i in 0..end { 0 <= costs[i] <= 1 << 24 and cells[i] == packed(costs[i], i) }
  claim paid(mates, cells, end) < packed(paid(mates, costs, end), end)
  claim paid(mates, costs, end) <= end * (1 << 24)
  decreases end

  if end > 0 { unpacking(mates, costs, cells, end - 1) }
}

// The entry for the cells up to b is no dearer than leaving b out, or pairing it with any cell.
spec fn has_tried(best: [[Priced; max_length]], cells: [Int], run: Int, b: Int, from: Int) -> Bool {
  require best.size > max_length, cells.size == max_length, run >= 2, 0 <= from < b < max_length

  best[b + 1][from] <= best[b][from] and every a in from..b {
    best[b + 1][from] <= (if b < run { 0 } else { best[a][b - run] }) + cells[a] + cells[b]
  }
}

spec fn is_planned(best: [[Priced; max_length]], cells: [Int], run: Int, end: Int) -> Bool {
  best.size > max_length
    and cells.size == max_length
    and run >= 2
    and end <= max_length
    and every b in 1..end, from in max(0, b - run + 1)..b { has_tried(best, cells, run, b, from) }
}

// Returns the first cell of a pair in the placement at `start`.
spec fn pair_from(mates: [Int], line: Line, start: Int) -> Int {
  require covers(mates, line), 0 <= start <= line.length - line.run
  claim start <= result < start + line.run, result < mates[result] < start + line.run

  prove has_pair(mates, start, start + line.run)

  positions = range_list(0, mates.size)
  prove every a, _ in mates { positions[a] == a }
  positions.first_where(a => start <= a < mates[a] < start + line.run) else never
}

proof fn paying_more(mates: [Int], cells: [Int], at: Int, end: Int) {
  require 0 <= at < end <= mates.size <= cells.size, mates[at] != at
  require every i in 0..end { cells[i] >= 0 }
  claim 0 <= paid(mates, cells, at), paid(mates, cells, at) + cells[at] <= paid(mates, cells, end)
}

// The placement at `start` has two paired cells a and b, and a's partner is b or a later cell. The
// last placement that ends before b has a pair c,d too. If that crosses a, then d takes b, and a
// stands in for d.
proof fn plan_is_no_dearer(
  best: [[Priced; max_length]],
  cells: [Int],
  line: Line,
  mates: [Int],
  start: Int,
  a: Int,
  b: Int,
  end: Int,
) {
  require is_planned(best, cells, line.run, line.length), covers(mates, line)
  require every i in 0..line.length { cells[i] >= 0 }
  require 0 <= start <= a < b < end <= min(line.length, start + line.run)
  require mates[a] >= b, mates[b] != b
  claim best[end][start] <= paid(mates, cells, end)
  decreases end

  prove has_tried(best, cells, line.run, end - 1, start)

  paying_more(mates, cells, a, b)
  if b < end - 1 {
    plan_is_no_dearer(best, cells, line, mates, start, a, b, end - 1)
  } else if b >= line.run {
    c = pair_from(mates, line, b - line.run)
    d = mates[c]
    if d < a {
      plan_is_no_dearer(best, cells, line, mates, b - line.run, c, d, a)
    } else if c > a {
      plan_is_no_dearer(best, cells, line, mates, start, c, d, b)
    } else {
      plan_is_no_dearer(best, cells, line, mates, b - line.run, c, a, d)
    }
  }
}
