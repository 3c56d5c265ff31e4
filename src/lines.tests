import random
import ./fixtures { board, patch, shapes_of }
import ./placements { Placements }

test "the lines hold every placement" {
  shapes = shapes_of(each("2-in-a-row", "5-in-a-row", "xxx"))
  area = each(board(1, 7), board(7, 1), board(4, 9), board(32, 31))
  found = find(shapes, area) else panic("they're runs")
  expect found.sum(line => line.length - line.run + 1) == Placements.new(shapes, area).count()
}

test "other questions are left to the other methods" {
  expect find(shapes_of(each("x", "x.x", "xx/x.", "xx.x")), board(5, 5)) is none
  expect find(shapes_of("xxx") + shapes_of("xxxx"), board(5, 5)) is none
  expect find(shapes_of("xxx"), each(patch(4, 4), board(33, 1))) is none
}

// Tries every pair in the first placement that's still open, whether or not pairs overlap. Partners
// are at most `reach` apart.
fn plain_cheapest(costs: [Cost], run: Int, reach: Int, pairs: [(Int, Int)]) -> Int? {
  starts = List.filled_by(costs.size - run + 1, start => start)
  start = starts.first_where(at => not pairs.any(((a, b)) => at <= a and b < at + run))
    else return pairs.sum(((a, b)) => costs[a] + costs[b])

  var totals = List<Int>()
  for b in start..start + run {
    for a in max(start, b - reach)..b {
      if pairs.any(((c, d)) => a == c or a == d or b == c or b == d) { continue }
      if plain_cheapest(costs, run, reach, pairs + [(a, b)]) is some(total) { totals.push(total) }
    }
  }

  totals.min()
}

test "a planner finds the cheapest cover of one line after another" (seed: u64) {
  var rng = random.new(seed), planner = Planner.new()
  for _ in 0..3 {
    run = 2 + rng.below(4)
    line = Line { first: 0, stride: 1, length: run + rng.below(5), run }
    costs: List<Cost> = List.filled_by(line.length, _ => rng.below(10))
    cover = planner.cheapest(line, cell => costs[cell])
    expect cover?.cost == plain_cheapest(costs, run, run, [])
    if cover is some(found) {
      var paid = 0, pairing = Pairing.new(board(line.length, 1))
      line.each_cell(found.mask, cell => { paid += costs[cell] })
      line.join(found.mask, edit pairing)
      expect paid == found.cost
      expect defense.Defense.check(shapes_of("x".repeat(run)), pairing) is not none
    }
  }
}

test "the longest line can have the highest costs" {
  var planner = Planner.new()
  cover = planner.cheapest(Line { first: 0, stride: 1, length: 32, run: 3 }, _ => 1 << 24)
  expect cover == Cover { mask: 0x7fff_fffe, cost: 30 << 24 }
}

test "the cheapest cover whose partners touch is the plain one" (seed: u64) {
  var rng = random.new(seed)
  run = 2 + rng.below(5)
  line = Line { first: 0, stride: 1, length: run + rng.below(9), run }
  costs: List<Cost> = List.filled_by(line.length, _ => rng.below(10))
  mask = line.cheapest_touching(cell => costs[cell]) else {
    expect plain_cheapest(costs, run, 1, []) is none
    return
  }

  var paid = 0, pairing = Pairing.new(board(line.length, 1))
  line.each_cell(mask, cell => { paid += costs[cell] })
  line.join(mask, edit pairing)
  expect paid == plain_cheapest(costs, run, 1, [])
  expect pairing.steps.all(step => step.dx.abs() <= 1)
  expect defense.Defense.check(shapes_of("x".repeat(run)), pairing) is not none
}

test "every line that has a cover has one whose partners touch" {
  var planner = Planner.new()
  for length in 2..=max_length {
    for run in 2..=length {
      line = Line { first: 0, stride: 1, length, run }
      expect (line.cheapest_touching(_ => 1 << 24) is none)
        == (planner.cheapest(line, _ => 1) is none)
    }
  }
}
