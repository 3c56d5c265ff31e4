import random
import ./defense { Defense }
import ./fixtures { board, shapes_of, table_for }
import ./plain_search
import ./search
import ./shape { Shape }

fn outcome_for(drawing: Str, area: Area, effort: Int, seed: u64) -> Outcome {
  shapes = shapes_of(drawing)
  report = run(lines.find(shapes, area) else panic("they're runs"), area, effort, seed)
  if report.outcome is :found(pairing) { expect Defense.check(shapes, pairing) is not none }
  report.outcome
}

type Run = Int where 2 <= it <= 5
type ShortSide = Int where 1 <= it <= 6

test "it never contradicts the complete search" (
  length: Run,
  has_diagonals: Bool,
  width: ShortSide,
  height: ShortSide,
  seed: u64,
) {
  drawing = if has_diagonals { "{length}-in-a-row" } else { "x".repeat(length) }
  complete = plain_search.run(table_for(drawing, board(width, height)), 100_000_000).outcome
  match outcome_for(drawing, board(width, height), 100_000, seed) {
    :found(_) => expect complete is :found(_)
    :impossible | :out_of_effort => expect complete is :impossible
  }
}

// Returns runs in some of the four directions, each with a length of its own.
fn random_runs(edit rng: random.Rng, shortest: Int, spread: Int) -> List<Shape> {
  var runs = List<Shape>()
  directions = 1 + rng.below(15)
  for direction in 0..4 {
    if directions >> direction & 1 == 0 { continue }
    runs.push(shapes_of("{shortest + rng.below(spread)}-in-a-row")[direction])
  }

  runs
}

fn compare_with_search(runs: [Shape], area: Area, seed: u64) {
  fixtures.expect_agreement(runs, [
    run(lines.find(runs, area) else panic("they're runs"), area, 300_000, seed).outcome,
    search.run(fixtures.masks_for(runs, area), 300_000).outcome,
  ])
}

test "it agrees with the complete search on runs of any lengths, on boards of any size" (
  seed: u64,
) {
  var rng = random.new(seed)
  runs = if rng.below(3) == 0 { random_runs(edit rng, 2, 31) } else { random_runs(edit rng, 3, 6) }
  longest = [8, 16, 32][rng.below(3)]
  area = board(1 + rng.below(longest), 1 + rng.below(longest))
  compare_with_search(runs, area, seed)
}

fn outcome_on_largest(across: Int, down: Int) -> Outcome {
  runs: List<Shape> = [shapes_of("{across}-in-a-row")[0], shapes_of("{down}-in-a-row")[1]]
  area = board(32, 32)
  outcome = run(lines.find(runs, area) else panic("they're runs"), area, 1_000_000, 1).outcome
  if outcome is :found(pairing) { expect Defense.check(runs, pairing) is not none }
  outcome
}

test "on the largest board, rows and columns of different lengths are settled either way" {
  expect outcome_on_largest(5, 5) is :found(_) and outcome_on_largest(4, 7) is :found(_)
  expect outcome_on_largest(5, 4) is :impossible and outcome_on_largest(3, 32) is :impossible
}

test "it finds pairings on the most crowded boards that have one" {
  area = each(board(14, 14), board(13, 15), board(11, 19))
  expect outcome_for("8-in-a-row", area, 10_000_000, 1) is :found(_)
}

test "it rules out boards that are only just too crowded" {
  area = each(board(14, 15), board(12, 19))
  expect outcome_for("8-in-a-row", area, 2_000_000, 1) is :impossible
}

test "running out of effort isn't taken to mean that there's no pairing" {
  expect outcome_for("8-in-a-row", board(13, 15), each(0, 1, 20_000), 1) is :out_of_effort
}

test "the largest board keeps its prices in range, however long it bargains" {
  expect outcome_for("9-in-a-row", board(32, 32), 3_000_000, 1) is not :impossible
  expect outcome_for("32-in-a-row", board(32, 32), 3_000_000, 1) is :found(_)
}

test "it agrees with the complete search on positions" (seed: u64) {
  var rng = random.new(seed)
  (runs, empty) = (random_runs(edit rng, 3, 5), board(1 + rng.below(10), 1 + rng.below(10)))
  (builder, defender) = (rng.below(6), rng.below(12))
  area = fixtures.with_random_stones(empty, edit rng, builder, defender)
  compare_with_search(runs, area, seed)
}

test "a stone or two can tip a crowded board either way" {
  helped = fixtures.with_stones(board(14, 15), [], [(7, 7)])
  expect outcome_for("8-in-a-row", helped, 10_000_000, 1) is :found(_)
  hindered = fixtures.with_stones(board(14, 14), [(6, 6), (7, 8)], [])
  expect outcome_for("8-in-a-row", hindered, 10_000_000, 1) is :impossible
}

test "a full board is settled" {
  expect outcome_for("xx", fixtures.with_stones(board(2, 1), [(0, 0)], [(1, 0)]), 1000, 1)
    is :found(_)
  expect outcome_for("xx", fixtures.with_stones(board(2, 1), [(0, 0), (1, 0)], []), 1000, 1)
    is :impossible
}

test "one stone in the middle is just too many for nine in a row" {
  area = fixtures.with_stones(board(25, 25), [(12, 12)], [])
  expect outcome_for("9-in-a-row", area, 20_000_000, 1) is :impossible
}
