import ./defense { Defense }
import ./fixtures { board, shapes_of, table_for }
import ./plain_search

fn outcome_for(drawing: Str, area: Area, effort: Int, seed: u64) -> Outcome {
  shapes = shapes_of(drawing)
  report = run(lines.find(shapes, area) else panic("they're runs"), area, effort, seed)
  if report.outcome is :found(pairing) { expect Defense.check(shapes, pairing) is not none }
  report.outcome
}

type Run = Int where 2 <= it <= 5
type ShortSide = Int where 1 <= it <= 6

test "it never contradicts the complete search" (
  length: Run,
  has_diagonals: Bool,
  width: ShortSide,
  height: ShortSide,
  seed: u64,
) {
  drawing = if has_diagonals { "{length}-in-a-row" } else { "x".repeat(length) }
  complete = plain_search.run(table_for(drawing, board(width, height)), 100_000_000).outcome
  match outcome_for(drawing, board(width, height), 100_000, seed) {
    :found(_) => expect complete is :found(_)
    :impossible | :out_of_effort => expect complete is :impossible
  }
}

test "it finds pairings on the most crowded boards that have one" {
  area = each(board(14, 14), board(13, 15), board(11, 19))
  expect outcome_for("8-in-a-row", area, 10_000_000, 1) is :found(_)
}

test "it rules out boards that are only just too crowded" {
  area = each(board(14, 15), board(12, 19))
  expect outcome_for("8-in-a-row", area, 2_000_000, 1) is :impossible
}

test "running out of effort isn't taken to mean that there's no pairing" {
  expect outcome_for("8-in-a-row", board(13, 15), each(0, 1, 20_000), 1) is :out_of_effort
}

test "the largest board keeps its prices in range, however long it bargains" {
  expect outcome_for("9-in-a-row", board(32, 32), 3_000_000, 1) is not :impossible
  expect outcome_for("32-in-a-row", board(32, 32), 3_000_000, 1) is :found(_)
}
