import random
import ./defense { Defense }
import ./fixtures { board, patch, shapes_of, table_for }

// The model is too slow for these sizes, where masks take several words. A pairing that passes its
// check is certain to exist, so the two methods that can deny one are tested against that.
test "no method rules out a pairing that another finds" (seed: u64) {
  var rng = random.new(seed), cells = copy "xxxxx.......".bytes
  rng.shuffle(edit cells)
  drawing = cells.chunks(4).map(row => row.utf8_lossy()).join("/")
  (width, height) = (3 + rng.below(6), 3 + rng.below(6))
  area = if rng.below(2) == 0 { board(width, height) } else { patch(width, height) }
  table = table_for(drawing, area)

  effort = 100_000
  reports = [
    search.run(fixtures.masks_for(shapes_of(drawing), area), effort),
    pricing.run(table, effort),
    repair.run(table, effort, seed),
  ]
  fixtures.expect_agreement(shapes_of(drawing), reports.map(report => report.outcome))
}

test "a wide shape that only just fits is settled without an entry for every cell and step" {
  gap = ".".repeat(99)
  (shapes, area) = (shapes_of("x{gap}x{gap}x{"/".repeat(100)}x"), board(201, 201))
  report = run(shapes, area, 1_000_000_000)
  expect report.outcome is :impossible
  expect report.spent.tests < area.cell_count() * Steps.new(shapes, area).per_cell()
}

test "on a position, each method gives the model's answer" (seed: u64) {
  setup = fixtures.random_setup(seed)
  (shapes, area) = (shapes_of(setup.puzzle.drawing()), fixtures.position_of(setup))
  (table, has_pairing) = (table_for(setup.puzzle.drawing(), area), setup.has_pairing())
  complete = [
    search.run(fixtures.masks_for(shapes, area), 100_000_000),
    plain_search.run(table, 100_000_000),
    run(shapes, area, 100_000_000),
  ]
  for report in complete {
    expect report.is_settled() and (report.outcome is :found(_)) == has_pairing
    if report.outcome is :found(pairing) { expect Defense.check(shapes, pairing) is not none }
  }

  repaired = repair.run(table, 200_000, seed).outcome
  expect (repaired is :found(pairing) and Defense.check(shapes, pairing) is not none) == has_pairing
  expect not (has_pairing and pricing.run(table, 50_000).is_settled())
}
