import random
import ./fixtures { area_of, board, patch, shapes_of, with_stones }
import ./model { Puzzle }
import ./search

fn verdict_on(drawing: Str, area: Area) -> Verdict {
  solve(shapes_of(drawing), :exactly(area), 1_000_000_000).verdict
}

test "the verdict is the model's" (puzzle: Puzzle) {
  if puzzle.points().is_empty() { return }
  match verdict_on(puzzle.drawing(), area_of(puzzle)) {
    :defended(_) => expect puzzle.has_pairing()
    :no_pairing(_, _) => expect not puzzle.has_pairing()
    :undecided => panic("the solver gave up")
  }
}

test "a large board or patch is covered with copies of a small patch" {
  area = each(board(101, 99), patch(100, 100))
  answer = solve(shapes_of("xx/xx"), :exactly(area), 1_000_000_000)
  expect answer.verdict is :defended(defense) and defense.pairing.area == area
  expect answer.spent.tests < 1_000_000
}

test "a large board or patch is ruled out by a small board" {
  area = each(board(1000, 1000), patch(1000, 1000))
  expect verdict_on("4-in-a-row", area) == :no_pairing(board(4, 4), grid.origin)
}

test "a pairing for a smaller board settles nothing, and nor does a patch that has none" {
  expect verdict_on("5-in-a-row", board(6, 6)) == :no_pairing(board(6, 6), grid.origin)
  expect verdict_on("5-in-a-row", board(5, 5)) is :defended(_)
}

test "a patch isn't covered by one that doesn't divide it" {
  expect verdict_on("xx/xx", patch(3, 3)) == :no_pairing(patch(3, 3), grid.origin)
}

test "it keeps to its effort, and then says that it's undecided" {
  effort = each(1_000_000, 3_000_000)
  answer = solve(shapes_of("xxxx./...xx"), :exactly(board(7, 7)), effort)
  expect answer.verdict == :undecided and effort / 2 < answer.spent.tests < effort * 5 / 4
}

test "it keeps to its effort when one choice forces moves right across a large patch" {
  answer = solve(shapes_of("xx/xx"), :exactly(patch(80, 215)), 10_000_000)
  expect answer.verdict == :undecided and answer.spent.tests < 12_500_000
}

// The effort is about enough to search the area itself, so a step that costs more than a few passes
// over its masks will show. Shapes this small have few pairs to choose from, and force many moves.
test "it keeps to its effort on a large board or patch" (seed: u64) {
  var rng = random.new(seed)
  drawing = each("xx/xx", "x../.x./..x", "xxx/xx.", "xxxxx")
  turns = [shape.Turns.all, :fixed][rng.below(2)]
  (width, height) = (41 + 2 * rng.below(25), 101 + 2 * rng.below(50))
  area = if rng.below(4) == 0 { board(width, height) } else { patch(width, height) }
  effort = area.cell_count() * (300 + rng.below(700))
  answer = solve(shape.orientations(shape.parse(drawing), turns), :exactly(area), effort)
  expect answer.spent.tests < effort * 5 / 4
}

test "it keeps to its effort, however many stones there are" (seed: u64) {
  var rng = random.new(seed)
  (length, side) = ([7, 9, 12, 30, 100][rng.below(5)], [19, 32, 120, 300][rng.below(4)])
  most = side * side / [10, 50, 300][rng.below(3)] + 1
  (builder, defender) = (rng.below(most), rng.below(2) * rng.below(most))
  area = fixtures.with_random_stones(board(side, side), edit rng, builder, defender)
  effort = 1_000_000 + rng.below(3_000_000)
  answer = solve(shapes_of("{length}-in-a-row"), :exactly(area), effort)
  expect answer.spent.total() < 2 * effort
}

// A method only looks at its effort between steps, so with this little it often overspends. On
// boards this large, the shortest line that has a pairing is nine.
test "with little effort, a line is undecided or has its known verdict" (seed: u64) {
  var rng = random.new(seed)
  shapes = shapes_of("{5 + rng.below(5)}-in-a-row")
  (width, height) = (24 + rng.below(20), 24 + rng.below(20))
  asked = [Field.endless, :exactly(board(width, height))][rng.below(2)]
  verdict = solve(shapes, asked, 100_000 + rng.below(2_000_000)).verdict
  expect if shapes[0].cells.size < 9 {
    verdict is not :defended(_)
  } else {
    verdict is not :no_pairing(_, _)
  }
}

fn endless_verdict(drawing: Str) -> Verdict {
  solve(shapes_of(drawing), :endless, 1_000_000_000).verdict
}

// Harary's game is known to be a win for the builder with these shapes, so they can have no
// pairing.
test "on the endless board, no winning polyomino has a pairing" {
  winner = each(
    "x",
    "xx",
    "xxx",
    "xx/x.",
    "xxxx",
    "xxx/x..",
    "xxx/.x.",
    "xx./.xx",
    "xxxx/x...",
    "xxxx/.x..",
    "xxx./..xx",
  )
  expect endless_verdict(winner) is :no_pairing(searched, _) and searched.kind == :board
}

test "on the endless board, the square and the nine losing pentominoes each have one" {
  loser = each(
    "xx/xx",
    ".xx/xx./.x.",
    "xxxxx",
    "xxx/xx.",
    "xxx/.x./.x.",
    "x.x/xxx",
    "xxx/x../x..",
    "xx./.xx/..x",
    ".x./xxx/.x.",
    "xx./.x./.xx",
  )
  expect endless_verdict(loser) is :defended(defense) and defense.pairing.area.kind == :patch
}

// Each of the helper boards is too small for this shape, and the largest has a billion cells.
test "a huge board isn't set up just because nothing fits on it" {
  expect solve(shapes_of("32767-in-a-row"), :endless, 1_000_000).verdict == :undecided
}

test "a large board that the shape doesn't fit needs no search and no pairs" {
  answer = solve(shapes_of("xx/xx"), :exactly(board(1, 20_000)), 1_000_000)
  expect answer.verdict is :defended(defense)
    and defense.pairing.area == board(1, 20_000)
    and defense.pairing.steps.all(step => step.dx == 0 and step.dy == 0)
  expect answer.spent.tests == 0
}

fn count_distant_pairs(length: Int, side: Int, effort: Int) -> Int {
  area = board(side, side)
  :defended(defense) =
    solve(shapes_of("{length}-in-a-row"), :exactly(area), effort).verdict else return 0
  steps = List.filled_by(area.cell_count(), index => defense.pairing.step(area.cell_at(index)))
  steps.count(step => max(step.dx.abs(), step.dy.abs()) > 1) / 2
}

test "on the square boards up to 19 by 19, few pairs for a line have cells that don't touch" {
  var distant = 0
  for length in 5..=9 {
    for side in length..=19 { distant += count_distant_pairs(length, side, 10_000_000_000) }
  }

  expect distant <= 361
}

test "for nine in a row on 19 by 19, all partners touch, whatever the effort" {
  effort = each(1_000_000, 7_000_000, 10_000_000_000)
  expect solve(shapes_of("9-in-a-row"), :exactly(board(19, 19)), effort).verdict is :defended(_)
  expect count_distant_pairs(9, 19, effort) == 0
}

test "the verdict on a position is the model's" (seed: u64) {
  setup = fixtures.random_setup(seed)
  match verdict_on(setup.puzzle.drawing(), fixtures.position_of(setup)) {
    :defended(_) => expect setup.has_pairing()
    :no_pairing(_, _) => expect not setup.has_pairing()
    :undecided => panic("the solver gave up")
  }
}

test "the defender's stones don't stall the largest board" {
  position = with_stones(board(32_767, 32_767), [], [(2, 2), (8, 3), (20_000, 5)])
  expect verdict_on("9-in-a-row", position) is :defended(defense)
    and defense.pairing.area == position
  expect verdict_on("5-in-a-row", position) == :no_pairing(board(6, 6), Cell { x: 12, y: 0 })
}

test "a threat in the middle of a large board is found by a window around it" {
  position = with_stones(board(3000, 3000), List.filled_by(7, i => (1500 + i, 700 + i)), [])
  expect verdict_on("9-in-a-row", position) is :no_pairing(searched, corner)
    and searched.width < 20
    and searched.has(Cell { x: 1503, y: 703 }.minus(corner))
}

test "a patch with no cell to spare is moved until the defender's stones answer the builder's" {
  drawing = each("9-in-a-row", "xx/xx", "xxxxx")
  reply = each((1501, 1200), (1499, 1200), (1500, 1201), (1500, 1199))
  expect verdict_on(drawing, with_stones(board(3000, 3000), [(1500, 1200)], [reply]))
    is :defended(_)
}

test "a patch with cells to spare leaves them for the builder's stones" {
  handicap = [(3, 3), (1500, 1200), (1501, 1203), (2000, 77), (40, 2950)]
  drawing = each("11-in-a-row", "xxxxxxx", "xxx/xxx")
  expect verdict_on(drawing, with_stones(board(3000, 3000), handicap, [])) is :defended(_)
}

test "on a position that's too large for the model, it agrees with the complete search" (
  seed: u64,
) {
  var rng = random.new(seed)
  shapes = shapes_of(fixtures.random_drawing(edit rng, 4 + rng.below(4)))
  (bare, builder, defender) =
    (board(5 + rng.below(6), 5 + rng.below(6)), rng.below(6), rng.below(6))
  area = fixtures.with_random_stones(bare, edit rng, builder, defender)
  outcome = search.run(fixtures.masks_for(shapes, area), 500_000).outcome
  match solve(shapes, :exactly(area), 1_000_000).verdict {
    :defended(_) => expect outcome is not :impossible
    :no_pairing(_, _) => expect outcome is not :found(_)
    :undecided => {}
  }
}

test "a helper that the warm-up has settled isn't searched again" {
  shapes = shapes_of("9-in-a-row")
  var warmed = Solver { shapes, asked: :endless, effort: 1_000_000_000 }
  expect warmed.warm_up() is none and warmed.run_rounds() is some(:defended(_))

  var direct = Solver { shapes, asked: :endless, effort: 1_000_000_000 }
  expect direct.run_rounds() is some(:defended(_))
  expect warmed.spent.tests == direct.spent.tests
}
