import random
import ./fixtures { board, pairing_of, patch, shapes_of, with_stones }

fn is_accepted(drawing: Str, area: Area, pairs: [[Int; 4]]) -> Bool {
  Defense.check(shapes_of(drawing), pairing_of(area, pairs)) is not none
}

test "brickwork stops a square, and stacked bricks don't" {
  expect is_accepted("xx/xx", patch(2, 2), [[0, 0, 1, 0], [1, 1, 2, 1]])
  expect not is_accepted("xx/xx", patch(2, 2), [[0, 0, 1, 0], [0, 1, 1, 1]])
}

test "every placement needs a pair, up to the board's last corner" {
  expect is_accepted("xxx", board(4, 1), [[1, 0, 2, 0]])
  expect not is_accepted("xxx", board(5, 1), [[1, 0, 2, 0]])
  expect not is_accepted("xxx", board(1, 5), [[0, 2, 0, 3]])
}

test "a cell can't be in two pairs" {
  expect not is_accepted("xx", board(3, 1), [[0, 0, 1, 0], [1, 0, 2, 0]])
}

test "a cell can't be paired with its own copy, which would put it in two pairs" {
  expect not is_accepted("xxx/xxx/xxx", patch(1, 1), [[0, 0, 1, 0]])
}

test "a placement has to hold the pair itself, and not just a copy of each cell" {
  expect is_accepted("xxx/xxx/xxx", patch(2, 1), [[0, 0, 1, 0]])
  expect not is_accepted("xxx/xxx/xxx", patch(2, 1), [[0, 0, 3, 0]])
}

test "a pair can't leave a board" {
  steps: List<Step> = [Step { dx: -1, dy: 0 }, Step { dx: 1, dy: 0 }]
  expect Defense.check([], Pairing { area: board(2, 1), tile: board(2, 1), steps }) is none
  expect Defense.check([], Pairing { area: patch(2, 1), tile: patch(2, 1), steps }) is not none
}

fn brickwork() -> Defense {
  bricks = pairing_of(patch(2, 2), [[0, 0, 1, 0], [1, 1, 2, 1]])
  Defense.check(shapes_of("xx/xx"), bricks) else panic("brickwork stops a square")
}

test "a patch that's spread over a board passes the check when it's written out cell by cell" {
  area = board(each(1..6), each(1..6))
  spread = brickwork().spread_over(area)?.pairing else panic("there are no stones")
  steps = List.filled_by(area.cell_count(), index => spread.step(area.cell_at(index)))
  expect Defense.check(shapes_of("xx/xx"), Pairing { area, tile: area, steps }) is not none
}

test "only a defender's stone excuses a placement, and no pair may use a stone" {
  expect is_accepted("xxx", with_stones(board(5, 1), [], [(4, 0)]), [[1, 0, 2, 0]])
  expect not is_accepted("xxx", with_stones(board(5, 1), [(4, 0)], []), [[1, 0, 2, 0]])
  expect not is_accepted("xxx", with_stones(board(4, 1), [(2, 0)], []), [[1, 0, 2, 0]])
  expect not is_accepted("xxx", with_stones(board(4, 1), [], [(1, 0)]), [[1, 0, 2, 0]])
}

test "a patch is spread over a position exactly when that passes the whole check" (seed: u64) {
  var rng = random.new(seed)
  (empty, builder, defender) =
    (board(2 + rng.below(4), 2 + rng.below(4)), rng.below(3), rng.below(7))
  area = fixtures.with_random_stones(empty, edit rng, builder, defender)
  spread = Pairing { ..brickwork().pairing, area }
  steps = List.filled_by(area.cell_count(), index => spread.step(area.cell_at(index)))
  expect (brickwork().spread_over(area) is none)
    == (Defense.check(shapes_of("xx/xx"), Pairing { area, tile: area, steps }) is none)
}
