import random
import ./fixtures { board, pairing_of, patch, shapes_of }
import ./grid { Area }
import ./model { Puzzle }
import ./attempt

fn at(x: Int, y: Int) -> Cell { Cell { x, y } }

fn duel_with(drawing: Str, area: Area, pairs: [[Int; 4]]) -> Duel {
  pairing = pairing_of(area, pairs)
  Duel.new(Defense.check(shapes_of(drawing), pairing) else panic("it isn't a defense"))
}

test "the defender takes the partner, in any copy of a patch" {
  var duel = duel_with("xx/xx", patch(2, 2), [[0, 0, 1, 0], [1, 1, 2, 1]])
  expect duel.play(at(0, 0)) == :partner(at(1, 0))
  expect duel.play(at(0, 1)) == :partner(at(-1, 1))
  expect duel.play(at(-1001, -999)) == :partner(at(-1000, -999))
  expect not duel.is_drawn()
}

test "with no free partner, it takes the nearest free cell until the board is full" {
  var duel = duel_with("xxxx", board(5, 1), [[1, 0, 3, 0]])
  expect not duel.is_drawn()
  expect duel.play(at(0, 0)) == :spare(at(1, 0))
  expect duel.is_drawn()
  expect duel.play(at(3, 0)) == :spare(at(2, 0))
  expect duel.play(at(4, 0)) == :board_full
}

test "a cell that's taken or off the board is refused" {
  var duel = duel_with("xxx", board(4, 1), [[1, 0, 2, 0]])
  _ = duel.play(at(1, 0))
  expect duel.play(each(at(1, 0), at(2, 0))) fails :taken(_)
  expect duel.play(each(at(4, 0), at(-1, 0), at(0, 1))) fails :off_board(_)
}

test "the defender takes the cell that's asked for, if the move's partner is missing or taken" {
  var duel = duel_with("xxxx", board(8, 1), [[1, 0, 2, 0], [4, 0, 5, 0]])
  expect duel.play(at(0, 0), at(5, 0)) == :as_asked(at(5, 0))
  expect duel.play(at(4, 0), at(7, 0)) == :as_asked(at(7, 0))
  expect duel.builder.keys() == [at(0, 0), at(4, 0)]
  expect duel.defender.keys() == [at(5, 0), at(7, 0)]
}

test "a free partner is the only reply that can be asked for, and no copy of it will do" {
  var duel = duel_with("xx/xx", patch(2, 2), [[0, 0, 1, 0], [1, 1, 2, 1]])
  expect duel.play(at(0, 0), each(at(0, 1), at(3, 0))) fails :needs_partner(Cell { x: 1, y: 0 })
  expect duel.builder.is_empty() and duel.defender.is_empty()
  expect duel.play(at(0, 0), at(1, 0)) == :as_asked(at(1, 0))
}

test "the last free cell can only be played without a reply" {
  var duel = duel_with("xxx", board(3, 1), [[0, 0, 1, 0]])
  _ = duel.play(at(0, 0))
  expect duel.play(at(2, 0), at(each(0..3), 0)) fails :taken(_)
  expect duel.play(at(2, 0)) == :board_full
}

test "progress only counts placements that aren't blocked" {
  var duel = duel_with("xxxx", board(7, 1), [[2, 0, 3, 0], [4, 0, 5, 0]])
  _ = duel.play(at(3, 0))
  expect duel.fewest_missing(at(3, 0)) == 3
  expect duel.fewest_missing(at(1, 0)) is none
}

test "a builder who plays at random never fills one of the model's placements" (
  puzzle: Puzzle,
  seed: u64,
) {
  if puzzle.points().is_empty() { return }
  shapes = shapes_of(puzzle.drawing())
  :found(pairing) = attempt.run(shapes, fixtures.area_of(puzzle), 1_000_000).outcome else return
  var duel = Duel.new(Defense.check(shapes, pairing) else panic("it isn't a defense"))
  var moves = List.filled_by(100, i => at(i % 10 - 3, i / 10 - 3)), rng = random.new(seed)
  rng.shuffle(edit moves)
  for move in moves {
    if duel.is_free(move) { _ = duel.play(move) }
  }

  for placement in puzzle.placements() {
    expect placement.any(((x, y)) => duel.defender.has(at(x, y)))
    expect not placement.all(((x, y)) => duel.builder.has(at(x, y)))
  }

  expect duel.is_drawn() == not puzzle.repeats
}

test "a spare move passes over the cells that are taken, to one that's two away" {
  var duel = duel_with("xxxxx", board(3, 3), [[0, 1, 1, 1]])
  expect duel.play(at(0, 1)) == :partner(at(1, 1))
  expect duel.play(at(2, 0)) == :spare(at(1, 0))
  expect duel.play(at(0, 0)) is :spare(cell) and cell.distance_to(at(0, 0)) == 2
}

test "from a position, a builder who plays at random never fills a placement" (seed: u64) {
  setup = fixtures.random_setup(seed)
  shapes = shapes_of(setup.puzzle.drawing())
  :found(pairing) = attempt.run(shapes, fixtures.position_of(setup), 1_000_000).outcome else return
  var duel = Duel.new(Defense.check(shapes, pairing) else panic("it isn't a defense"))
  for (x, y) in setup.cells(:builder) + setup.cells(:defender) {
    expect duel.play(at(x, y)) fails :taken(_)
  }

  var moves = setup.cells(:free), built = setup.cells(:builder), rng = random.new(seed)
  rng.shuffle(edit moves)
  for (x, y) in moves {
    if not duel.is_free(at(x, y)) { continue }
    _ = duel.play(at(x, y))
    built.push((x, y))
    expect duel.is_drawn() == setup.puzzle.placements().all(placement => {
      placement.any(((column, row)) => duel.defender.has(at(column, row)))
    })
  }

  expect setup.puzzle.placements().all(placement => not placement.all(point => built.has(point)))
  expect duel.is_drawn()
}
