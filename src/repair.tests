import ./defense { Defense }
import ./fixtures { area_of, board, patch, shapes_of, table_for }
import ./grid { Area }
import ./model { Puzzle }

fn finds_pairing(drawing: Str, area: Area, effort: Int, seed: u64) -> Bool {
  :found(pairing) = run(table_for(drawing, area), effort, seed).outcome else return false
  expect Defense.check(shapes_of(drawing), pairing) is not none
  true
}

test "on a small area, it finds a pairing exactly when the model does" (puzzle: Puzzle, seed: u64) {
  if puzzle.points().is_empty() { return }
  expect finds_pairing(puzzle.drawing(), area_of(puzzle), 200_000, seed) == puzzle.has_pairing()
}

test "it finds pairings that the complete search doesn't" {
  expect finds_pairing("7-in-a-row", board(10, 10), 5_000_000, each(1, 2))
  expect finds_pairing("8-in-a-row", board(13, 13), 5_000_000, 1)
}

test "it finds a pairing that has no cell to spare" {
  expect finds_pairing("9-in-a-row", patch(8, 8), 20_000_000, 1)
}

test "it keeps no pair that isn't needed" (seed: u64) {
  :found(pairing) = run(table_for("xxxx", board(8, 1)), 100_000, seed).outcome else panic("none")
  for index, step in pairing.steps {
    if step.dx <= 0 { continue }
    var fewer = pairing
    fewer.steps[index] = defense.unpaired
    fewer.steps[index + step.dx] = defense.unpaired
    expect Defense.check(shapes_of("xxxx"), fewer) is none
  }
}

// Without its random moves, the search never finished here.
test "it gets out of a cycle of moves" {
  expect finds_pairing(".xx/x.x/xxx", patch(3, 2), 200_000, 10)
}
