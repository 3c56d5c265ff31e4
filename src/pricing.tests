import random
import ./fixtures { area_of, board, patch, table_for }
import ./grid { Area }
import ./model { Puzzle }

fn is_ruled_out(drawing: Str, area: Area, effort: Int) -> Bool {
  run(table_for(drawing, area), effort).outcome is :impossible
}

test "it never rules out a pairing that the model finds" (puzzle: Puzzle, seed: u64) {
  if puzzle.points().is_empty() or not puzzle.has_pairing() { return }
  expect not is_ruled_out(puzzle.drawing(), area_of(puzzle), 50_000)

  // The last word has to be sound even if the floats go astray.
  table = table_for(puzzle.drawing(), area_of(puzzle))
  var rng = random.new(seed)
  rewards = List.filled_by(table.inside.size(), _ => u32(rng.below(4)))
  prices = List.filled_by(table.area.cell_count(), _ => u32(rng.below(2)))
  expect not refutes(table, rewards, prices)
}

test "it rules out boards that the complete search can't" {
  expect is_ruled_out("6-in-a-row", board(8, 8), 5_000_000)
  expect is_ruled_out("7-in-a-row", board(11, 11), 5_000_000)
}

test "it doesn't rule out a pairing that has no cell to spare" {
  expect not is_ruled_out("9-in-a-row", patch(8, 8), 5_000_000)
  expect not is_ruled_out("xx/xx", patch(2, 2), 100_000)
  expect not is_ruled_out("xx", board(2, 1), 100_000)
}
