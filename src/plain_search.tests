import ./defense { Defense }
import ./fixtures { area_of, shapes_of, table_for }
import ./model { Puzzle }

test "it finds a pairing exactly when the model does" (puzzle: Puzzle) {
  if puzzle.points().is_empty() { return }
  match run(table_for(puzzle.drawing(), area_of(puzzle)), 100_000_000).outcome {
    :found(pairing) => expect puzzle.has_pairing()
      and Defense.check(shapes_of(puzzle.drawing()), pairing) is not none
    :impossible => expect not puzzle.has_pairing()
    :out_of_effort => panic("the search gave up")
  }
}
