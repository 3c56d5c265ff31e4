import random
import ./defense { Defense }
import ./fixtures { board, masks_for, patch, shapes_of }
import ./grid { Area }
import ./model { Copies, Puzzle }
import ./pair_masks
import ./plain_search
import ./shape
import ./candidates
import ./placements

fn search_for(drawing: Str, area: Area, effort: Int) -> Report {
  run(masks_for(shapes_of(drawing), area), effort)
}

fn has_pairing(drawing: Str, area: Area) -> Bool {
  match search_for(drawing, area, 100_000_000).outcome {
    :found(pairing) => {
      expect Defense.check(shapes_of(drawing), pairing) is not none
      true
    }
    :impossible => false
    :out_of_effort => panic("the search gave up")
  }
}

test "it finds a pairing exactly when the model does" (puzzle: Puzzle) {
  if puzzle.points().is_empty() { return }
  expect has_pairing(puzzle.drawing(), fixtures.area_of(puzzle)) == puzzle.has_pairing()
}

test "tic-tac-toe has a pairing on 5 by 5, but not on 3 by 3 or 4 by 4" {
  expect not has_pairing("3-in-a-row", board(3, 3))
  expect not has_pairing("4-in-a-row", board(4, 4))
  expect has_pairing("5-in-a-row", board(5, 5))
}

test "a single cell can't be defended, and a shape that doesn't fit needs no pairs" {
  expect not has_pairing("x", board(2, 2))
  expect has_pairing("xxx", board(2, 2))
}

test "brickwork needs two rows" {
  expect has_pairing("xx/xx", patch(2, 2))
  expect not has_pairing("xx/xx", patch(2, 1))
}

test "running out of effort isn't taken to mean that there's no pairing" {
  expect search_for("5-in-a-row", board(5, 5), each(0, 1, 20)).outcome is :out_of_effort
}

// Such a pairing has to use every cell, and spoil no line twice.
test "nine in a row has a pairing on an 8 by 8 patch" {
  expect has_pairing("9-in-a-row", patch(8, 8))
}

test "counting alone shows that eight in a row has too many lines" {
  expect search_for("8-in-a-row", patch(8, 8), 1).outcome is :impossible
}

test "the hexomino Snaky has no pairing" { expect not has_pairing("xxxx./...xx", board(6, 6)) }

// One or two shapes, turned in any of the ways, on areas that are too large for the model.
test "it finds a pairing exactly when the plain search does" (seed: u64) {
  var rng = random.new(seed)
  drawings =
    List.filled_by(1 + rng.below(2), _ => fixtures.random_drawing(edit rng, 3 + rng.below(4)))
  turns = [shape.Turns.all, :rotations, :fixed][rng.below(3)]
  shapes = shape.orientations(drawings.flat_map(drawing => shape.parse(drawing)), turns)
  (width, height) = (1 + rng.below(4), 1 + rng.below(4))
  area = if rng.below(2) == 0 { board(width + 2, height + 2) } else { patch(width, height) }

  table = candidates.Candidates.new(placements.Placements.new(shapes, area))
  plain = plain_search.run(table, 1_000_000).outcome
  match run(masks_for(shapes, area), 100_000_000).outcome {
    :found(pairing) =>
      expect Defense.check(shapes, pairing) is not none and plain is not :impossible
    :impossible => expect plain is not :found(_)
    :out_of_effort => panic("the search gave up")
  }
}

// Returns none if the search finds no pairing, and expects that it doesn't give up.
fn defense_for(shapes: [shape.Shape], area: Area) -> Defense? {
  match run(masks_for(shapes, area), 100_000_000).outcome {
    :found(pairing) => Defense.check(shapes, pairing) else panic("it isn't a defense")
    :impossible => none
    :out_of_effort => panic("the search gave up")
  }
}

// A factor that's prime to a patch's sides only renumbers its cells, so the answer stays the same.
// 17 also leaves each outline as it was.
test "stretching a shape until it's wide doesn't change the model's answer on a patch" (
  puzzle: Puzzle,
  copies: Copies,
) {
  if puzzle.points().is_empty() { return }
  factor = each(5, 17)
  rows = puzzle.drawing()
    .split('/')
    .map(row => row.char_list().map(symbol => "{symbol}").join(".".repeat(factor - 1)))
  turns = shape.Turns.from_name(copies.name) else panic("they have the same names")
  shapes = shape.orientations(shape.parse(rows.join("/".repeat(factor))), turns)
  repeating = Puzzle { ..puzzle, repeats: true }
  expect (defense_for(shapes, fixtures.area_of(repeating)) is not none)
    == repeating.can_spoil(repeating.placements(copies))
}

// No two of these columns are the same distance apart as two others, so they make 120 steps.
const ruler = [0, 1, 4, 11, 26, 32, 56, 68, 76, 115, 117, 134, 150, 163, 168, 177]

// Whatever stops a shape also stops a larger one that contains it.
test "a larger shape with more than 64 steps doesn't change the model's answer on a patch" (
  puzzle: Puzzle,
  copies: Copies,
) {
  if puzzle.points().is_empty() { return }
  top = List.filled_by(178, x => if ruler.has(x) { "x" } else { "." }).join("")
  turns = shape.Turns.from_name(copies.name) else panic("they have the same names")
  larger = shape.parse("{top}/{puzzle.drawing()}")
  shapes = shape.orientations(larger + shape.parse(puzzle.drawing()), turns)
  repeating = Puzzle { ..puzzle, repeats: true }
  area = fixtures.area_of(repeating)

  // A narrow patch has fewer, since it has no use for a step from a cell to its copy.
  if area.width > 2 { expect pair_masks.Steps.new(shapes, area).all.size > 64 }
  expect (defense_for(shapes, area) is not none)
    == repeating.can_spoil(repeating.placements(copies))
}

// Some of these are too hard for both searches, so it counts those that are settled.
test "it agrees with the plain search on boards, for wide shapes with more than 64 steps" {
  var rng = random.new(1), found = 0, denied = 0
  for round in 0..24 {
    area = board(11 + rng.below(2), 11)
    var shapes = List<shape.Shape>()
    while pair_masks.Steps.new(shapes, area).words_per_cell < 2 {
      var cells = List.filled_by(121, i => if i < 4 + round % 6 { u8('x') } else { u8('.') })
      rng.shuffle(edit cells)
      shapes += shapes_of(cells.chunks(11).map(row => row.utf8_lossy()).join("/"))
    }

    table = candidates.Candidates.new(placements.Placements.new(shapes, area))
    outcomes = [
      run(masks_for(shapes, area), 500_000).outcome,
      plain_search.run(table, 500_000).outcome,
    ]
    fixtures.expect_agreement(shapes, outcomes)
    found += Int(outcomes.all(outcome => outcome is :found(_)))
    denied += Int(outcomes.all(outcome => outcome is :impossible))
  }

  expect found >= 5 and denied >= 5
}

test "a pair's mirror images are ruled out with it" {
  expect search_for("xxxx./...xx", board(6, 6), 2_000_000).outcome is :impossible
}
