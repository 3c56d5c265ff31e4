// Short ways for tests to set up a problem, and to check its answers.
import random
import ./candidates { Candidates }
import ./defense { Defense, Pairing }
import ./grid { Area, Cell }
import ./model { Mark, Point, Puzzle, Setup }
import ./outcome { Outcome }
import ./pair_masks { PairMasks, Steps }
import ./placements { Placements }
import ./shape { Shape }

pub fn board(width: Int, height: Int) -> Area { Area { kind: :board, width, height } }

pub fn patch(width: Int, height: Int) -> Area { Area { kind: :patch, width, height } }

pub fn area_of(puzzle: Puzzle) -> Area {
  if puzzle.repeats {
    patch(puzzle.width, puzzle.height)
  } else {
    board(puzzle.width, puzzle.height)
  }
}

pub fn shapes_of(drawing: Str) -> List<Shape> { shape.orientations(shape.parse(drawing), :all) }

pub fn table_for(drawing: Str, area: Area) -> Candidates {
  Candidates.new(Placements.new(shapes_of(drawing), area))
}

pub fn masks_for(shapes: [Shape], area: Area) -> PairMasks {
  PairMasks.new(shapes, area, Steps.new(shapes, area))
}

// Each pair is written as [x, y, x, y].
pub fn pairing_of(area: Area, pairs: [[Int; 4]]) -> Pairing {
  var pairing = Pairing.new(area)
  for [x1, y1, x2, y2] in pairs { pairing.join(Cell { x: x1, y: y1 }, Cell { x: x2, y: y2 }) }
  pairing
}

// Compares several methods' outcomes for one area. A wrong pairing fails its check, and a wrong
// denial meets another method's pairing.
pub fn expect_agreement(shapes: [Shape], outcomes: [Outcome]) {
  for outcome in outcomes {
    :found(pairing) = outcome else continue
    expect Defense.check(shapes, pairing) is not none
    expect not outcomes.has(:impossible)
  }
}

// Scatters the cells over a rectangle that's 4 wide and 3 high.
pub fn random_drawing(edit rng: random.Rng, cell_count: Size) -> Text {
  var cells = List.filled_by(12, i => if i < cell_count { u8('x') } else { u8('.') })
  rng.shuffle(edit cells)
  cells.chunks(4).map(row => row.utf8_lossy()).join("/")
}

// Joins free cells that are at most `reach` apart each way.
pub fn random_pairing(edit rng: random.Rng, tile: Area, reach: Int) -> Pairing {
  var pairing = Pairing.new(tile)
  for _ in 0..tile.cell_count() {
    a = tile.cell_at(rng.below(tile.cell_count()))
    b = Cell { x: a.x + rng.below(2 * reach + 1) - reach, y: a.y + rng.below(reach + 1) }
    is_free = pairing.partner(a) is none and pairing.partner(b) is none
    if tile.has(b) and tile.index_of(a) != tile.index_of(b) and is_free { pairing.join(a, b) }
  }

  pairing
}

// Scatters a shape's cells and some stones. Most boards are large enough for the shape.
pub fn random_setup(seed: u64) -> Setup {
  var rng = random.new(seed), gaps = [[true; 3]; 3], marks = [[Mark.free; 4]; 4]
  for _ in 0..2 + rng.below(7) { gaps[rng.below(3)][rng.below(3)] = false }
  sides = [1, 2, 3, 3, 4, 4, 4, 4]
  (width, height) = (sides[rng.below(8)], sides[rng.below(8)])
  for _ in 0..1 + rng.below([3, 6, 30][rng.below(3)]) {
    marks[rng.below(height)][rng.below(width)] = [Mark.builder, :defender][rng.below(2)]
  }

  Setup { puzzle: Puzzle { gaps, width, height, repeats: false }, marks }
}

pub fn with_stones(take area: Area, builder: [Point], defender: [Point]) -> Area {
  for (x, y) in builder { area.stones.place(:builder, Cell { x, y }) }
  for (x, y) in defender { area.stones.place(:defender, Cell { x, y }) }
  area
}

pub fn position_of(setup: Setup) -> Area {
  with_stones(area_of(setup.puzzle), setup.cells(:builder), setup.cells(:defender))
}

// Gives each player up to this many cells.
pub fn with_random_stones(
  take area: Area,
  edit rng: random.Rng,
  builder: Int,
  defender: Int,
) -> Area {
  for number in 0..builder + defender {
    cell = area.cell_at(rng.below(area.cell_count()))
    if area.owner(cell) is not none { continue }
    area.stones.place(if number < builder { :builder } else { :defender }, cell)
  }

  area
}
