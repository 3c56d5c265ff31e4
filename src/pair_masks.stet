// Every winning placement, as a bitmask of the pairs that it contains.
//
// A pair is its first cell in reading order, and a step from there. Each cell has a word with a bit
// for each step, or several words if there are more than 64 steps. So all the placements of a shape
// have the same few words, at different cells, and nothing has to be looked up to list them.
import ./defense { Pairing, Step }
import ./grid { Area, Cell }
import ./masks { Masks, Word }
import ./shape { Shape }
import ./symmetry { Symmetry }

// This keeps the number of every word, and of every placement's options, within 32 bits.
pub const max_entries = 1 << 31

// The numbers of a cell and a step. On a patch, it stands for all of the pair's copies.
pub data Pair { first: u32, step: u32 }

// A map from steps to their numbers. Most steps are short, and are kept in a table that needs no
// hashing. An entry there is one more than the number, or 0 if there's none.
type StepNumbers { short: [u32; 128] = [0; 128], long: Map<Step, u32> = Map() }

inline fn short_place(step: Step) -> Size? {
  if -8 <= step.dx < 8 and 0 <= step.dy < 8 { 16 * Int(step.dy) + Int(step.dx) + 8 } else { none }
}

inline fn StepNumbers.get(self, step: Step) -> u32? {
  place = short_place(step) else return @long.get(step)
  if @short[place] == 0 { none } else { @short[place] - 1 }
}

fn StepNumbers.put(edit self, step: Step, number: u32) {
  if short_place(step) is some(place) { @short[place] = number + 1 } else { @long[step] = number }
}

// The steps that join two cells of a shape, numbered from 0. The words hold `per_word` of them.
pub type Steps {
  pub readonly all: List<Step>,
  numbers: StepNumbers,
  pub readonly per_word: Size,
  pub readonly words_per_cell: Size,
}

fn fits(shape: Shape, area: Area) -> Bool {
  area.kind == :patch or (shape.width <= area.width and shape.height <= area.height)
}

// A cell that was paired with its own copy would be in two pairs, one on each side.
fn joins_copies(step: Step, area: Area) -> Bool {
  Int(step.dx) % area.width == 0 and Int(step.dy) % area.height == 0
}

pub fn Steps.new(shapes: [Shape], area: Area) -> Steps {
  var all = List<Step>(), numbers = StepNumbers {}
  for shape in shapes {
    if not fits(shape, area) { continue }
    for i, a in shape.cells {
      for b in shape.cells[i + 1..] {
        step = Step.between(a, b)
        if numbers.get(step) is not none or joins_copies(step, area) { continue }
        numbers.put(step, u32(all.size))
        all.push(step)
      }
    }
  }

  Steps { per_word: min(all.size, 64), words_per_cell: all.size.ceil_div(64), all, numbers }
}

// A table with an entry for each pair has this many for each cell.
pub inline fn Steps.per_cell(self) -> Size { @per_word * @words_per_cell }

pub fn Steps.number_of(self, step: Step) -> u32 {
  @numbers.get(step) else panic("the step joins two cells of a shape")
}

// One word of a shape's mask: the pairs that start at this offset from its corner.
data Piece { offset: Cell, part: Size, bits: u64 }

// On a patch, the cells of a shape that are copies of each other share their pieces.
fn pieces_of(shape: Shape, steps: Steps, area: Area) -> List<Piece> {
  var offsets = List<Cell>(), pieces = List<Piece>()
  if not fits(shape, area) { return pieces }
  for i, a in shape.cells {
    offset = Cell { x: a.x % area.width, y: a.y % area.height }
    row = offsets.find(offset) else offsets.size
    if row == offsets.size {
      offsets.push(offset)
      for part in 0..steps.words_per_cell { pieces.push(Piece { offset, part, bits: 0 }) }
    }

    for b in shape.cells[i + 1..] {
      number = steps.numbers.get(Step.between(a, b)) else continue
      pieces[row * steps.words_per_cell + number / 64].bits |= u64(1) << (number % 64)
    }
  }

  pieces.retain(piece => piece.bits != 0)
  pieces
}

pub type PairMasks {
  pub readonly shapes: [Shape],
  pub readonly area: Area,
  pub readonly steps: Steps,
  pub readonly inside: Masks,       // for each placement, the pairs that it contains
  pub readonly useful: List<u64>,   // the pairs that some placement contains
  pub readonly seconds: List<u32>,  // for each useful pair's slot, its second cell
  firsts: List<u32>,                // for each cell and step, the cell from which it leads there
}

pub fn PairMasks.new(shapes: [Shape], area: Area, take steps: Steps) -> PairMasks {
  inside = list_placements(shapes, area, steps)
  var useful = List.filled(area.cell_count() * steps.words_per_cell, u64(0))
  for word in inside.words { useful[word.at] |= word.bits }

  per_cell = steps.per_cell()
  var seconds = List.filled(area.cell_count() * per_cell, u32(0)), firsts = copy seconds
  for number, step in steps.all {
    // The edges wrap around on a board too. That only makes up pairs that aren't useful.
    (dx, dy) = (Int(step.dx).floor_mod(area.width), Int(step.dy).floor_mod(area.height))
    for y in 0..area.height {
      for x in 0..area.width {
        (first, second) = (y * area.width + x, wrapped_index(area, x + dx, y + dy))
        seconds[first * per_cell + number] = u32(second)
        firsts[second * per_cell + number] = u32(first)
      }
    }
  }

  PairMasks { shapes, area, steps, inside, useful, seconds, firsts }
}

// This is Area.index_of without its divisions, for a cell in the area or in the next copy of it.
inline fn wrapped_index(area: Area, x: Int, y: Int) -> Int {
  column = if x < area.width { x } else { x - area.width }
  row = if y < area.height { y } else { y - area.height }
  row * area.width + column
}

fn list_placements(shapes: [Shape], area: Area, steps: Steps) -> Masks {
  pieces = shapes.map(shape => pieces_of(shape, steps, area))
  var inside = Masks.new()
  for y in 0..area.height {
    for x in 0..area.width {
      for number, shape in shapes {
        if not area.has(Cell { x: x + shape.width - 1, y: y + shape.height - 1 }) { continue }
        inside.push_words(pieces[number], piece => {
          cell = wrapped_index(area, x + piece.offset.x, y + piece.offset.y)
          Word { at: u32(cell * steps.words_per_cell + piece.part), bits: piece.bits }
        })
      }
    }
  }

  inside
}

// Returns the pair's place in a table that has an entry for each.
pub inline fn PairMasks.slot(self, pair: Pair) -> Size {
  Int(pair.first) * @steps.per_cell() + Int(pair.step)
}

pub inline fn PairMasks.bit_of(self, pair: Pair) -> Word {
  at = Int(pair.first) * @steps.words_per_cell + Int(pair.step / 64)
  Word { at: u32(at), bits: u64(1) << (pair.step % 64) }
}

// Returns the pair that the word's lowest bit stands for.
pub fn PairMasks.lowest_in(self, word: Word) -> Pair {
  (first, part) = (Int(word.at) / @steps.words_per_cell, Int(word.at) % @steps.words_per_cell)
  Pair { first: u32(first), step: u32(64 * part + word.bits.trailing_zeros()) }
}

// Visits the words of a mask that has every pair that uses the cell, and no other useful one.
pub inline fn PairMasks.each_touching(self, cell: u32, visit: fn(Word)) {
  for part in 0..@steps.words_per_cell {
    visit(Word { at: u32(Int(cell) * @steps.words_per_cell + part), bits: u64.max_value() })
  }

  for step, first in @firsts.chunk(cell, @steps.per_cell())[..@steps.all.size] {
    visit(@bit_of(Pair { first, step: u32(step) }))
  }
}

// Returns the pair's two cells, with the first in the area itself.
fn PairMasks.cells_of(self, pair: Pair) -> (Cell, Cell) {
  (first, step) = (@area.cell_at(pair.first), @steps.all[pair.step])
  (first, Cell { x: first.x + step.dx, y: first.y + step.dy })
}

// Returns the pair that one of the area's symmetries carries this one to.
pub fn PairMasks.image(self, pair: Pair, symmetry: Symmetry) -> Pair {
  (a, b) = @cells_of(pair)
  var first = symmetry.move(a, @area.width, @area.height)
  var second = symmetry.move(b, @area.width, @area.height)
  if (second.y, second.x) < (first.y, first.x) { swap(edit first, edit second) }
  Pair { first: u32(@area.index_of(first)), step: @steps.number_of(Step.between(first, second)) }
}

pub fn PairMasks.pairing(self, chosen: [Pair]) -> Pairing {
  var pairing = Pairing.new(@area)
  for pair in chosen {
    (first, second) = @cells_of(pair)
    pairing.join(first, second)
  }

  pairing
}
