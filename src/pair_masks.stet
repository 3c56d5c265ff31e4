// Every winning placement, as a bitmask of the pairs that it contains.
//
// A pair is its first cell in reading order, and a step from there. Each cell has a word with a bit
// for each step, or several words if there are more than 64 steps. So all the placements of a shape
// have the same few words, at different cells, and nothing has to be looked up to list them.
import ./defense { Pairing, Step, has_any_room }
import ./denial { defends, index_at, is_forward, shifted, step_of }
import ./grid { Area, Cell }
import ./masks { Masks, Word, has_bit, is_in, is_set }
import ./shape { Shape }
import ./symmetry { Symmetry, is_symmetry, mirror_step }

part proofs/pair_masks

// This keeps the number of every word, and of every placement's options, within 32 bits.
pub const max_entries = 1 << 31

// The numbers of a cell and a step. On a patch, it stands for all of the pair's copies.
pub data Pair { first: u32, step: u32 }

// A map from steps to their numbers. Most steps are short, and are kept in a table that needs no
// hashing. An entry there is one more than the number, or 0 if there's none.
type StepNumbers { short: [u32; 128] = [0; 128], long: Map<Step, u32> = Map() }

inline fn short_place(step: Step) -> Size? {
  if -8 <= step.dx < 8 and 0 <= step.dy < 8 { 16 * Int(step.dy) + Int(step.dx) + 8 } else { none }
}

inline fn StepNumbers.get(self, step: Step) -> u32? {
  place = short_place(step) else return @long.get(step)
  if @short[place] == 0 { none } else { @short[place] - 1 }
}

fn StepNumbers.put(edit self, step: Step, number: u32) {
  claim every other: Step {
    @get(other) == if other == step { some(number) } else { (old self).get(other) }
  }

  if short_place(step) is some(place) { @short[place] = number + 1 } else { @long[step] = number }
}

// The steps that join two cells of a shape, numbered from 0. The words hold `per_word` of them.
pub type Steps {
  pub readonly all: List<Step>,
  numbers: StepNumbers,
  pub readonly per_word: Size,
  pub readonly words_per_cell: Size,
}
  claim are_numbered(@all, @numbers)
  claim @per_word == min(@all.size, 64) and @words_per_cell == @all.size.ceil_div(64)

spec fn are_numbered(all: [Step], numbers: StepNumbers) -> Bool {
  (every number, step in all {
    is_forward(step) and numbers.get(step) is some(found) and found == number
  })
    and every step: Step {
      if numbers.get(step) is some(number) { all.get(number) == step }
    }
}

// Says whether the list has the way from a to b, or has no use for it.
spec fn has_step(all: [Step], area: Area, a: Cell, b: Cell) -> Bool {
  ((b.x - a.x) % area.width == 0 and (b.y - a.y) % area.height == 0)
    or any step in all { step.dx == b.x - a.x and step.dy == b.y - a.y }
}

spec fn has_steps(all: [Step], area: Area, shape: Shape, count: Int) -> Bool {
  every i in 0..min(count, shape.cells.size), j in i + 1..shape.cells.size {
    has_step(all, area, shape.cells[i], shape.cells[j])
  }
}

pub spec fn Steps.serve(self, shapes: [Shape], area: Area) -> Bool {
  every shape in shapes {
    if has_any_room(area, shape) { has_steps(@all, area, shape, shape.cells.size) }
  }
}

// Returns the number of the pair's bit.
pub spec fn Steps.bit(self, pair: Pair) -> Int { 64 * (pair.first * @words_per_cell) + pair.step }

pub spec fn Steps.is_pair(self, pair: Pair, area: Area) -> Bool {
  pair.first < area.width * area.height and pair.step < @all.size
}

pub spec fn Steps.second_of(self, pair: Pair, area: Area) -> Int {
  step = @all.get(pair.step) else defense.unpaired
  shifted(area, pair.first, step.dx, step.dy)
}

pub spec fn Steps.is_used(self, pair: Pair, pairing: Pairing) -> Bool {
  @is_pair(pair, pairing.area) and step_of(pairing, pair.first) == @all[pair.step]
}

// Every pairing that defends the shapes uses one of the mask's pairs.
pub spec fn Steps.is_needed(self, mask: [Word], shapes: [Shape], area: Area) -> Bool {
  opaque

  every pairing: Pairing {
    if defends(pairing, shapes, area) {
      any pair: Pair { @is_used(pair, pairing) and is_in(mask, @bit(pair)) }
    }
  }
}

// A cell that was paired with its own copy would be in two pairs, one on each side.
fn joins_copies(step: Step, area: Area) -> Bool {
  Int(step.dx) % area.width == 0 and Int(step.dy) % area.height == 0
}

pub fn Steps.new(shapes: [Shape], area: Area) -> Steps {
  claim result.serve(shapes, area)

  var all = List<Step>(), numbers = StepNumbers {}
  for at, shape in shapes {
    invariant every done in shapes[..at] {
      if has_any_room(area, done) { has_steps(all, area, done, done.cells.size) }
    }

    if not has_any_room(area, shape) { continue }
    spec before = all
    for i, a in shape.cells {
      invariant are_numbered(all, numbers), before.is_prefix_of(all), has_steps(all, area, shape, i)

      spec earlier = all
      for j, b in shape.cells[i + 1..] {
        invariant are_numbered(all, numbers), earlier.is_prefix_of(all)
        invariant every done in i + 1..i + 1 + j { has_step(all, area, a, shape.cells[done]) }

        step = Step.between(a, b)
        if numbers.get(step) is not none or joins_copies(step, area) { continue }
        numbers.put(step, u32(all.size))
        all.push(step)
      }
    }
  }

  Steps { per_word: min(all.size, 64), words_per_cell: all.size.ceil_div(64), all, numbers }
}

// A table with an entry for each pair has this many for each cell.
pub inline fn Steps.per_cell(self) -> Size { @per_word * @words_per_cell }

pub fn Steps.number_of(self, step: Step) -> u32 {
  claim @all.get(result) == step

  @numbers.get(step) else panic("the step joins two cells of a shape")
}

// One word of a shape's mask: the pairs that start at this offset from its corner.
data Piece { offset: Cell, part: Size, bits: u64 }

// On a patch, the cells of a shape that are copies of each other share their pieces.
fn pieces_of(shape: Shape, steps: Steps, area: Area) -> List<Piece> {
  claim if has_any_room(area, shape) { has_pieces(result, steps, area, shape, shape.cells.size) }

  var offsets = List<Cell>(), pieces = List<Piece>()
  if not has_any_room(area, shape) { return pieces }
  for i, a in shape.cells {
    invariant are_in_rows(pieces, offsets, steps.words_per_cell),
      has_pieces(pieces, steps, area, shape, i)

    spec before = pieces
    offset = Cell { x: a.x % area.width, y: a.y % area.height }
    row = offsets.find(offset) else offsets.size
    if row == offsets.size {
      offsets.push(offset)
      for part in 0..steps.words_per_cell {
        invariant pieces
          == before + range_list(0, part).map(done => Piece { offset, part: done, bits: 0 })

        pieces.push(Piece { offset, part, bits: 0 })
      }
    }

    for j, b in shape.cells[i + 1..] {
      invariant are_in_rows(pieces, offsets, steps.words_per_cell), only_grow(before, pieces)
      invariant every done in i + 1..i + 1 + j {
        has_piece(pieces, steps, area, a, shape.cells[done])
      }

      number = steps.numbers.get(Step.between(a, b)) else continue
      pieces[row * steps.words_per_cell + number / 64].bits |= u64(1) << (number % 64)
    }
  }

  pieces.retain(piece => piece.bits != 0)
  pieces
}

pub type PairMasks {
  pub readonly shapes: [Shape],
  pub readonly area: Area,
  pub readonly steps: Steps,
  pub readonly inside: Masks,       // for each placement, the pairs that it contains
  pub readonly useful: List<u64>,   // the pairs that some placement contains
  pub readonly seconds: List<u32>,  // for each useful pair's slot, its second cell
  firsts: List<u32>,                // for each cell and step, the cell from which it leads there
}
  claim every mask in @inside.rows() { @steps.is_needed(mask, @shapes, @area) }
  claim every word in @inside.words {
    every bit in 0..64 {
      if has_bit(word.bits, bit) { is_set(@useful, 64 * word.at + bit) }
    }
  }
  claim are_linked(@seconds, @firsts, @steps, @area, @steps.all.size, 0)

pub fn PairMasks.new(shapes: [Shape], area: Area, take steps: Steps) -> PairMasks {
  proved require steps.serve(shapes, area)
  claim result.shapes == shapes, result.area == area

  inside = list_placements(shapes, area, steps)
  var useful = List.filled(area.cell_count() * steps.words_per_cell, u64(0))
  for word in inside.words { useful[word.at] |= word.bits }

  per_cell = steps.per_cell()
  var seconds = List.filled(area.cell_count() * per_cell, u32(0)), firsts = copy seconds
  for number, step in steps.all {
    // The edges wrap around on a board too. That only makes up pairs that aren't useful.
    (dx, dy) = (Int(step.dx).floor_mod(area.width), Int(step.dy).floor_mod(area.height))
    for y in 0..area.height {
      for x in 0..area.width {
        // The entries so far lead to the right cells, in both directions.
        invariant are_linked(seconds, firsts, steps, area, number, y * area.width + x)

        (first, second) = (y * area.width + x, wrapped_index(area, x + dx, y + dy))
        proof wrapping(area, x, y, step.dx, step.dy)
        proof linking(seconds, firsts, steps, area, number, first, second)
        seconds[first * per_cell + number] = u32(second)
        firsts[second * per_cell + number] = u32(first)
      }
    }
  }

  PairMasks { shapes, area, steps, inside, useful, seconds, firsts }
}

// This is Area.index_of without its divisions, for a cell in the area or in the next copy of it.
inline fn wrapped_index(area: Area, x: Int, y: Int) -> Int {
  claim if 0 <= x < 2 * area.width and 0 <= y < 2 * area.height { result == index_at(area, x, y) }

  column = if x < area.width { x } else { x - area.width }
  row = if y < area.height { y } else { y - area.height }
  row * area.width + column
}

inline fn Piece.placed(self, x: Int, y: Int, area: Area, steps: Steps) -> Word {
  cell = wrapped_index(area, x + @offset.x, y + @offset.y)
  Word { at: u32(cell * steps.words_per_cell + @part), bits: @bits }
}

fn list_placements(shapes: [Shape], area: Area, steps: Steps) -> Masks {
  proved require steps.serve(shapes, area)
  claim every mask in result.rows() { steps.is_needed(mask, shapes, area) }

  pieces = shapes.map(shape => pieces_of(shape, steps, area))
  var inside = Masks.new()
  for y in 0..area.height {
    for x in 0..area.width {
      for number, shape in shapes {
        if not defense.is_winning(area, shape, Cell { x, y }) { continue }
        spec start = inside.words.size
        inside.push_words(pieces[number], piece => piece.placed(x, y, area, steps))

        proof placing(inside.words[start..], pieces[number], steps, shapes, area, shape, x, y)
      }
    }
  }

  inside
}

// Returns the pair's place in a table that has an entry for each.
pub inline fn PairMasks.slot(self, pair: Pair) -> Size {
  claim if @steps.is_pair(pair, @area) {
    (@seconds.get(result) else 0) == @steps.second_of(pair, @area)
  }

  Int(pair.first) * @steps.per_cell() + Int(pair.step)
}

pub inline fn PairMasks.bit_of(self, pair: Pair) -> Word {
  claim every bit: Int { result.has(bit) == (bit == @steps.bit(pair)) }

  at = Int(pair.first) * @steps.words_per_cell + Int(pair.step / 64)
  Word { at: u32(at), bits: u64(1) << (pair.step % 64) }
}

// Returns the pair that the word's lowest bit stands for.
pub fn PairMasks.lowest_in(self, word: Word) -> Pair {
  claim @steps.bit(result) == 64 * word.at + word.bits.trailing_zeros()
  claim if word.bits != 0 { result.step < 64 * @steps.words_per_cell }

  (first, part) = (Int(word.at) / @steps.words_per_cell, Int(word.at) % @steps.words_per_cell)
  Pair { first: u32(first), step: u32(64 * part + word.bits.trailing_zeros()) }
}

// Each pair in the word has this cell.
pub spec fn PairMasks.all_touch(self, word: Word, cell: Int) -> Bool {
  opaque

  every pair: Pair {
    if @steps.is_pair(pair, @area) and word.has(@steps.bit(pair)) {
      pair.first == cell or @steps.second_of(pair, @area) == cell
    }
  }
}

// Visits the words of a mask that has every pair that uses the cell, and no other useful one.
pub inline fn PairMasks.each_touching(self, cell: u32, visit: fn(Word)) {
  require cell < @area.cell_count()

  for part in 0..@steps.words_per_cell {
    word = Word { at: u32(Int(cell) * @steps.words_per_cell + part), bits: u64.max_value() }
    visit(word)
  }

  for step, first in @firsts.chunk(cell, @steps.per_cell())[..@steps.all.size] {
    word = @bit_of(Pair { first, step: u32(step) })
    prove first == entry(@firsts, @steps, cell, step)
    proof all_end_at(self, word, cell, Pair { first, step: u32(step) })
    visit(word)
  }
}

// Returns the pair's two cells, with the first in the area itself.
fn PairMasks.cells_of(self, pair: Pair) -> (Cell, Cell) {
  (first, step) = (@area.cell_at(pair.first), @steps.all[pair.step])
  (first, Cell { x: first.x + step.dx, y: first.y + step.dy })
}

// If a pairing uses the image, then its own mirror image uses the pair.
pub spec fn PairMasks.is_image(self, pair: Pair, symmetry: Symmetry, image: Pair) -> Bool {
  opaque

  every pairing: Pairing {
    if defends(pairing, @shapes, @area) and @steps.is_used(image, pairing) {
      @steps.is_used(pair, symmetry.mirror(pairing))
    }
  }
}

// Returns the pair that one of the area's symmetries carries this one to.
pub fn PairMasks.image(self, pair: Pair, symmetry: Symmetry) -> Pair {
  require pair.first < @area.cell_count()
  claim if is_symmetry(@shapes, @area, symmetry) { @is_image(pair, symmetry, result) }

  (a, b) = @cells_of(pair)
  var first = symmetry.move(a, @area.width, @area.height)
  var second = symmetry.move(b, @area.width, @area.height)
  if (second.y, second.x) < (first.y, first.x) { swap(edit first, edit second) }
  step = @steps.number_of(Step.between(first, second))
  image = Pair { first: u32(@area.index_of(first)), step }
  prove every pairing: Pairing {
    if is_symmetry(@shapes, @area, symmetry)
        and defends(pairing, @shapes, @area)
        and @steps.is_used(image, pairing) {
      @steps.is_used(pair, symmetry.mirror(pairing))
    }
  } by {
    either_end(pairing, @shapes, first.x, first.y, second.x, second.y)
    mirror_step(pairing, @shapes, symmetry, a.x, a.y)
    prove step_of(symmetry.mirror(pairing), pair.first)
      == defense.step_at(symmetry.mirror(pairing), a.x, a.y)
  }

  image
}

pub fn PairMasks.pairing(self, chosen: [Pair]) -> Pairing {
  var pairing = Pairing.new(@area)
  for pair in chosen {
    (first, second) = @cells_of(pair)
    pairing.join(first, second)
  }

  pairing
}
