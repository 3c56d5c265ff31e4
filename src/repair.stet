// A local search, which finds many pairings that are out of the complete search's reach. It can't
// show that there is none.
//
// It keeps a set of disjoint pairs. Each move picks a placement that's still open and puts a pair
// in it, dropping any pairs that are in the way. A placement gains weight whenever there's no good
// way to spoil it, until it's worth the damage.
import random
import ./candidates { Candidates }
import ./masks
import ./outcome { Report }
import ./work { Work }

// A score is only an estimate, so the best-looking moves can go round in circles. A random move
// breaks out of them.
const moves_per_random_one = 50

// The spoilers are the chosen pairs that the placement contains. Their numbers are combined with
// xor, so when there's only one, that's its number.
type Cover { weight: Int = 1, spoiler_count: u32 = 0, spoilers: u32 = 0, slot: Size }

type Repair {
  table: read Candidates,
  covers: List<Cover>,   // for each placement
  open: List<Size>,      // the placements that have no spoiler, each at its cover's slot
  open_bits: List<u64>,  // the same, as a mask
  holders: List<u32?>,   // for each cell, the chosen pair that uses it
  losses: List<Int>,     // for each chosen pair, the weight of the placements that only it spoils
  newest: u32? = none,
  rng: random.Rng,
  tests: Int = 0,
}

// Gives up at the first move after it has made `effort` mask tests.
pub fn run(table: Candidates, effort: Int, seed: u64) -> Report {
  claim result.outcome is not :impossible

  count = table.inside.size()
  var repair = Repair {
    table,
    covers: List.filled_by(count, slot => Cover { slot }),
    open: List.filled_by(count, placement => placement),
    open_bits: List.filled(count.ceil_div(64), u64.max_value()),
    holders: List.filled(table.area.cell_count(), none),
    losses: List.filled(table.pairs.size, 0),
    rng: random.new(seed),
  }

  while not repair.open.is_empty() {
    if repair.tests >= effort {
      return Report { outcome: :out_of_effort, spent: Work { tests: repair.tests } }
    }

    repair.move()
  }

  repair.drop_needless_pairs()
  chosen = repair.holders.filter_map(holder => holder.map(pair => Size(pair)))
  Report { outcome: :found(table.pairing(chosen)), spent: Work { tests: repair.tests } }
}

simd fn Repair.move(edit self) {
  placement = @open[@rng.below(@open.size)]
  var best: u32? = none, best_score = Int.min_value(), ties = 0
  is_random = @rng.below(moves_per_random_one) == 0
  @tests += 1
  masks.each_bit(@table.inside.mask(placement), number => {
    pair = @table.pairs[number]
    (a, b) = (@holders[pair.first], @holders[pair.second])

    // Dropping the last move's pair would often just undo that move.
    if @newest is not none and (a == @newest or b == @newest) { return }
    loss = @loss(a) + (if a == b { 0 } else { @loss(b) })
    score = if is_random { 0 } else { @gain(number) - loss }
    if score < best_score { return }
    ties = if score == best_score { ties + 1 } else { 1 }
    if ties == 1 or @rng.below(ties) == 0 { (best, best_score) = (u32(number), score) }
  })

  if best_score <= 0 { @covers[placement].weight += 1 }
  @newest = best
  if best is some(number) { @choose(number) }
}

// Returns the weight of the open placements that the pair would spoil.
inline fn Repair.gain(edit self, pair: Size) -> Int {
  var gain = 0
  for word in @table.spoiled.mask(pair) {
    @tests += 1
    masks.Word { at: word.at, bits: word.bits & @open_bits[word.at] }.each_bit(placement => {
      gain += @covers[placement].weight
      @tests += 1
    })
  }

  gain
}

inline fn Repair.loss(self, holder: u32?) -> Int {
  if holder is some(pair) { @losses[pair] } else { 0 }
}

fn Repair.choose(edit self, number: u32) {
  pair = @table.pairs[number]
  for cell in [pair.first, pair.second] {
    if @holders[cell] is some(holder) { @drop(holder) }
    @holders[cell] = number
  }

  masks.each_bit(@table.spoiled.mask(number), placement => {
    @tests += 1
    cover = @covers[placement]
    @covers[placement].spoiler_count += 1
    @covers[placement].spoilers ^= number
    if cover.spoiler_count == 1 { @losses[cover.spoilers] -= cover.weight }
    if cover.spoiler_count == 0 {
      @losses[number] += cover.weight
      @close(placement)
    }
  })
}

fn Repair.drop(edit self, number: u32) {
  pair = @table.pairs[number]
  for cell in [pair.first, pair.second] { @holders[cell] = none }
  @losses[number] = 0
  masks.each_bit(@table.spoiled.mask(number), placement => {
    @tests += 1
    @covers[placement].spoiler_count -= 1
    @covers[placement].spoilers ^= number
    cover = @covers[placement]
    if cover.spoiler_count == 1 { @losses[cover.spoilers] += cover.weight }
    if cover.spoiler_count == 0 { @reopen(placement) }
  })
}

// Fewer pairs are easier to check.
fn Repair.drop_needless_pairs(edit self) {
  for cell in 0..@holders.size {
    if @holders[cell] is some(pair) and @losses[pair] == 0 { @drop(pair) }
  }
}

fn Repair.close(edit self, placement: Size) {
  slot = @covers[placement].slot
  @covers[@open[@open.size - 1]].slot = slot
  _ = @open.swap_remove(slot)
  word = masks.word_of(placement)
  @open_bits[word.at] &= ~word.bits
}

fn Repair.reopen(edit self, placement: Size) {
  @covers[placement].slot = @open.size
  @open.push(placement)
  word = masks.word_of(placement)
  @open_bits[word.at] |= word.bits
}
