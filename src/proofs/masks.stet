// What the operations on words do to their bits.
part of masks

pub proof fn setting_a_bit(bits: u64, set: Int) {
  require 0 <= set < 64
  claim every bit in 0..64 {
    has_bit(bits | u64(1) << set, bit) == (bit == set or has_bit(bits, bit))
  }
}

// This is how each loop over a word's bits gets to the next.
pub proof fn lowest_bit(bits: u64) {
  require bits != 0
  claim has_bit(bits, bits.trailing_zeros()),
    bits.count_ones() == (bits & (bits - 1)).count_ones() + 1
  claim every bit in 0..64 {
    if has_bit(bits, bit) { bit >= bits.trailing_zeros() }
  }

  claim every bit in 0..64 {
    has_bit(bits & (bits - 1), bit) == (has_bit(bits, bit) and bit != bits.trailing_zeros())
  }
}

pub proof fn combining(a: u64, b: u64) {
  claim every bit in 0..64 { has_bit(a & b, bit) == (has_bit(a, bit) and has_bit(b, bit)) }
  claim every bit in 0..64 { has_bit(a | b, bit) == (has_bit(a, bit) or has_bit(b, bit)) }
  claim every bit in 0..64 { has_bit(a ^ b, bit) == (has_bit(a, bit) != has_bit(b, bit)) }
}

// Lists the numbers of a word's bits.
pub spec fn ones_of(at: Int, bits: u64) -> List<Int> {
  decreases bits
  claim result.size == bits.count_ones()
  claim every bit in result { has_bit(bits, bit - 64 * at) }
  claim every bit in 0..64 {
    if has_bit(bits, bit) { result.has(64 * at + bit) }
  }

  claim result.all_distinct(bit => bit)

  if bits == 0 { return [] }
  proof lowest_bit(bits)
  [64 * at + bits.trailing_zeros()] + ones_of(at, bits & (bits - 1))
}

// Lists the numbers of a mask's bits.
pub spec fn bit_list(mask: [Word]) -> List<Int> {
  claim every bit in result { is_in(mask, bit) }
  claim every bit: Int {
    if is_in(mask, bit) { result.has(bit) }
  }

  last = mask.last() else return []
  prove every bit: Int {
    if last.has(bit) {
      has_bit(last.bits, bit - 64 * last.at) and ones_of(last.at, last.bits).has(bit)
    }
  }

  bit_list(mask[..mask.size - 1]) + ones_of(last.at, last.bits)
}

proof fn adding_a_bit(word: Word, bit: Int) {
  require bit >= 0, word.at == bit / 64
  claim every other: Int {
    Word { at: word.at, bits: word.bits | u64(1) << (bit % 64) }.has(other)
      == (other == bit or word.has(other))
  }

  claim if ones_of(word.at, word.bits).all(other => other < bit) {
    ones_of(word.at, word.bits | u64(1) << (bit % 64)) == ones_of(word.at, word.bits) + [bit]
  }

  if ones_of(word.at, word.bits).all(other => other < bit) {
    adding_the_highest(word.at, word.bits, bit % 64)
  }
}

proof fn adding_the_highest(at: Int, bits: u64, set: Int) {
  require 0 <= set < 64,
    every bit in 0..64 {
      if has_bit(bits, bit) { bit < set }
    }

  claim ones_of(at, bits | u64(1) << set) == ones_of(at, bits) + [64 * at + set]
  decreases bits

  more = bits | u64(1) << set
  if bits == 0 {
    prove more.trailing_zeros() == set and more & (more - 1) == 0
  } else {
    lowest_bit(bits)
    prove more.trailing_zeros() == bits.trailing_zeros()
      and more & (more - 1) == (bits & (bits - 1)) | u64(1) << set
    adding_the_highest(at, bits & (bits - 1), set)
  }
}

spec fn have_added(before: [List<Word>], after: [List<Word>], bits: [Int], index: Int) -> Bool {
  after.size == before.size and every bit, column in after {
    every other: Int {
      is_in(column, other) == (is_in(before[bit], other) or (other == index and bits.has(bit)))
    }
  }
}
