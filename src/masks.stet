// Bitmasks of any width. Only the words that have a bit set are stored, so a small shape takes a
// few words however large the board is.

// Bits 64 * at to 64 * at + 63 of a mask.
pub data Word { at: u32, bits: u64 }

pub spec fn has_bit(bits: u64, bit: Int) -> Bool { 0 <= bit < 64 and (bits >> bit) & 1 == 1 }

pub proof fn setting_a_bit(bits: u64, set: Int) {
  require 0 <= set < 64
  claim every bit in 0..64 {
    has_bit(bits | u64(1) << set, bit) == (bit == set or has_bit(bits, bit))
  }
}

// This is how each loop over a word's bits gets to the next.
pub proof fn lowest_bit(bits: u64) {
  require bits != 0
  claim has_bit(bits, bits.trailing_zeros()),
    bits.count_ones() == (bits & (bits - 1)).count_ones() + 1
  claim every bit in 0..64 {
    if has_bit(bits, bit) { bit >= bits.trailing_zeros() }
  }

  claim every bit in 0..64 {
    has_bit(bits & (bits - 1), bit) == (has_bit(bits, bit) and bit != bits.trailing_zeros())
  }
}

pub proof fn combining(a: u64, b: u64) {
  claim every bit in 0..64 { has_bit(a & b, bit) == (has_bit(a, bit) and has_bit(b, bit)) }
  claim every bit in 0..64 { has_bit(a | b, bit) == (has_bit(a, bit) or has_bit(b, bit)) }
  claim every bit in 0..64 { has_bit(a ^ b, bit) == (has_bit(a, bit) != has_bit(b, bit)) }
}

pub spec fn Word.has(self, bit: Int) -> Bool {
  bit >= 0 and @at == bit / 64 and has_bit(@bits, bit % 64)
}

pub spec fn is_in(mask: [Word], bit: Int) -> Bool {
  any word in mask { word.has(bit) }
}

// This is for a mask that stores all of its words.
pub spec fn is_set(words: [u64], bit: Int) -> Bool {
  0 <= bit < 64 * words.size and has_bit(words[bit / 64], bit % 64)
}

// A list of masks, stored end to end. Mask i is words[starts[i]..starts[i + 1]].
pub type Masks { starts: List<Size>, pub readonly words: List<Word> }
  claim @starts.size > 0 and @starts[@starts.size - 1] == @words.size
  claim every j in 0..@starts.size, i in 0..=j { @starts[i] <= @starts[j] }

// Lists the masks.
pub spec fn Masks.rows(self) -> List<List<Word>> {
  opaque

  claim result.size == @size()
  claim every row in result, word in row { @words.has(word) }

  range_list(0, @starts.size - 1).map(i => @words[@starts[i]..@starts[i + 1]])
}

pub fn Masks.new() -> Masks {
  claim result.rows().is_empty()

  Masks { starts: [0], words: [] }
}

pub fn Masks.size(self) -> Int { @starts.size - 1 }

pub inline fn Masks.mask(self, index: Int) -> [Word] {
  claim 0 <= index < @rows().size and result == @rows()[index]

  @words[@starts[index]..@starts[index + 1]]
}

// Adds the mask that has these bits set. They have to be in ascending order.
pub fn Masks.push(edit self, bits: [Size]) {
  require bits.is_sorted()

  start = @words.size
  for bit in bits { add_bit(edit @words, start, bit) }
  @starts.push(@words.size)
}

// Adds a mask that has a word for each item. They may be in any order, but have to be different.
pub inline fn Masks.push_words<T>(edit self, items: [T], word_for: fn(T) -> Word) {
  claim @rows() == (old self).rows() + [@words[old @words.size..]]
  claim @words.size == old @words.size + items.size
  claim every i, item in items { @words[old @words.size + i] == word_for(item) }

  for at, item in items {
    invariant (old @words).is_prefix_of(@words), @words.size == old @words.size + at
    invariant every i in 0..at { @words[old @words.size + i] == word_for(items[i]) }

    @words.push(word_for(item))
  }

  @starts.push(@words.size)
}

// Swaps rows with columns: mask j of the result has bit i if mask i has bit j.
pub fn Masks.transposed(self, bit_count: Size) -> Masks {
  var columns = List.filled(bit_count, List<Word>())
  for index in 0..@size() {
    each_bit(@mask(index), bit => add_bit(edit columns[bit], 0, index))
  }

  var flipped = Masks.new()
  for column in take columns {
    flipped.words.extend(column)
    flipped.starts.push(flipped.words.size)
  }

  flipped
}

// Sets a bit in the mask that runs from `start` to the end of `words`. No higher bit may be set.
pub inline fn add_bit(edit words: List<Word>, start: Size, bit: Size) {
  word = word_of(bit)
  if words.size > start and words[words.size - 1].at == word.at {
    words[words.size - 1].bits |= word.bits
  } else {
    words.push(word)
  }
}

pub inline fn word_of(bit: Size) -> Word { Word { at: u32(bit / 64), bits: u64(1) << (bit % 64) } }

// Visits the number of each bit that's set, in ascending order.
pub inline fn Word.each_bit(self, visit: fn(Size)) {
  var remaining = @bits
  while remaining != 0 {
    visit(64 * Int(@at) + remaining.trailing_zeros())
    remaining &= remaining - 1
  }
}

pub inline fn each_bit(mask: [Word], visit: fn(Size)) {
  for word in mask { word.each_bit(visit) }
}

// Writes a mask in hexadecimal, with enough digits for `bit_count` bits.
pub fn hex(mask: [Word], bit_count: Int) -> Text {
  var digits = List.filled(bit_count.ceil_div(4), u8(0))
  each_bit(mask, bit => { digits[digits.size - 1 - bit / 4] |= u8(1) << (bit % 4) })
  digits.map(digit => "0123456789abcdef"[digit]).utf8_lossy()
}
