// Bitmasks of any width. Only the words that have a bit set are stored, so a small shape takes a
// few words however large the board is.

part proofs/masks

// Bits 64 * at to 64 * at + 63 of a mask.
pub data Word { at: u32, bits: u64 }

pub spec fn has_bit(bits: u64, bit: Int) -> Bool { 0 <= bit < 64 and (bits >> bit) & 1 == 1 }

pub spec fn Word.has(self, bit: Int) -> Bool {
  bit >= 0 and @at == bit / 64 and has_bit(@bits, bit % 64)
}

pub spec fn is_in(mask: [Word], bit: Int) -> Bool {
  any word in mask { word.has(bit) }
}

// This is for a mask that stores all of its words.
pub spec fn is_set(words: [u64], bit: Int) -> Bool {
  0 <= bit < 64 * words.size and has_bit(words[bit / 64], bit % 64)
}

// A list of masks, stored end to end. Mask i is words[starts[i]..starts[i + 1]].
pub type Masks { starts: List<Size>, pub readonly words: List<Word> }
  claim @starts.size > 0 and @starts[@starts.size - 1] == @words.size
  claim every j in 0..@starts.size, i in 0..=j { @starts[i] <= @starts[j] }

// Lists the masks.
pub spec fn Masks.rows(self) -> List<List<Word>> {
  opaque

  claim result.size == @size()
  claim every row in result, word in row { @words.has(word) }

  range_list(0, @starts.size - 1).map(i => @words[@starts[i]..@starts[i + 1]])
}

pub fn Masks.new() -> Masks {
  claim result.rows().is_empty()

  Masks { starts: [0], words: [] }
}

pub fn Masks.size(self) -> Int { @starts.size - 1 }

pub inline fn Masks.mask(self, index: Int) -> [Word] {
  claim 0 <= index < @rows().size and result == @rows()[index]

  @words[@starts[index]..@starts[index + 1]]
}

// Adds the mask that has these bits set. They have to be in ascending order.
pub fn Masks.push(edit self, bits: [Size]) {
  require bits.is_sorted()
  claim @rows() == (old self).rows() + [@words[old @words.size..]]
  claim every bit: Int {
    is_in(@words[old @words.size..], bit) == bits.any(set => set == bit)
  }

  start = @words.size
  for bit in bits { add_bit(edit @words, start, bit) }

  @starts.push(@words.size)
}

// Adds a mask that has a word for each item. They may be in any order, but have to be different.
pub inline fn Masks.push_words<T>(edit self, items: [T], word_for: fn(T) -> Word) {
  claim @rows() == (old self).rows() + [@words[old @words.size..]]
  claim @words.size == old @words.size + items.size
  claim every i, item in items { @words[old @words.size + i] == word_for(item) }

  for at, item in items {
    invariant (old @words).is_prefix_of(@words), @words.size == old @words.size + at
    invariant every i in 0..at { @words[old @words.size + i] == word_for(items[i]) }

    @words.push(word_for(item))
  }

  @starts.push(@words.size)
}

pub spec fn are_transposed(rows: [List<Word>], columns: [List<Word>]) -> Bool {
  every bit, column in columns {
    every index: Int {
      is_in(column, index) == (0 <= index < rows.size and is_in(rows[index], bit))
    }
  }
}

// Swaps rows with columns: mask j of the result has bit i if mask i has bit j.
pub fn Masks.transposed(self, bit_count: Size) -> Masks {
  claim result.rows().size == bit_count, are_transposed(@rows(), result.rows())

  var columns = List.filled(bit_count, List<Word>())
  for index in 0..@size() {
    invariant columns.size == bit_count, are_transposed(@rows()[..index], columns)

    add_row(edit columns, @mask(index), index)
  }

  var flipped = Masks.new()
  spec all = columns
  for at, column in take columns {
    invariant flipped.rows() == all[..at]

    flipped.push_words(column, word => word)
  }

  flipped
}

// Sets one bit in each of the columns that the row selects.
fn add_row(edit columns: [List<Word>], row: [Word], index: Size) {
  claim have_added(old columns, columns, bit_list(row), index)

  for at, word in row {
    spec var done = bit_list(row[..at])
    for bit in word.ones() {
      invariant done + _rest.remaining() == bit_list(row[..at + 1])
      invariant have_added(old columns, columns, done, index)

      add_bit(edit columns[bit], 0, index)
      spec done = done + [Int(bit)]
    }
  }
}

// Sets a bit in the mask that runs from `start` to the end of `words`. No higher bit may be set.
pub inline fn add_bit(edit words: List<Word>, start: Size, bit: Size) {
  require start <= words.size
  claim old words.size <= words.size, words[..start] == (old words)[..start]
  claim every other: Int {
    is_in(words[start..], other) == (other == bit or is_in((old words)[start..], other))
  }

  claim if bit_list((old words)[start..]).all(other => other < bit) {
    bit_list(words[start..]) == bit_list((old words)[start..]) + [Int(bit)]
  }

  word = word_of(bit)
  if words.size > start and words[words.size - 1].at == word.at {
    proof adding_a_bit(words[words.size - 1], bit)
    words[words.size - 1].bits |= word.bits
    prove words[start..] == (old words)[start..words.size - 1] + [words[words.size - 1]]
  } else {
    proof adding_a_bit(Word { at: word.at, bits: 0 }, bit)
    words.push(word)
    prove words[start..] == (old words)[start..] + [word]
  }
}

pub inline fn word_of(bit: Size) -> Word {
  claim every other: Int { result.has(other) == (other == bit) }

  Word { at: u32(bit / 64), bits: u64(1) << (bit % 64) }
}

// The number of each bit that's set in a word, in ascending order.
pub type Ones { word: Word }

pub spec fn Ones.remaining(self) -> List<Int> { ones_of(@word.at, @word.bits) }

pub Ones is Iterator {
  inline fn next(edit self) -> Size? {
    claim if result is some(bit) {
      (old self).remaining() == [Int(bit)] + @remaining()
    } else {
      (old self).remaining().is_empty()
    }

    if @word.bits == 0 { return none }
    bit = 64 * Int(@word.at) + @word.bits.trailing_zeros()
    @word.bits &= @word.bits - 1
    bit
  }
}

pub inline fn Word.ones(self) -> Ones {
  claim result.remaining() == ones_of(@at, @bits)

  Ones { word: self }
}

pub inline fn Word.each_bit(self, visit: fn(Size)) {
  for bit in @ones() { visit(bit) }
}

pub inline fn each_bit(mask: [Word], visit: fn(Size)) {
  for word in mask { word.each_bit(visit) }
}

// Writes a mask in hexadecimal, with enough digits for `bit_count` bits.
pub fn hex(mask: [Word], bit_count: Int) -> Text {
  var digits = List.filled(bit_count.ceil_div(4), u8(0))
  each_bit(mask, bit => { digits[digits.size - 1 - bit / 4] |= u8(1) << (bit % 4) })
  digits.map(digit => "0123456789abcdef"[digit]).utf8_lossy()
}
