// The plain search's set of numbers, which only shrinks until it's restored. Keep it apart from
// FastSet: the plain search checks the fast one, and a slip in a shared set would mislead both.
import ./masks { Word, has_bit, is_in, is_set, ones_of }

// The trail holds the bits that have been removed, oldest first.
pub type PlainSet { words: List<u64>, trail: List<Word> }

pub spec fn PlainSet.has(self, number: Int) -> Bool { is_set(@words, number) }

// Says whether the number was in the set when the mark was taken.
pub spec fn PlainSet.had(self, mark: Int, number: Int) -> Bool {
  @has(number) or any at, word in @trail { at >= mark and word.has(number) }
}

// Restoring one of the earlier set's marks would give the same numbers as it would have then.
pub spec fn PlainSet.remembers(self, earlier: PlainSet) -> Bool {
  earlier.mark() <= @mark() and every mark: Size, number: Int {
    if mark <= earlier.mark() { @had(mark, number) == earlier.had(mark, number) }
  }
}

pub spec fn PlainSet.members(self) -> List<Int> { members_of(@words) }

spec fn members_of(words: [u64]) -> List<Int> {
  claim result.size == words.sum(bits => bits.count_ones()), result.all_distinct(number => number)
  claim every number in result { is_set(words, number) }
  claim every number: Int {
    if is_set(words, number) { result.has(number) }
  }

  last = words.last() else return []
  at = words.size - 1
  prove every number: Int {
    if number / 64 == at and is_set(words, number) {
      has_bit(last, number - 64 * at) and ones_of(at, last).has(number)
    }
  }

  members_of(words[..at]) + ones_of(at, last)
}

// Returns the set of all the numbers below `count`.
pub fn PlainSet.full(count: Size) -> PlainSet {
  claim every number: Int { result.has(number) == (0 <= number < count) }

  var words = List.filled(count / 64, u64.max_value())
  if count % 64 != 0 { words.push((u64(1) << (count % 64)) - 1) }
  PlainSet { words, trail: [] }
}

pub inline fn PlainSet.count(self) -> Int {
  claim result == @members().size

  @words.sum(bits => bits.count_ones())
}

pub inline fn PlainSet.word_count(self) -> Size { @words.size }

pub inline fn PlainSet.word(self, at: Size) -> Word {
  claim result.at == at,
    every number: Int { result.has(number) == (@has(number) and number / 64 == at) }

  Word { at: u32(at), bits: @words[at] }
}

pub inline fn PlainSet.each(self, visit: fn(Size)) {
  for at in 0..@words.size { @word(at).each_bit(visit) }
}

pub inline fn PlainSet.each_in(self, mask: [Word], visit: fn(Size)) {
  for word in mask {
    Word { at: word.at, bits: word.bits & @words[word.at] }.each_bit(visit)
  }
}

pub inline fn PlainSet.count_in(self, mask: [Word]) -> Int {
  claim result >= @members().count(number => is_in(mask, number))

  var count = 0
  for at, word in mask {
    invariant count >= @members().count(number => is_in(mask[..at], number))

    count += (word.bits & @words[word.at]).count_ones()
    proof counting_a_word(self, word)
    prove @members().count(number => is_in(mask[..at + 1], number))
      <= @members().count(number => is_in(mask[..at], number))
        + @members().count(number => word.has(number))
  }

  count
}

proof fn counting_a_word(set: PlainSet, word: Word) {
  require word.at < set.words.size
  claim set.members().count(number => word.has(number))
    <= (word.bits & set.words[word.at]).count_ones()

  shared = word.bits & set.words[word.at]
  counted = set.members().filter(number => word.has(number))
  prove every number in counted {
    has_bit(shared, number - 64 * word.at) and ones_of(word.at, shared).has(number)
  }

  pigeonhole(counted, number => number, ones_of(word.at, shared))
}

pub inline fn PlainSet.remove(edit self, number: Size) { @remove_all([masks.word_of(number)]) }

pub inline fn PlainSet.remove_all(edit self, mask: [Word]) {
  claim every number: Int {
    @has(number) == ((old self).has(number) and not is_in(mask, number))
  }

  claim @remembers(old self), @word_count() == (old self).word_count()

  for word in mask {
    removed = word.bits & @words[word.at]
    if removed == 0 { continue }
    @words[word.at] ^= removed
    @trail.push(Word { at: word.at, bits: removed })
  }
}

pub inline fn PlainSet.retain(edit self, keep: fn(Size) -> Bool) {
  claim @remembers(old self)
  claim every number: Size {
    if (old self).has(number) { @has(number) or not keep(number) }
  }

  for at in 0..@words.size {
    invariant @remembers(old self),
      every number: Int {
        if @has(number) { (old self).has(number) }
      }

    invariant every number: Size {
      if (old self).has(number) { @has(number) or not keep(number) }
    }

    var dropped: u64 = 0
    for number in @word(at).ones() {
      invariant every later in _rest.remaining() { later / 64 == at and @has(later) }
      invariant every other: Size {
        if other / 64 == at and has_bit(dropped, other % 64) { @has(other) and not keep(other) }
      }

      proof masks.setting_a_bit(dropped, number % 64)
      dropped |= u64(not keep(number)) << (number % 64)
    }

    @remove_all([Word { at: u32(at), bits: dropped }])
  }
}

pub fn PlainSet.mark(self) -> Size { @trail.size }

// Puts back all that has been removed since the mark was taken.
pub fn PlainSet.restore(edit self, mark: Size) {
  claim @mark() == mark
  claim every earlier: Size, number: Int {
    if earlier <= mark { @had(earlier, number) == (old self).had(earlier, number) }
  }

  for done, word in @trail[mark..] {
    invariant every number: Int {
      @has(number)
        == ((old self).has(number) or any at in mark..mark + done { @trail[at].has(number) })
    }

    @words[word.at] |= word.bits
  }

  @trail.truncate(mark)
}
