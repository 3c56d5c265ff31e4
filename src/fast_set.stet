// The fast search's set of numbers, which only shrinks as that goes deeper, and is restored as it
// backs up. It shares no code with PlainSet, since the plain search checks the fast one.
import ./masks { Word, is_set }

// The trail holds the bits that have been removed, oldest first.
pub type FastSet { words: List<u64>, trail: List<Word> }

pub spec fn FastSet.has(self, number: Int) -> Bool { is_set(@words, number) }

// Says whether the number was in the set when the mark was taken.
pub spec fn FastSet.had(self, mark: Int, number: Int) -> Bool {
  @has(number) or any at, word in @trail { at >= mark and word.has(number) }
}

// Restoring one of the earlier set's marks would give the same numbers as it would have then.
pub spec fn FastSet.remembers(self, earlier: FastSet) -> Bool {
  earlier.mark() <= @mark() and every mark: Size, number: Int {
    if mark <= earlier.mark() { @had(mark, number) == earlier.had(mark, number) }
  }
}

pub fn FastSet.of(words: [u64]) -> FastSet {
  claim every number: Int { result.has(number) == is_set(words, number) }

  FastSet { words: copy words, trail: [] }
}

// Returns those of the word's bits that are in the set.
pub inline fn FastSet.within(self, word: Word) -> u64 {
  claim every number: Int {
    Word { at: word.at, bits: result }.has(number) == (word.has(number) and @has(number))
  }

  word.bits & @words[word.at]
}

// It's quicker to record a word that removes nothing than to test for one.
pub inline fn FastSet.remove_word(edit self, word: Word) {
  claim every number: Int {
    @has(number) == ((old self).has(number) and not word.has(number))
  }

  claim @remembers(old self)

  removed = @within(word)
  @words[word.at] ^= removed
  @trail.push(Word { at: word.at, bits: removed })
}

pub fn FastSet.mark(self) -> Size { @trail.size }

// Puts back all that has been removed since the mark was taken.
pub fn FastSet.restore(edit self, mark: Size) {
  claim @mark() == mark
  claim every number: Int { @has(number) == (old self).had(mark, number) }
  claim every earlier: Size, number: Int {
    if earlier <= mark { @had(earlier, number) == (old self).had(earlier, number) }
  }

  for done, word in @trail[mark..] {
    invariant every number: Int {
      @has(number)
        == ((old self).has(number) or any at in mark..mark + done { @trail[at].has(number) })
    }

    @words[word.at] |= word.bits
  }

  @trail.truncate(mark)
}
