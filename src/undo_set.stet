// A set of numbers that only shrinks as the search goes deeper, and is restored as it backs up.
import ./masks { Word }

// The trail holds the bits that have been removed, oldest first.
pub type UndoSet { words: List<u64>, trail: List<Word> }

pub fn UndoSet.of(words: [u64]) -> UndoSet { UndoSet { words: copy words, trail: [] } }

// Returns those of the word's bits that are in the set.
pub inline fn UndoSet.within(self, word: Word) -> u64 { word.bits & @words[word.at] }

// It's quicker to record a word that removes nothing than to test for one.
pub inline fn UndoSet.remove_word(edit self, word: Word) {
  removed = @within(word)
  @words[word.at] ^= removed
  @trail.push(Word { at: word.at, bits: removed })
}

pub fn UndoSet.mark(self) -> Size { @trail.size }

// Puts back all that has been removed since the mark was taken.
pub fn UndoSet.restore(edit self, mark: Size) {
  for word in @trail[mark..] { @words[word.at] |= word.bits }
  @trail.truncate(mark)
}
