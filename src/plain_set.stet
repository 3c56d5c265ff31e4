// The plain search's set of numbers, which only shrinks until it's restored.
import ./masks { Word }

// The trail holds the bits that have been removed, oldest first.
pub type UndoSet { words: List<u64>, trail: List<Word> }

// Returns the set of all the numbers below `count`.
pub fn UndoSet.full(count: Size) -> UndoSet {
  var words = List.filled(count / 64, u64.max_value())
  if count % 64 != 0 { words.push((u64(1) << (count % 64)) - 1) }
  UndoSet { words, trail: [] }
}

pub inline fn UndoSet.count(self) -> Int { @words.sum(bits => bits.count_ones()) }

pub inline fn UndoSet.each(self, visit: fn(Size)) {
  for at, bits in @words { Word { at: u32(at), bits }.each_bit(visit) }
}

pub inline fn UndoSet.each_in(self, mask: [Word], visit: fn(Size)) {
  for word in mask {
    Word { at: word.at, bits: word.bits & @words[word.at] }.each_bit(visit)
  }
}

pub inline fn UndoSet.count_in(self, mask: [Word]) -> Int {
  var count = 0
  for word in mask { count += (word.bits & @words[word.at]).count_ones() }
  count
}

pub inline fn UndoSet.remove(edit self, number: Size) { @remove_all([masks.word_of(number)]) }

pub inline fn UndoSet.remove_all(edit self, mask: [Word]) {
  for word in mask {
    removed = word.bits & @words[word.at]
    if removed == 0 { continue }
    @words[word.at] ^= removed
    @trail.push(Word { at: word.at, bits: removed })
  }
}

pub inline fn UndoSet.retain(edit self, keep: fn(Size) -> Bool) {
  for at in 0..@words.size {
    var dropped: u64 = 0
    Word { at: u32(at), bits: @words[at] }.each_bit(number => {
      dropped |= u64(not keep(number)) << (number % 64)
    })

    @remove_all([Word { at: u32(at), bits: dropped }])
  }
}

pub fn UndoSet.mark(self) -> Size { @trail.size }

// Puts back all that has been removed since the mark was taken.
pub fn UndoSet.restore(edit self, mark: Size) {
  for word in @trail[mark..] { @words[word.at] |= word.bits }
  @trail.truncate(mark)
}
