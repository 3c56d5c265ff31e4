fn FastSet.list(self) -> List<Size> {
  var numbers = List<Size>()
  for at, bits in @words {
    Word { at: u32(at), bits }.each_bit(number => numbers.push(number))
  }

  numbers
}

test "restoring undoes just the removals since the mark" (before: List<u8>, after: List<u8>) {
  var set = FastSet.of([u64.max_value(); 5])
  for number in before { set.remove_word(masks.word_of(number)) }
  mark = set.mark()
  for number in after { set.remove_word(masks.word_of(number)) }
  expect after.all(number => not set.list().has(number))

  set.restore(mark)
  expect set.list()
    == List.filled_by(320, i => Size(i)).filter(i => not before.any(number => number == i))
}
