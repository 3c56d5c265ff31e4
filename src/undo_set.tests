fn UndoSet.list(self) -> List<Size> {
  var numbers = List<Size>()
  @each(number => numbers.push(number))
  numbers
}

test "restoring undoes just the removals since the mark" (before: List<u8>, after: List<u8>) {
  var set = UndoSet.full(300)
  for number in before { set.remove(number) }
  mark = set.mark()
  for number in after { set.remove(number) }
  expect after.all(number => not set.list().has(number))

  set.restore(mark)
  expect set.list()
    == List.filled_by(300, i => Size(i)).filter(i => not before.any(number => number == i))
}

test "retain drops the other numbers, until they're restored" {
  var set = UndoSet.full(130)
  set.retain(number => number % 64 == 1)
  expect set.list() == [1, 65, 129] and set.count() == 3
  set.restore(0)
  expect set.count() == 130
}
