fn PlainSet.list(self) -> List<Size> {
  var numbers = List<Size>()
  @each(number => numbers.push(number))
  numbers
}

test "retain drops the other numbers, until they're restored" {
  var set = PlainSet.full(130)
  set.retain(number => number % 64 == 1)
  expect set.list() == [1, 65, 129] and set.count() == 3
  set.restore(0)
  expect set.count() == 130
}
