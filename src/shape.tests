fn drawings(text: Str, turns: Turns) -> List<Text> {
  orientations(parse(text), turns).map(shape => shape.drawing())
}

test "blank rows and columns around a drawing are dropped" {
  expect drawings("..../.X#./..x//", :fixed) == ["xx/.x"]
}

test "a line wins in four directions" {
  expect drawings("3-in-a-row", :all) == ["xxx", "x/x/x", "x../.x./..x", "..x/.x./x.."]
}

test "a rotation doesn't flip the shape" {
  expect drawings("xx./.xx", :rotations) == ["xx./.xx", ".x/xx/x."]
  expect drawings("xx./.xx", :all) == ["xx./.xx", ".x/xx/x.", "x./xx/.x", ".xx/xx."]
}

test "the twelve pentominoes have 63 orientations" {
  pentominoes = [
    ".xx/xx./.x.", "xxxxx", "xxxx/x...", "xxx./..xx", "xxx/xx.", "xxx/.x./.x.",
    "x.x/xxx", "xxx/x../x..", "xx./.xx/..x", ".x./xxx/.x.", "xxxx/.x..", "xx./.x./.xx",
  ]
  expect orientations(pentominoes.flat_map(text => parse(text)), :all).size == 63
}

test "any drawing gives the copies that the square's eight symmetries do" (rows: [[Bool; 4]; 3]) {
  var cells = List<Cell>()
  for y, row in rows {
    for x, is_set in row {
      if is_set { cells.push(Cell { x, y }) }
    }
  }

  if cells.is_empty() { return }
  var expected = Set<Text>()
  for (across, down) in [(1, 1), (1, -1), (-1, 1), (-1, -1)] {
    expected.add(Shape.of(cells.map(c => Cell { x: across * c.x, y: down * c.y })).drawing())
    expected.add(Shape.of(cells.map(c => Cell { x: across * c.y, y: down * c.x })).drawing())
  }

  expect drawings(Shape.of(cells).drawing(), :all).sorted() == expected.keys().sorted()
}

test "a bad shape is refused" {
  expect parse(each("xo", "x x", "-in-a-row", "-3-in-a-row")) fails :unknown_symbol
  expect parse(each("", "../.", "0-in-a-row")) fails :empty
  expect parse(each("32768-in-a-row", "99999999999999999999-in-a-row")) fails :too_large
  expect parse("x" + "/".repeat(32_767) + "x") fails :too_large
}

// These have the same outline, since their cells differ by multiples of 8.
test "wide shapes that only share an outline are all kept" {
  expect drawings("x.......x...............x", :all).size == 4
  expect orientations(parse("x.......x") + parse("x...............x"), :fixed).size == 2
}
