import ./shape

fn candidates_for(drawing: Str, area: Area) -> Candidates {
  Candidates.new(Placements.new(shape.parse(drawing), area))
}

fn rows(table: Masks) -> List<List<Size>> {
  List.filled_by(table.size(), index => {
    var bits = List<Size>()
    masks.each_bit(table.mask(index), bit => bits.push(bit))
    bits
  })
}

test "two placements that overlap share the pair between them" {
  found = candidates_for("xxx", Area { kind: :board, width: 4, height: 1 })
  expect found.pairs.map(pair => (Int(pair.first), Int(pair.second)))
    == [(0, 1), (0, 2), (1, 2), (1, 3), (2, 3)]
  expect rows(found.inside) == [[0, 1, 2], [2, 3, 4]]
  expect rows(found.spoiled) == [[0], [0], [0, 1], [1], [1]]
  expect rows(found.touching) == [[0, 1], [0, 2, 3], [1, 2, 4], [3, 4]]
}

test "on a patch, two cells can be paired in more than one way, but never a cell and its copy" {
  found = candidates_for("xxxx", Area { kind: :patch, width: 2, height: 1 })
  expect found.pairs.map(pair => (Int(pair.first), Int(pair.step.dx)))
    == [(0, 1), (0, 3), (1, 1), (1, 3)]
  expect rows(found.inside) == [[0, 1, 2], [0, 2, 3]]
  expect found.pairing([3]).partner(Cell { x: 0, y: 0 }) == Cell { x: -3, y: 0 }
}
