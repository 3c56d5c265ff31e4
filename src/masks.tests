fn bits_of(mask: [Word]) -> List<Size> {
  var bits = List<Size>()
  each_bit(mask, bit => bits.push(bit))
  bits
}

fn ascending(bits: [u8]) -> List<Size> { Set.of(bits).keys().sorted().map(bit => Size(bit)) }

fn masks_of(rows: [List<u8>]) -> Masks {
  var masks = Masks.new()
  for row in rows { masks.push(ascending(row)) }
  masks
}

test "each mask keeps its own bits" (rows: List<List<u8>>) {
  masks = masks_of(rows)
  expect masks.size() == rows.size
  for index, row in rows { expect bits_of(masks.mask(index)) == ascending(row) }
}

test "hex writes the words that aren't stored as zeros" {
  expect hex(masks_of([[0, 5, 128]]).mask(0), 130) == "1" + "0".repeat(30) + "21"
}

test "transposing swaps rows with columns" (rows: List<List<u8>>) {
  flipped = masks_of(rows).transposed(256)
  for bit in 0..256 {
    holders = List.filled_by(rows.size, index => Size(index)).filter(i => rows[i].has(u8(bit)))
    expect bits_of(flipped.mask(bit)) == holders
  }
}
