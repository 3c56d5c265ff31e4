import random
import ./fixtures { board, patch, random_pairing }
import ./grid { Cell }

fn plain_list(pairing: Pairing, print: fn(Str)) {
  var line = ""
  for y in 0..pairing.area.height {
    for x in 0..pairing.area.width {
      cell = Cell { x, y }
      partner = pairing.partner(cell) else continue
      if (partner.y, partner.x) < (y, x) { continue }
      pair = "  ({cell} {partner})"
      if line.size + pair.size > line_width { print(replace(edit line, "")) }
      line.add(pair)
    }
  }

  print(line)
}

fn expect_plain_list(pairing: Pairing) {
  var expected = "", written = List<u8>()
  plain_list(pairing, line => expected.add("{line}\n"))
  var out = List<u8>()
  _ = add_all(pairing, edit out, piece => written.extend(piece))
  written.extend(out)
  expect written.utf8() == expected
  expect count(pairing) == expected.count("(")
}

test "the list and its count are the plain ones" (seed: u64) {
  var rng = random.new(seed)
  (width, height) = (1 + rng.below(6), 1 + rng.below(6))
  reach = [1, 3, 12, 32_766][rng.below(4)]
  expect_plain_list(random_pairing(edit rng, board(2 * width, 2 * height), reach))

  tiled = random_pairing(edit rng, patch(width, height), min(reach, 200))
  expect_plain_list(tiled)
  expect_plain_list(Pairing { ..tiled, area: patch(3 * width, 2 * height) })
  expect_plain_list(Pairing { ..tiled, area: board(1 + rng.below(15), 1 + rng.below(15)) })
}

test "a long list is cut into pieces, and has the widest numbers" {
  var rng = random.new(1)
  expect_plain_list(random_pairing(edit rng, each(patch(32_767, 1), patch(1, 32_767)), 32_766))
}

test "on a position, the list and its count are the plain ones" (seed: u64) {
  var rng = random.new(seed)
  (tile, bare) =
    (patch(1 + rng.below(6), 1 + rng.below(6)), board(1 + rng.below(15), 1 + rng.below(15)))
  (reach, builder, defender) = (1 + rng.below(4), rng.below(4), rng.below(4))
  area = fixtures.with_random_stones(bare, edit rng, builder, defender)
  expect_plain_list(Pairing { ..random_pairing(edit rng, tile, reach), area })
}
