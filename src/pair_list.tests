import random
import ./fixtures { board, patch }
import ./grid { Area, Cell }

fn plain_list(pairing: Pairing, print: fn(Str)) {
  var line = ""
  for y in 0..pairing.area.height {
    for x in 0..pairing.area.width {
      cell = Cell { x, y }
      partner = pairing.partner(cell) else continue
      if (partner.y, partner.x) < (y, x) { continue }
      pair = "  ({cell} {partner})"
      if line.size + pair.size > line_width { print(replace(edit line, "")) }
      line.add(pair)
    }
  }

  print(line)
}

fn expect_plain_list(pairing: Pairing) {
  var expected = "", written = List<u8>()
  plain_list(pairing, line => expected.add("{line}\n"))
  write_all(pairing, piece => written.extend(piece))
  expect written.utf8() == expected
  expect count(pairing) == expected.count("(")
}

// Joins free cells that are at most `reach` apart each way.
fn random_pairing(edit rng: random.Rng, tile: Area, reach: Int) -> Pairing {
  var pairing = Pairing.new(tile)
  for _ in 0..tile.cell_count() {
    a = tile.cell_at(rng.below(tile.cell_count()))
    b = Cell { x: a.x + rng.below(2 * reach + 1) - reach, y: a.y + rng.below(reach + 1) }
    is_free = pairing.partner(a) is none and pairing.partner(b) is none
    if tile.has(b) and tile.index_of(a) != tile.index_of(b) and is_free { pairing.join(a, b) }
  }

  pairing
}

test "the list and its count are the plain ones" (seed: u64) {
  var rng = random.new(seed)
  (width, height) = (1 + rng.below(6), 1 + rng.below(6))
  reach = [1, 3, 12, 32_766][rng.below(4)]
  expect_plain_list(random_pairing(edit rng, board(2 * width, 2 * height), reach))

  tiled = random_pairing(edit rng, patch(width, height), min(reach, 200))
  expect_plain_list(tiled)
  expect_plain_list(Pairing { ..tiled, area: patch(3 * width, 2 * height) })
  expect_plain_list(Pairing { ..tiled, area: board(1 + rng.below(15), 1 + rng.below(15)) })
}

test "a long list is cut into pieces, and has the widest numbers" {
  var rng = random.new(1)
  expect_plain_list(random_pairing(edit rng, each(patch(32_767, 1), patch(1, 32_767)), 32_766))
}
