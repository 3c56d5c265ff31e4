import random
import ./fixtures { board, patch, shapes_of, table_for }

type Link = (Int, Int, Step)

fn PairMasks.links(self, mask: [Word]) -> Set<Link> {
  var links = Set<Link>()
  masks.each_bit(mask, bit => {
    pair = @lowest_in(masks.word_of(bit))
    expect @bit_of(pair) == masks.word_of(bit)
    expect links.add((pair.first, @seconds[@slot(pair)], @steps.all[pair.step]))
  })

  links
}

fn expect_plain_masks(drawing: Str, area: Area) {
  shapes = shapes_of(drawing)
  table = PairMasks.new(shapes, area, Steps.new(shapes, area))
  plain = table_for(drawing, area)
  plain_links: List<Link> = plain.pairs.map(pair => (Int(pair.first), Int(pair.second), pair.step))

  expect table.inside.size() == plain.inside.size()
  for placement in 0..plain.inside.size() {
    var expected = Set<Link>()
    masks.each_bit(plain.inside.mask(placement), number => { expected.add(plain_links[number]) })
    expect table.links(table.inside.mask(placement)) == expected
  }

  for cell in 0..area.cell_count() {
    var touching = List.filled_by(table.useful.size, at => Word { at: u32(at), bits: 0 })
    table.each_touching(u32(cell), word => {
      touching[word.at].bits |= word.bits & table.useful[word.at]
    })

    expect table.links(touching)
      == Set.of(plain_links.filter(((a, b, _)) => a == cell or b == cell))
  }
}

test "the masks hold the same pairs as the table of candidates" (seed: u64) {
  var rng = random.new(seed)
  drawing = fixtures.random_drawing(edit rng, 1 + rng.below(5))
  (width, height) = (1 + rng.below(5), 1 + rng.below(5))
  expect_plain_masks(drawing, each(board(width, height), patch(width, height)))
}

test "a shape can have more steps than a word has bits" {
  drawing = "xx..x....x/..x...x.../x......x.x/...x....x./.x...x...."
  expect Steps.new(shapes_of(drawing), patch(3, 2)).words_per_cell == 2
  expect_plain_masks(drawing, each(patch(3, 2), board(10, 10)))
}
