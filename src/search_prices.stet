// The complete search's bound on what the free cells could still spoil.
//
// Each open placement has a weight, and a live pair is worth twice the weight that it spoils. The
// cells are priced so that no pair is worth more than its two cells cost. A pairing's pairs share
// no cell, so the prices have to come to at least twice the whole weight. Anything over that
// is *spare*. A cell that costs more than the spare is *dear*, and no pairing can leave it out.
import ./proofs/counting
import ./defense { Pairing }
import ./denial { defends }
import ./fast_set { FastSet }
import ./masks { Word, is_in }
import ./pair_masks { Pair, PairMasks }

part proofs/search_prices

// A placement's weight is this, divided by the square of its number of live pairs.
const weight_scale = 1 << 20

// A placement, and how many live pairs it had at the last survey.
pub data Open { placement: u32, options: u32 }

// A live pair, and twice the weight of the open placements that it spoils.
pub data Offer { pair: Pair, second: u32, worth: Int }

// The two cells of every live pair cost at least its worth. `floor` is what that asks of a cell
// while the prices are lowered, and its offers end at `offers_end`.
data Lot { price: Int = 0, floor: Int = 0, offers_end: Size = 0 }

pub type Prices {
  gains: List<Int>,  // for each pair's slot, the weight of the open placements that it spoils
  offers: List<Offer>,
  lots: List<Lot>,  // for each cell
}

pub spec fn row(table: PairMasks, open: Open) -> [Word] {
  table.inside.rows().get(open.placement) else []
}

// The pairing is a defense, and each pair that it has in an open placement is live.
pub spec fn is_within_reach(
  pairing: Pairing,
  table: PairMasks,
  opens: [Open],
  live: FastSet,
) -> Bool {
  defends(pairing, table.shapes, table.area) and every open: Open, pair: Pair {
    if opens.has(open)
        and table.steps.is_used(pair, pairing)
        and is_in(row(table, open), table.steps.bit(pair)) {
      live.has(table.steps.bit(pair))
    }
  }
}

pub spec fn Prices.are_for(self, table: PairMasks) -> Bool {
  @lots.size == table.area.width * table.area.height
}

// None of the pairing's pairs wastes more than there is to spare, and nor does a cell that's left
// out.
pub spec fn Prices.bound(self, table: PairMasks, pairing: Pairing, spare: Int) -> Bool {
  steps = table.steps
  spare >= 0
    and (every offer in @offers {
      waste(@lots, offer) <= spare or not any pair: Pair {
        steps.is_used(pair, pairing) and steps.bit(pair) == steps.bit(offer.pair)
      }
    })
    and every cell, lot in @lots {
      lot.price <= spare
        or any offer in @offers { offer.touches(cell) and waste(@lots, offer) <= spare }
    }
}

// Each dear cell has an offer.
pub spec fn Prices.serve_dear_cells(self, spare: Int) -> Bool {
  every cell, lot in @lots {
    lot.price <= spare or @offers.any(offer => offer.touches(cell))
  }
}

// Only wasteful pairs have left the offers, or the live set.
pub spec fn Prices.keep_thrifty(
  self,
  earlier: Prices,
  table: PairMasks,
  before: FastSet,
  live: FastSet,
  spare: Int,
) -> Bool {
  @lots == earlier.lots
    and (every offer in earlier.offers { waste(@lots, offer) > spare or @offers.has(offer) })
    and every bit: Int {
      live.has(bit) or not before.has(bit) or any offer in earlier.offers {
        table.steps.bit(offer.pair) == bit and waste(@lots, offer) > spare
      }
    }
}

pub fn Prices.new(table: PairMasks) -> Prices {
  claim result.are_for(table)

  Prices {
    gains: List.filled(table.seconds.size, 0),
    offers: [],
    lots: List.filled(table.area.cell_count(), Lot {}),
  }
}

// Prices the cells afresh, and returns the spare. The pairs that spoil nothing are no longer live.
pub inline fn Prices.update(
  edit self,
  table: PairMasks,
  opens: [Open],
  is_even: Bool,
  edit live: FastSet,
  edit tests: Int,
) -> Int {
  proved require @are_for(table), every open in opens { open.placement < table.inside.rows().size }
  claim @are_for(table), live.remembers(old live)
  claim every pairing: Pairing {
    if is_within_reach(pairing, table, opens, old live) {
      is_within_reach(pairing, table, opens, live) and @bound(table, pairing, result)
    }
  }

  needed = @weigh_placements(table, opens, is_even, edit tests)
  @collect_offers(table, edit live)
  spare = @lower_prices(table) - 2 * needed
  tests += 2 * @offers.size + @lots.size
  proof bounding_all(self, table, opens, is_even, old live, live)
  spare
}

// Returns the total weight. Dead pairs get gains too, which is quicker than skipping them.
simd fn Prices.weigh_placements(
  edit self,
  table: PairMasks,
  opens: [Open],
  is_even: Bool,
  edit tests: Int,
) -> Int {
  claim result == opens.sum(open => weight_of(open, is_even))
  claim are_weighed(@gains, table, opens, is_even)

  edit gains = @gains[..]
  gains.fill(0)
  per_word = table.steps.per_word
  var total = 0, looks = gains.size / 8
  for at, open in opens {
    invariant are_weighed(gains, table, opens[..at], is_even)

    weight = if is_even { 1 } else { 1 + Int(weight_scale / open.options / open.options) }
    total += weight
    looks += add_weight(edit gains, table.inside.mask(open.placement), per_word, weight)
  }

  tests += looks
  total
}

// Adds to the gain of each pair in the mask, and returns how many there are.
inline fn add_weight(edit gains: [Int], mask: [Word], per_word: Size, weight: Int) -> Int {
  proved require weight >= 0
  claim have_gained(old gains, gains, mask, per_word, weight)

  var count = 0
  for word in mask {
    spec before = gains
    var remaining = word.bits
    start = Int(word.at) * per_word
    count += remaining.count_ones()
    while remaining != 0 {
      invariant have_gained_so_far(before, gains, start, word.bits, remaining, weight)

      proof masks.lowest_bit(remaining)
      gains[start + remaining.trailing_zeros()] += weight
      remaining &= remaining - 1
    }
  }

  count
}

// Lists the live pairs that spoil something, and prices each cell at its best pair's gain.
simd fn Prices.collect_offers(edit self, table: PairMasks, edit live: FastSet) {
  proved require @are_for(table)
  claim @has_collected(table, live, @lots.size, 0), @keeps_useful(table, old live, live)

  @offers.clear()
  @lots.fill(Lot {})
  for first in 0..@lots.size {
    var price = @lots[first].price
    for part in 0..table.steps.words_per_cell {
      invariant @has_collected(table, live, first, 64 * part), @keeps_useful(table, old live, live)

      @offer_word(table, first, part, edit price, edit live)
    }

    @lots[first].price = price
    @lots[first].offers_end = @offers.size
  }
}

// Does that for one word of a cell's pairs. `price` is that cell's.
inline fn Prices.offer_word(
  edit self,
  table: PairMasks,
  first: Size,
  part: Size,
  edit price: Int,
  edit live: FastSet,
) {
  proved require part < table.steps.words_per_cell, @has_collected(table, live, first, 64 * part)
  claim @has_collected(table, live, first, 64 * part + 64), @keeps_useful(table, old live, live)

  at = u32(first * table.steps.words_per_cell + part)
  var remaining = live.within(Word { at, bits: u64.max_value() }), useless: u64 = 0
  while remaining != 0 {
    invariant @has_collected(table, live, first, 64 * part + remaining.trailing_zeros())
    invariant is_rest_of_word(live, at, remaining), @are_useless(table, at, useless)

    proof visiting(self, table, live, first, part, remaining)
    bit = remaining.trailing_zeros()
    remaining &= remaining - 1
    slot = Int(at) * table.steps.per_word + bit
    (gain, second) = (@gains[slot], table.seconds[slot])
    if gain == 0 {
      useless |= u64(1) << bit
      continue
    }

    price = max(price, gain)
    @lots[second].price = max(@lots[second].price, gain)
    pair = Pair { first: u32(first), step: u32(64 * part + bit) }
    @offers.push(Offer { pair, second, worth: 2 * gain })
  }

  live.remove_word(Word { at, bits: useless })
}

// Lowers each price in turn, as far as its pairs allow, and returns their sum.
fn Prices.lower_prices(edit self, table: PairMasks) -> Int {
  proved require are_grouped(@offers, @lots, @lots.size), every lot in @lots { lot.floor == 0 }
  proved require every offer in @offers { offer.pair.first < @lots.size }
  claim result == @lots.sum(lot => lot.price), @lots.size == old @lots.size, @cover_offers()

  edit lots = @lots[..]
  if table.area.kind == :patch {
    // A pair that wraps around has its second cell's turn first.
    for offer in @offers {
      if offer.second > offer.pair.first { continue }
      asked = offer.worth - lots[offer.pair.first].price
      lots[offer.second].floor = max(lots[offer.second].floor, asked)
    }
  }

  var total = 0, start = 0
  for cell in 0..lots.size {
    invariant are_lowered_before(old @lots, lots, @offers, cell)
    invariant start == start_of(old @lots, cell), total == price_before(lots, cell)

    offers = @offers[start..lots[cell].offers_end]
    start = lots[cell].offers_end
    price = lowest_price(lots, cell, offers)
    set_price(edit lots, cell, offers, price)
    total += price
  }

  total
}

// Returns the least that a cell can cost, and still cover its offers.
inline fn lowest_price(lots: [Lot], cell: Size, offers: [Offer]) -> Int {
  proved require cell < lots.size
  claim is_enough(result, lots, cell, offers)

  var price = lots[cell].floor
  for at, offer in offers {
    invariant is_enough(price, lots, cell, offers[..at])

    price = max(price, offer.worth - lots[offer.second].price)
  }

  price
}

// Leaves the rest of each offer's worth for its second cell to cover.
inline fn set_price(edit lots: [Lot], cell: Size, offers: [Offer], price: Int) {
  proved require cell < lots.size
  claim has_set_price(old lots, lots, cell, offers, price)
  claim price_before(lots, cell) == price_before(old lots, cell)

  lots[cell].price = price
  for at, offer in offers {
    invariant has_set_price(old lots, lots, cell, offers[..at], price)

    lots[offer.second].floor = max(lots[offer.second].floor, offer.worth - price)
  }
}

// Rules out each pair that would waste more than there is to spare. Returns false if there were
// none.
pub fn Prices.drop_wasteful_offers(
  edit self,
  table: PairMasks,
  spare: Int,
  edit live: FastSet,
) -> Bool {
  claim live.remembers(old live), @keep_thrifty(old self, table, old live, live, spare)

  var kept = 0
  for at in 0..@offers.size {
    invariant kept <= at,
      @offers.size == old @offers.size,
      every i in at..@offers.size { @offers[i] == (old @offers)[i] }

    offer = @offers[at]
    if @lots[offer.pair.first].price + @lots[offer.second].price - offer.worth > spare {
      live.remove_word(table.bit_of(offer.pair))
    } else {
      @offers[kept] = offer
      kept += 1
    }
  }

  has_dropped = kept < @offers.size
  @offers.truncate(kept)
  has_dropped
}

pub fn Prices.has_dear_cell(self, spare: Int) -> Bool { @lots.any(lot => lot.price > spare) }

// Returns the dear cell that has the fewest offers, and their number, if that's below `fewer_than`.
pub fn Prices.scarcest_dear_cell(self, spare: Int, fewer_than: u32) -> (Size, u32)? {
  claim if result is some((_, 0)) { not @serve_dear_cells(spare) }

  var counts = List.filled(@lots.size, u32(0))
  for offer in @offers {
    counts[offer.pair.first] += 1
    counts[offer.second] += 1
  }

  var scarcest: Size? = none, fewest = fewer_than
  for cell, count in counts {
    if count < fewest and @lots[cell].price > spare { (scarcest, fewest) = (cell, count) }
  }

  (try scarcest, fewest)
}

pub inline fn Prices.best_pair(self, is_wanted: fn(Offer) -> Bool) -> Pair {
  var best: Pair? = none, most = 0
  for offer in @offers {
    if offer.worth > most and is_wanted(offer) { (best, most) = (offer.pair, offer.worth) }
  }

  best else panic("what's branched on has a live pair")
}
