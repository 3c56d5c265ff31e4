// Why the complete search's prices only end lines that are hopeless, and only drop pairs that no
// pairing uses.
part of search_prices

spec fn weight_of(open: Open, is_even: Bool) -> Int {
  claim result > 0

  if is_even or open.options == 0 { 1 } else { 1 + weight_scale / open.options / open.options }
}

spec fn gain_at(gains: [Int], per_word: Int, bit: Int) -> Int {
  gains.get(bit / 64 * per_word + bit % 64) else 0
}

// Each pair's gain is at least the weight of the placements that contain it.
spec fn are_weighed(gains: [Int], table: PairMasks, opens: [Open], is_even: Bool) -> Bool {
  every bit: Int {
    gain_at(gains, table.steps.per_word, bit)
      >= opens.sum(open => if is_in(row(table, open), bit) { weight_of(open, is_even) } else { 0 })
  }
}

spec fn have_gained(before: [Int], after: [Int], mask: [Word], per_word: Int, weight: Int) -> Bool {
  every bit: Int {
    gain_at(after, per_word, bit)
      >= gain_at(before, per_word, bit) + if is_in(mask, bit) { weight } else { 0 }
  }
}

// The word's slots begin at `start`, and the bits that no longer remain have had their turn.
spec fn have_gained_so_far(
  before: [Int],
  after: [Int],
  start: Int,
  bits: u64,
  remaining: u64,
  weight: Int,
) -> Bool {
  start >= 0
    and after.size == before.size
    and (every slot, gain in after { gain >= before[slot] })
    and every bit in 0..64 {
      if masks.has_bit(bits, bit) and not masks.has_bit(remaining, bit) {
        start + bit < after.size and after[start + bit] >= before[start + bit] + weight
      }
    }
}

spec fn Prices.keeps_useful(self, table: PairMasks, before: FastSet, live: FastSet) -> Bool {
  live.remembers(before) and every bit: Int {
    live.has(bit) or not before.has(bit) or gain_at(@gains, table.steps.per_word, bit) == 0
  }
}

spec fn is_offer(table: PairMasks, gains: [Int], offer: Offer) -> Bool {
  offer.pair.step < 64 * table.steps.words_per_cell
    and offer.worth == 2 * gain_at(gains, table.steps.per_word, table.steps.bit(offer.pair))
    and if table.steps.is_pair(offer.pair, table.area) {
      offer.second == table.steps.second_of(offer.pair, table.area)
    }
}

// There's one offer for each pair before `end` that's live, and has a gain.
spec fn Prices.has_offered(self, table: PairMasks, live: FastSet, end: Int) -> Bool {
  steps = table.steps
  (every offer in @offers {
    is_offer(table, @gains, offer) and steps.bit(offer.pair) < end
  })
    and @offers.all_distinct(offer => offer.pair)
    and every bit: Int {
      if bit < end and live.has(bit) and gain_at(@gains, steps.per_word, bit) != 0 {
        any offer in @offers { steps.bit(offer.pair) == bit }
      }
    }
}

spec fn start_of(lots: [Lot], cell: Int) -> Int {
  if lots.get(cell - 1) is some(lot) { lot.offers_end } else { 0 }
}

// The offers of each of the first `count` cells are where its lot says.
spec fn are_grouped(offers: [Offer], lots: [Lot], count: Int) -> Bool {
  every i, offer in offers {
    if offer.pair.first < count {
      start_of(lots, offer.pair.first) <= i < start_of(lots, offer.pair.first + 1)
    }
  }
}

// The offers of the cells before `first` are in place. Any others are its own, for the steps before
// this one.
spec fn Prices.has_collected(self, table: PairMasks, live: FastSet, first: Int, step: Int) -> Bool {
  @are_for(table)
    and @has_offered(table, live, 64 * (first * table.steps.words_per_cell) + step)
    and (every lot in @lots { lot.floor == 0 })
    and are_grouped(@offers, @lots, first)
    and @offers.size >= start_of(@lots, first)
    and every i, offer in @offers {
      offer.pair.first < first or (offer.pair.first == first and i >= start_of(@lots, first))
    }
}

// These are all the live bits of one word, from their lowest on.
spec fn is_rest_of_word(live: FastSet, at: Int, bits: u64) -> Bool {
  every bit in 0..64 {
    masks.has_bit(bits, bit) == (bit >= bits.trailing_zeros() and live.has(64 * at + bit))
  }
}

// The lowest of the bits is the only live pair before the next of them, and its slot has its gain
// and its second cell.
proof fn visiting(
  prices: Prices,
  table: PairMasks,
  live: FastSet,
  first: Size,
  part: Size,
  bits: u64,
) {
  spec steps = table.steps
  spec at = first * steps.words_per_cell + part

  require bits != 0, part < steps.words_per_cell, is_rest_of_word(live, at, bits)

  spec bit = bits.trailing_zeros()
  spec rest = bits & (bits - 1)
  spec slot = at * steps.per_word + bit
  claim bit < rest.trailing_zeros(), is_rest_of_word(live, at, rest)
  claim every other: Int {
    if 64 * at + bit < other < 64 * at + rest.trailing_zeros() { not live.has(other) }
  }

  claim gain_at(prices.gains, steps.per_word, 64 * at + bit) == (prices.gains.get(slot) else 0)
  claim every pair: Pair {
    if pair.first == first and pair.step == 64 * part + bit and steps.is_pair(pair, table.area) {
      (table.seconds.get(slot) else 0) == steps.second_of(pair, table.area)
    }
  } by {
    pair_masks.second_at(table, pair, slot)
  }

  masks.lowest_bit(bits)
  if rest != 0 { masks.lowest_bit(rest) }
}

spec fn Prices.are_useless(self, table: PairMasks, at: Int, bits: u64) -> Bool {
  every bit in 0..64 {
    if masks.has_bit(bits, bit) { gain_at(@gains, table.steps.per_word, 64 * at + bit) == 0 }
  }
}

spec fn price_of(lots: [Lot], cell: Int) -> Int {
  if lots.get(cell) is some(lot) { lot.price } else { 0 }
}

spec fn waste(lots: [Lot], offer: Offer) -> Int {
  price_of(lots, offer.pair.first) + price_of(lots, offer.second) - offer.worth
}

spec fn price_before(lots: [Lot], cell: Int) -> Int {
  require 0 <= cell <= lots.size

  lots[..cell].sum(lot => lot.price)
}

spec fn is_enough(price: Int, lots: [Lot], cell: Int, offers: [Offer]) -> Bool {
  lots.get(cell) is some(lot) and price >= lot.floor and every offer in offers {
    offer.second < lots.size and price >= offer.worth - lots[offer.second].price
  }
}

// Apart from the cell's price, only floors have changed. They've risen enough to cover the offers.
spec fn has_set_price(before: [Lot], after: [Lot], cell: Int, offers: [Offer], price: Int) -> Bool {
  after.size == before.size
    and (every i, lot in after {
      lot.floor >= before[i].floor
        and lot.offers_end == before[i].offers_end
        and lot.price == if i == cell { price } else { before[i].price }
    })
    and every offer in offers {
      offer.second < after.size and after[offer.second].floor >= offer.worth - price
    }
}

// The cells before `next` have their final prices, and the others will cost at least their floors.
spec fn is_paid_for(lots: [Lot], offer: Offer, next: Int) -> Bool {
  offer.second == offer.pair.first
    or (lots.get(offer.second) is some(lot)
      and offer.worth
        <= price_of(lots, offer.pair.first)
          + if offer.second < next { lot.price } else { lot.floor })
}

spec fn are_lowered_before(start: [Lot], lots: [Lot], offers: [Offer], cell: Int) -> Bool {
  cell <= lots.size
    and lots.size == start.size
    and (every i, lot in lots { lot.offers_end == start[i].offers_end and lot.floor >= 0 })
    and (every i in 0..cell { lots[i].price >= 0 })
    and every offer in offers {
      if offer.pair.first < cell { is_paid_for(lots, offer, cell) }
    }
}

spec fn Offer.touches(self, cell: Int) -> Bool { @pair.first == cell or @second == cell }

// The gains and the offers are those of the open placements, and of the pairs that were live.
spec fn Prices.are_fresh(
  self,
  table: PairMasks,
  opens: [Open],
  is_even: Bool,
  before: FastSet,
  live: FastSet,
) -> Bool {
  @are_for(table)
    and (every open in opens { open.placement < table.inside.rows().size })
    and are_weighed(@gains, table, opens, is_even)
    and @keeps_useful(table, before, live)
    and @has_offered(table, live, 64 * (@lots.size * table.steps.words_per_cell))
}

// No price is negative, and no pair is worth more than its two cells cost.
spec fn Prices.cover_offers(self) -> Bool {
  (every lot in @lots { lot.price >= 0 }) and every offer in @offers {
    offer.second == offer.pair.first or (offer.second < @lots.size and waste(@lots, offer) >= 0)
  }
}

spec fn Prices.spare_over(self, opens: [Open], is_even: Bool) -> Int {
  @lots.sum(lot => lot.price) - 2 * opens.sum(open => weight_of(open, is_even))
}

// Each pair that the pairing has in an open placement has a gain, so it's still live, and on offer.
proof fn offering(
  prices: Prices,
  table: PairMasks,
  opens: [Open],
  is_even: Bool,
  before: FastSet,
  live: FastSet,
  open: Open,
  pair: Pair,
) {
  require prices.are_fresh(table, opens, is_even, before, live), opens.has(open)
  require table.steps.is_pair(pair, table.area), before.has(table.steps.bit(pair))
  require is_in(row(table, open), table.steps.bit(pair))
  claim live.has(table.steps.bit(pair)), any offer in prices.offers { offer.pair == pair }

  bit = table.steps.bit(pair)
  prove opens.sum(other => if is_in(row(table, other), bit) {
    weight_of(other, is_even)
  } else {
    0
  }) > 0
}

proof fn bounding_all(
  prices: Prices,
  table: PairMasks,
  opens: [Open],
  is_even: Bool,
  before: FastSet,
  live: FastSet,
) {
  require prices.are_fresh(table, opens, is_even, before, live), prices.cover_offers()
  claim every pairing: Pairing {
    if is_within_reach(pairing, table, opens, before) {
      is_within_reach(pairing, table, opens, live)
        and prices.bound(table, pairing, prices.spare_over(opens, is_even))
    }
  } by {
    bounding(prices, table, opens, is_even, before, live, pairing)
  }
}

proof fn bounding(
  prices: Prices,
  table: PairMasks,
  opens: [Open],
  is_even: Bool,
  before: FastSet,
  live: FastSet,
  pairing: Pairing,
) {
  require prices.are_fresh(table, opens, is_even, before, live), prices.cover_offers()
  require is_within_reach(pairing, table, opens, before)
  claim is_within_reach(pairing, table, opens, live)
  claim prices.bound(table, pairing, prices.spare_over(opens, is_even))

  (steps, needed) = (table.steps, opens.sum(open => weight_of(open, is_even)))
  prove every open: Open, pair: Pair {
    if opens.has(open)
        and steps.is_used(pair, pairing)
        and is_in(row(table, open), steps.bit(pair)) {
      live.has(steps.bit(pair)) and any offer in prices.offers { offer.pair == pair }
    }
  } by {
    offering(prices, table, opens, is_even, before, live, open, pair)
  }

  used = prices.offers.filter(offer => steps.is_used(offer.pair, pairing))
  prove every open in opens {
    used.any(offer => is_in(row(table, open), steps.bit(offer.pair)))
  } by {
    prove steps.is_needed(row(table, open), table.shapes, table.area)
  }

  counting.covering_gain(
    used,
    opens,
    (open, offer) => is_in(row(table, open), steps.bit(offer.pair)),
    open => weight_of(open, is_even),
    offer => gain_at(prices.gains, steps.per_word, steps.bit(offer.pair)),
  )
  prove used.sum(offer => offer.worth)
    == 2 * used.sum(offer => gain_at(prices.gains, steps.per_word, steps.bit(offer.pair)))
  prove used.all_distinct(offer => offer.pair)
  prove every a in used, b in used {
    a.pair.first != b.second
      and (a.pair == b.pair or (a.pair.first != b.pair.first and a.second != b.second))
  } by {
    pair_masks.used_pairs_are_apart(steps, pairing, table.shapes, a.pair, b.pair)
  }

  counting.slack(
    used,
    offer => offer.pair.first,
    offer => offer.second,
    offer => offer.worth,
    prices.lots.map(lot => lot.price),
    2 * needed,
  )
  prove every offer: Offer, pair: Pair {
    if prices.offers.has(offer)
        and steps.is_used(pair, pairing)
        and steps.bit(pair) == steps.bit(offer.pair) {
      used.has(offer)
    }
  } by {
    pair_masks.bits_differ(steps, pair, offer.pair)
  }
}
