// A complete search for disjoint pairs that spoil every placement in one area.
//
// It takes the pair that does the most for the placements that have the fewest pairs left. If that
// leads nowhere, it backs up and rules the pair out, along with its mirror images. A bound on what
// the free cells could still spoil ends most hopeless lines early.
import ./proofs/counting
import ./defense { Pairing }
import ./denial { defends, has_no_pairing }
import ./masks { Word, is_in, is_set }
import ./outcome { Outcome, Report }
import ./pair_masks { Pair, PairMasks }
import ./search_mirrors { Mirrors, fixes, tests_per_image }
import ./symmetry { Symmetry, mirror_defends }
import ./fast_set { FastSet }
import ./work { Work }

part proofs/search, proofs/search_choices, proofs/search_prices

// A placement's weight is this, divided by the square of its number of live pairs.
const weight_scale = 1 << 20

// A pair that was taken by choice, and the marks that undo it and all that followed.
pub type Choice { pub readonly pair: Pair, taken_count: Size, open_count: Size, live_mark: Size }

// A placement, and how many live pairs it had at the last survey.
data Open { placement: u32, options: u32 }

// A live pair, and twice the weight of the open placements that it spoils.
data Offer { pair: Pair, second: u32, worth: Int }

// The two cells of every live pair cost at least its worth. `floor` is what that asks of a cell
// while the prices are lowered, and its offers end at `offers_end`.
data Lot { price: Int = 0, floor: Int = 0, offers_end: Size = 0 }

type Search {
  table: read PairMasks,
  placements: List<Open>,  // the first `open_count` are those that no taken pair spoils
  open_count: Size,
  live: FastSet,  // the pairs that can still be taken
  taken: List<Pair> = [],
  taken_bits: List<u64>,  // the same, as a mask
  choices: List<Choice> = [],
  gains: List<Int>,  // for each pair's slot, the weight of the open placements that it spoils
  offers: List<Offer> = [],
  lots: List<Lot>,  // for each cell
  mirrors: Mirrors = Mirrors.new(),

  // An area is tight if a plain count shows that some cell can't be left out. Placements then keep
  // equal weights, as others would loosen that count.
  is_tight: Bool? = none,
  tests: Int = 0,
}

// Gives up at the first step after it has made `effort` mask tests.
pub fn run(table: PairMasks, effort: Int) -> Report {
  claim if result.outcome is :impossible { has_no_pairing(table.shapes, table.area) }

  count = table.inside.size()
  var search = Search {
    table,
    placements: List.filled_by(count, placement => Open { placement: u32(placement), options: 0 }),
    open_count: count,
    live: FastSet.of(table.useful),
    taken_bits: List.filled(table.useful.size, u64(0)),
    gains: List.filled(table.seconds.size, 0),
    lots: List.filled(table.area.cell_count(), Lot {}),
  }

  proof starting(search)
  search.drop_pairs_on_stones()
  outcome = search.run(effort)
  Report { outcome, spent: Work { tests: search.tests } }
}

fn Search.drop_pairs_on_stones(edit self) {
  claim @loses_nothing(old self)

  for cell in @table.area.occupied() {
    spec before = self
    remove_touching(edit @live, @table, u32(cell))
    @tests += @table.steps.all.size
    prove every pairing: Pairing, pair: Pair {
      if defends(pairing, @table.shapes, @table.area)
          and @table.steps.is_used(pair, pairing)
          and before.can_use(pair) {
        @can_use(pair)
      }
    } by {
      pair_masks.used_pair_is_free(@table.steps, pairing, @table.shapes, pair, cell)
    }
  }
}

fn Search.run(edit self, effort: Int) -> Outcome {
  proved require @is_sound()
  claim if result is :impossible { has_no_pairing(@table.shapes, @table.area) }

  while @tests < effort {
    // Any pairing that has the chosen pairs is still within reach, and each choice can be undone.
    invariant @is_sound()

    spec start = self
    before = @taken.size
    is_alive = @survey()
    proof continuing(start, self)
    if is_alive {
      // Forced moves can force others right across a large area, so each survey is a step of its
      // own.
      if @taken.size != before { continue }
      if @open_count == 0 { return :found(@table.pairing(@taken)) }
      if @prune_and_choose() { continue }
    }

    if not @back_up() { return :impossible }
  }

  :out_of_effort
}

// Closes the placements that have been spoiled, takes each pair that's the last one in an open
// placement, and counts the others' live pairs. Returns false at a dead end.
simd fn Search.survey(edit self) -> Bool {
  require @open_count <= @placements.size
  claim @continues(old self)
  claim if result { @loses_nothing(old self) } else { (old self).is_hopeless() }
  claim if result and @taken.size == old @taken.size { @is_surveyed() }

  var at = 0
  while at < @open_count {
    invariant @continues(old self), @loses_nothing(old self), @taken.size >= old @taken.size

    mask = @table.inside.mask(@placements[at].placement)
    @tests += mask.size
    (options, spoilers) = @count_options(mask)
    if spoilers == 0 and options > 1 {
      @placements[at].options = u32(options)
      at += 1
      continue
    }

    if spoilers == 0 {
      proof needing_a_pair(self, at)
      pair = @first_live_pair(mask) else return false
      proof forcing(self, mask, pair)
      @take_pair(pair)
    }

    spec unswapped = self
    @open_count -= 1
    @placements.swap(at, @open_count)
    proof reordering(old self, unswapped, self, at, @open_count)
  }

  true
}

// Returns the number of live pairs in the mask, and a word that's 0 if it has no taken pair.
inline fn Search.count_options(self, mask: [Word]) -> (Int, u64) {
  claim if result.0 <= 1 { has_one_at_most(@live, mask) }
  claim if result.1 == 0 {
    every bit: Int { not (is_in(mask, bit) and is_set(@taken_bits, bit)) }
  }

  var options = 0, spoilers: u64 = 0
  for at, word in mask {
    invariant options >= 0, if options <= 1 { has_one_at_most(@live, mask[..at]) }
    invariant if options == 0 {
      every bit: Int { not (is_in(mask[..at], bit) and @live.has(bit)) }
    }

    invariant if spoilers == 0 {
      every bit: Int { not (is_in(mask[..at], bit) and is_set(@taken_bits, bit)) }
    }

    bits = @live.within(word)
    options += bits.count_ones()
    spoilers |= word.bits & @taken_bits[word.at]
    proof masks.combining(word.bits, @taken_bits[word.at])
    prove if bits != 0 { bits.count_ones() > 0 }
    prove if bits.count_ones() == 1 {
      every bit in 0..64 {
        if masks.has_bit(bits, bit) { bit == bits.trailing_zeros() }
      }
    }
  }

  (options, spoilers)
}

fn Search.first_live_pair(self, mask: [Word]) -> Pair? {
  claim if result is some(pair) {
    bit = @table.steps.bit(pair)
    is_in(mask, bit) and @live.has(bit) and pair.step < 64 * @table.steps.words_per_cell
  } else {
    every bit: Int { not (is_in(mask, bit) and @live.has(bit)) }
  }

  for word in mask {
    bits = @live.within(word)
    if bits != 0 { return @table.lowest_in(Word { at: word.at, bits }) }
  }

  none
}

// Taken pairs share no cell, so together they're worth at most the sum of the cells' prices.
// Returns false if that's too little. Otherwise it rules out each pair that would waste more than
// there is to spare, and then takes a pair.
fn Search.prune_and_choose(edit self) -> Bool {
  proved require @is_sound(), @is_surveyed()
  claim if result { @is_sound() } else { @can_back_up() and is_refuted(@table, @choices) }

  spare = @price_cells()
  proof continuing(old self, self)
  if spare < 0 { return false }
  if @is_tight is none { @is_tight = @lots.any(lot => lot.price > spare) }

  spec priced = self
  has_dropped = @drop_wasteful_offers(spare)
  proof dropping(priced, self, spare)
  if has_dropped {
    before = @taken.size
    is_alive = @survey()
    if not is_alive { return false }
    if @taken.size != before { return true }
  }

  pair = if @is_tight == true {
    @scarcest_pair(spare) else return false
  } else {
    @best_pair(_ => true)
  }

  @choose(pair)
  true
}

inline fn Search.choose(edit self, pair: Pair) {
  proved require @is_sound(), @is_surveyed()
  claim @is_sound()

  @choices.push(Choice {
    pair,
    taken_count: @taken.size,
    open_count: @open_count,
    live_mark: @live.mark(),
  })

  proof choosing(old self, self)
  spec chosen = self
  @take_pair(pair)
  proof continuing(chosen, self)
}

// Returns how far the prices come to more than the open placements need.
inline fn Search.price_cells(edit self) -> Int {
  proved require @is_surveyed(), @lots.size == @table.area.cell_count()
  claim @continues(old self), @loses_nothing(old self), @lots.size == old @lots.size
  claim every pairing: Pairing {
    if (old self).admits(pairing) { @is_bounded(pairing, result) }
  }

  needed = @weigh_placements()
  @collect_offers()
  spare = @lower_prices() - 2 * needed
  prove every pairing: Pairing {
    if (old self).admits(pairing) { @admits(pairing) and @is_bounded(pairing, spare) }
  } by {
    pricing(old self, self, pairing, needed)
  }

  spare
}

// Returns the total weight. Dead pairs get gains too, which is quicker than skipping them.
simd fn Search.weigh_placements(edit self) -> Int {
  require @open_count <= @placements.size
  claim result == @placements[..@open_count].sum(open => weight_of(open, @is_tight != false))
  claim are_weighed(@gains, @table, @placements[..@open_count], @is_tight != false)

  edit gains = @gains[..]
  gains.fill(0)
  (per_word, is_even) = (@table.steps.per_word, @is_tight != false)
  var total = 0, tests = gains.size / 8
  spec opens = @placements[..@open_count]
  for at, open in @placements[..@open_count] {
    invariant are_weighed(gains, @table, opens[..at], is_even)

    weight = if is_even { 1 } else { 1 + Int(weight_scale / open.options / open.options) }
    total += weight
    tests += add_weight(edit gains, @table.inside.mask(open.placement), per_word, weight)
  }

  @tests += tests
  total
}

// Adds to the gain of each pair in the mask, and returns how many there are.
inline fn add_weight(edit gains: [Int], mask: [Word], per_word: Size, weight: Int) -> Int {
  proved require weight >= 0
  claim have_gained(old gains, gains, mask, per_word, weight)

  var count = 0
  for at, word in mask {
    invariant have_gained(old gains, gains, mask[..at], per_word, weight)

    spec before = gains
    var remaining = word.bits
    start = Int(word.at) * per_word
    count += remaining.count_ones()
    while remaining != 0 {
      invariant every slot, gain in gains { gain >= before[slot] }
      invariant every bit in 0..64 {
        if masks.has_bit(word.bits, bit) and not masks.has_bit(remaining, bit) {
          start + bit < gains.size and gains[start + bit] >= before[start + bit] + weight
        }
      }

      proof masks.lowest_bit(remaining)
      gains[start + remaining.trailing_zeros()] += weight
      remaining &= remaining - 1
    }
  }

  count
}

// Lists the live pairs that spoil something, and prices each cell at its best pair's gain.
simd fn Search.collect_offers(edit self) {
  claim @has_collected(old self, @lots.size)
  claim @has_offered(old @live, 64 * (@lots.size * @table.steps.words_per_cell))
  claim every offer in @offers { offer.pair.first < @lots.size }

  @offers.clear()
  @lots.fill(Lot {})
  steps = @table.steps
  for first in 0..@lots.size {
    var price = @lots[first].price
    for part in 0..steps.words_per_cell {
      invariant @has_offered(old @live, 64 * (first * steps.words_per_cell + part))

      at = u32(first * steps.words_per_cell + part)
      var remaining = @live.within(Word { at, bits: u64.max_value() }), useless: u64 = 0
      spec var next = 0

      while remaining != 0 {
        invariant @has_collected(old self, first), @has_offered(old @live, 64 * at + next)
        invariant @is_live_from(at, next, remaining), @are_useless(at, useless)

        proof masks.lowest_bit(remaining)
        bit = remaining.trailing_zeros()
        remaining &= remaining - 1
        slot = Int(at) * steps.per_word + bit
        (gain, second) = (@gains[slot], @table.seconds[slot])
        prove gain == gain_at(@gains, steps.per_word, 64 * at + bit)
        prove @has_offered(old @live, 64 * at + bit)
        spec next = bit + 1
        if gain == 0 {
          useless |= u64(1) << bit
          continue
        }

        price = max(price, gain)
        @lots[second].price = max(@lots[second].price, gain)
        pair = Pair { first: u32(first), step: u32(64 * part + bit) }
        prove steps.bit(pair) == 64 * at + bit
        proof pair_masks.second_at(@table, pair, slot)
        @offers.push(Offer { pair, second, worth: 2 * gain })
      }

      @live.remove_word(Word { at, bits: useless })
    }

    @lots[first].price = price
    @lots[first].offers_end = @offers.size
  }

  @tests += @offers.size + @lots.size
}

// Lowers each price in turn, as far as its pairs allow, and returns their sum.
fn Search.lower_prices(edit self) -> Int {
  proved require are_grouped(@offers, @lots, @lots.size), every lot in @lots { lot.floor == 0 }
  proved require every offer in @offers { offer.pair.first < @lots.size }
  claim result == @lots.sum(lot => lot.price), every lot in @lots { lot.price >= 0 }
  claim @lots.size == old @lots.size

  // No pair is worth more than its two cells cost.
  claim every offer in @offers {
    offer.second == offer.pair.first or (offer.second < @lots.size and waste(@lots, offer) >= 0)
  }

  edit lots = @lots[..]
  if @table.area.kind == :patch {
    // A pair that wraps around has its second cell's turn first.
    for offer in @offers {
      if offer.second > offer.pair.first { continue }
      asked = offer.worth - lots[offer.pair.first].price
      lots[offer.second].floor = max(lots[offer.second].floor, asked)
    }
  }

  var total = 0, start = 0
  for cell in 0..lots.size {
    invariant every i, lot in lots {
      lot.offers_end == (old @lots)[i].offers_end and lot.floor >= 0
    }

    invariant start == start_of(old @lots, cell), total == lots[..cell].sum(lot => lot.price)
    invariant every i in 0..cell { lots[i].price >= 0 }
    invariant every offer in @offers {
      if offer.pair.first < cell { is_paid_for(lots, offer, cell) }
    }

    offers = @offers[start..lots[cell].offers_end]

    start = lots[cell].offers_end
    var price = lots[cell].floor
    for at, offer in offers {
      invariant price >= lots[cell].floor
      invariant every done in offers[..at] {
        done.second < lots.size and price >= done.worth - lots[done.second].price
      }

      price = max(price, offer.worth - lots[offer.second].price)
    }

    spec before = lots
    for at, offer in offers {
      invariant only_floors_rose(before, lots)
      invariant every done in offers[..at] { lots[done.second].floor >= done.worth - price }

      lots[offer.second].floor = max(lots[offer.second].floor, offer.worth - price)
    }

    lots[cell].price = price
    prove lots[..cell].sum(lot => lot.price) == before[..cell].sum(lot => lot.price)
    total += price
  }

  @tests += @offers.size
  total
}

// Returns false if there were none.
fn Search.drop_wasteful_offers(edit self, spare: Int) -> Bool {
  claim @live.remembers(old @live), @keeps_thrifty(old @live, old @offers, spare)
  claim every offer in old @offers { waste(@lots, offer) > spare or @offers.has(offer) }

  var kept = 0
  for at in 0..@offers.size {
    invariant kept <= at,
      @offers.size == old @offers.size,
      every i in at..@offers.size { @offers[i] == (old @offers)[i] }

    offer = @offers[at]
    if @lots[offer.pair.first].price + @lots[offer.second].price - offer.worth > spare {
      @live.remove_word(@table.bit_of(offer.pair))
    } else {
      @offers[kept] = offer
      kept += 1
    }
  }

  has_dropped = kept < @offers.size
  @offers.truncate(kept)
  has_dropped
}

// Returns the best pair for the placement that has the fewest, or for a cell that has fewer still
// and costs too much to leave out. Returns none if such a cell has no pair.
fn Search.scarcest_pair(self, spare: Int) -> Pair? {
  proved require @is_surveyed()
  claim if result is none {
    any cell, lot in @lots {
      lot.price > spare and not @offers.any(offer => offer.touches(cell))
    }
  }

  var counts = List.filled(@lots.size, u32(0))
  for at, offer in @offers {
    invariant every cell, count in counts {
      count > 0 or not @offers[..at].any(done => done.touches(cell))
    }

    counts[offer.pair.first] += 1
    counts[offer.second] += 1
  }

  open = @placements[..@open_count].min_by(open => open.options) else panic("one is open")
  var scarcest: Size? = none, fewest = open.options
  for cell, count in counts {
    if count < fewest and @lots[cell].price > spare { (scarcest, fewest) = (cell, count) }
  }

  if fewest == 0 { return none }
  if scarcest is some(cell) {
    return @best_pair(offer => offer.pair.first == cell or offer.second == cell)
  }

  mask = @table.inside.mask(open.placement)
  @best_pair(offer => {
    bit = @table.bit_of(offer.pair)
    mask.any(word => word.at == bit.at and word.bits & bit.bits != 0)
  })
}

inline fn Search.best_pair(self, is_wanted: fn(Offer) -> Bool) -> Pair {
  var best: Pair? = none, most = 0
  for offer in @offers {
    if offer.worth > most and is_wanted(offer) { (best, most) = (offer.pair, offer.worth) }
  }

  best else panic("what's branched on has a live pair")
}

fn Search.take_pair(edit self, pair: Pair) {
  claim @live.remembers(old @live), @taken.size == old @taken.size + 1
  claim every pairing: Pairing {
    if (old self).admits(pairing) and @table.steps.is_used(pair, pairing) { @admits(pairing) }
  }

  @taken.push(pair)
  bit = @table.bit_of(pair)
  proof masks.combining(@taken_bits.get(bit.at) else 0, bit.bits)
  @taken_bits[bit.at] |= bit.bits

  second = @table.seconds[@table.slot(pair)]
  remove_touching(edit @live, @table, pair.first)
  remove_touching(edit @live, @table, second)
  @tests += 2 * @table.steps.all.size
  prove every pairing: Pairing, other: Pair {
    if defends(pairing, @table.shapes, @table.area)
        and @table.steps.is_used(pair, pairing)
        and @table.steps.is_used(other, pairing)
        and (old self).can_use(other) {
      @can_use(other)
    }
  } by {
    pair_masks.used_pairs_are_apart(@table.steps, pairing, @table.shapes, pair, other)
  }
}

inline fn remove_touching(edit live: FastSet, table: PairMasks, cell: u32) {
  claim live.remembers(old live), only_lost_touching(old live, live, table, cell)

  table.each_touching(cell, word => { live.remove_word(word) })
}

// Undoes the last choice and rules its pair out. Returns false if there's none to undo.
fn Search.back_up(edit self) -> Bool {
  proved require @can_back_up(), is_refuted(@table, @choices)
  claim if result { @is_sound() } else { has_no_pairing(@table.shapes, @table.area) }

  choice = @choices.pop() else return false
  for pair in @taken[choice.taken_count..] {
    bit = @table.bit_of(pair)
    @taken_bits[bit.at] &= ~bit.bits
  }

  @taken.truncate(choice.taken_count)
  @open_count = choice.open_count
  @live.restore(choice.live_mark)
  proof restoring(old self, self)
  @rule_out(choice.pair)

  // These symmetries keep the choices, and so also the pairs that earlier failures ruled out. If an
  // image of the pair led to a pairing, the pair itself would have.
  count = @mirrors.sort_out(@table, @choices, edit @tests)
  if count > 1 {
    for at in 0..count {
      image = @table.image(choice.pair, @mirrors.symmetries[at])
      proof mirroring(@table, @choices, @mirrors.symmetries[at], choice.pair, image)
      @rule_out(image)
    }

    @tests += count * tests_per_image
  }

  true
}

inline fn Search.rule_out(edit self, pair: Pair) {
  require pair.step < 64 * @table.steps.words_per_cell
  proved require @has_marks(), @admits_followers(), is_excluded(@table, @choices, pair)
  claim @has_marks(), @admits_followers()

  @live.remove_word(@table.bit_of(pair))
  proof excluding(old self, self, pair)
}
