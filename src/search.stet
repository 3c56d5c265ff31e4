// A complete search for disjoint pairs that spoil every placement in one area.
//
// It takes the pair that does the most for the placements that have the fewest pairs left. If that
// leads nowhere, it backs up and rules the pair out, along with its mirror images
// (search_mirrors.stet). A bound on what the free cells could still spoil ends most hopeless lines
// early (search_prices.stet).
import ./defense { Pairing }
import ./denial { defends, has_no_pairing }
import ./fast_set { FastSet }
import ./masks { Word, is_in, is_set }
import ./outcome { Outcome, Report }
import ./pair_masks { Pair, PairMasks }
import ./search_mirrors { Mirrors, fixes, tests_per_image }
import ./search_prices { Open, Prices, is_within_reach, row }
import ./symmetry { Symmetry, mirror_defends }
import ./work { Work }

part proofs/search, proofs/search_choices

// A pair that was taken by choice, and the marks that undo it and all that followed.
pub type Choice { pub readonly pair: Pair, taken_count: Size, open_count: Size, live_mark: Size }

// An area is tight if the first pricing, which is a plain count, shows that some cell can't be left
// out. Placements then keep equal weights, as others would loosen that count.
table Tightness | weighs_evenly: Bool | branches_on_scarcest: Bool {
  unknown       | true                | false
  tight         | true                | true
  loose         | false               | false
}

type Search {
  table: read PairMasks,
  placements: List<Open>,  // the first `open_count` are those that no taken pair spoils
  open_count: Size,
  live: FastSet,  // the pairs that can still be taken
  taken: List<Pair> = [],
  taken_bits: List<u64>,  // the same, as a mask
  choices: List<Choice> = [],
  prices: Prices,
  mirrors: Mirrors = Mirrors.new(),
  tightness: Tightness = :unknown,
  tests: Int = 0,
}

// Gives up at the first step after it has made `effort` mask tests.
pub fn run(table: PairMasks, effort: Int) -> Report {
  claim if result.outcome is :impossible { has_no_pairing(table.shapes, table.area) }

  count = table.inside.size()
  var search = Search {
    table,
    placements: List.filled_by(count, placement => Open { placement: u32(placement), options: 0 }),
    open_count: count,
    live: FastSet.of(table.useful),
    taken_bits: List.filled(table.useful.size, u64(0)),
    prices: Prices.new(table),
  }

  proof starting(search)
  search.drop_pairs_on_stones()
  outcome = search.run(effort)
  Report { outcome, spent: Work { tests: search.tests } }
}

fn Search.drop_pairs_on_stones(edit self) {
  claim @loses_nothing(old self)

  for cell in @table.area.occupied() {
    spec before = self
    remove_touching(edit @live, @table, u32(cell))
    @tests += @table.steps.all.size
    proof avoiding_a_stone(before, self, cell)
  }
}

fn Search.run(edit self, effort: Int) -> Outcome {
  proved require @is_sound()
  claim if result is :impossible { has_no_pairing(@table.shapes, @table.area) }

  while @tests < effort {
    // Any pairing that has the chosen pairs is still within reach, and each choice can be undone.
    invariant @is_sound()

    spec start = self
    before = @taken.size
    is_alive = @survey()
    proof continuing(start, self)
    if is_alive {
      // Forced moves can force others right across a large area, so each survey is a step of its
      // own.
      if @taken.size != before { continue }
      if @open_count == 0 { return :found(@table.pairing(@taken)) }
      if @prune_and_choose() { continue }
    }

    if not @back_up() { return :impossible }
  }

  :out_of_effort
}

// Closes the placements that have been spoiled, takes each pair that's the last one in an open
// placement, and counts the others' live pairs. Returns false at a dead end.
simd fn Search.survey(edit self) -> Bool {
  require @open_count <= @placements.size
  claim @continues(old self)
  claim if result { @loses_nothing(old self) } else { (old self).is_hopeless() }
  claim if result and @taken.size == old @taken.size { @is_surveyed() }

  var at = 0
  while at < @open_count {
    invariant @continues(old self), @loses_nothing(old self), @taken.size >= old @taken.size

    mask = @table.inside.mask(@placements[at].placement)
    @tests += mask.size
    (options, spoilers) = @count_options(mask)
    if spoilers == 0 and options > 1 {
      @placements[at].options = u32(options)
      at += 1
      continue
    }

    if spoilers == 0 {
      proof needing_a_pair(self, at)
      pair = @first_live_pair(mask) else return false
      proof forcing(self, mask, pair)
      @take_pair(pair)
    }

    spec unswapped = self
    @open_count -= 1
    @placements.swap(at, @open_count)
    proof reordering(old self, unswapped, self, at, @open_count)
  }

  true
}

// Returns the number of live pairs in the mask, and a word that's 0 if it has no taken pair.
inline fn Search.count_options(self, mask: [Word]) -> (Int, u64) {
  claim @has_counted(mask, result.0, result.1)

  var options = 0, spoilers: u64 = 0
  for at, word in mask {
    invariant @has_counted(mask[..at], options, spoilers)

    options += @live.within(word).count_ones()
    spoilers |= word.bits & @taken_bits[word.at]
    proof counting_a_word(@live.within(word), word.bits, @taken_bits[word.at])
  }

  (options, spoilers)
}

fn Search.first_live_pair(self, mask: [Word]) -> Pair? {
  claim if result is some(pair) {
    bit = @table.steps.bit(pair)
    is_in(mask, bit) and @live.has(bit) and pair.step < 64 * @table.steps.words_per_cell
  } else {
    every bit: Int { not (is_in(mask, bit) and @live.has(bit)) }
  }

  for word in mask {
    bits = @live.within(word)
    if bits != 0 { return @table.lowest_in(Word { at: word.at, bits }) }
  }

  none
}

// Returns false if the cells' prices come to too little. Otherwise it rules out each pair that
// would waste more than there is to spare, and then takes a pair.
fn Search.prune_and_choose(edit self) -> Bool {
  proved require @is_sound(), @is_surveyed()
  claim if result { @is_sound() } else { @can_back_up() and is_refuted(@table, @choices) }

  spare = @price_cells()
  proof continuing(old self, self)
  if spare < 0 { return false }
  if @tightness == :unknown {
    @tightness = if @prices.has_dear_cell(spare) { :tight } else { :loose }
  }

  spec priced = self
  has_dropped = @prices.drop_wasteful_offers(@table, spare, edit @live)
  proof dropping(priced, self, spare)
  if has_dropped {
    before = @taken.size
    is_alive = @survey()
    if not is_alive { return false }
    if @taken.size != before { return true }
  }

  pair = if @tightness.branches_on_scarcest {
    @scarcest_pair(spare) else return false
  } else {
    @prices.best_pair(_ => true)
  }

  @choose(pair)
  true
}

inline fn Search.choose(edit self, pair: Pair) {
  proved require @is_sound(), @is_surveyed()
  claim @is_sound()

  @choices.push(Choice {
    pair,
    taken_count: @taken.size,
    open_count: @open_count,
    live_mark: @live.mark(),
  })

  proof choosing(old self, self)
  spec chosen = self
  @take_pair(pair)
  proof continuing(chosen, self)
}

// Returns how much the prices leave to spare.
inline fn Search.price_cells(edit self) -> Int {
  proved require @is_surveyed(), @open_count <= @placements.size, @prices.are_for(@table)
  claim @continues(old self), @loses_nothing(old self), @prices.are_for(@table)
  claim every pairing: Pairing {
    if (old self).admits(pairing) { @prices.bound(@table, pairing, result) }
  }

  opens = @placements[..@open_count]
  spare = @prices.update(@table, opens, @tightness.weighs_evenly, edit @live, edit @tests)
  proof reaching(old self)
  proof reaching(self)
  spare
}

// Returns the best pair for the placement that has the fewest, or for a cell that has fewer still
// and costs too much to leave out. Returns none if such a cell has no pair.
fn Search.scarcest_pair(self, spare: Int) -> Pair? {
  proved require @is_surveyed()
  claim if result is none { not @prices.serve_dear_cells(spare) }

  open = @placements[..@open_count].min_by(open => open.options) else panic("one is open")
  if @prices.scarcest_dear_cell(spare, fewer_than: open.options) is some((cell, count)) {
    if count == 0 { return none }
    return @prices.best_pair(offer => offer.pair.first == cell or offer.second == cell)
  }

  mask = @table.inside.mask(open.placement)
  @prices.best_pair(offer => {
    bit = @table.bit_of(offer.pair)
    mask.any(word => word.at == bit.at and word.bits & bit.bits != 0)
  })
}

fn Search.take_pair(edit self, pair: Pair) {
  claim @live.remembers(old @live), @taken.size == old @taken.size + 1
  claim every pairing: Pairing {
    if (old self).admits(pairing) and @table.steps.is_used(pair, pairing) { @admits(pairing) }
  }

  @taken.push(pair)
  bit = @table.bit_of(pair)
  @taken_bits[bit.at] |= bit.bits

  second = @table.seconds[@table.slot(pair)]
  remove_touching(edit @live, @table, pair.first)
  remove_touching(edit @live, @table, second)
  @tests += 2 * @table.steps.all.size
  proof taking(old self, self, pair, second)
}

inline fn remove_touching(edit live: FastSet, table: PairMasks, cell: u32) {
  claim live.remembers(old live), only_lost_touching(old live, live, table, cell)

  table.each_touching(cell, word => { live.remove_word(word) })
}

// Undoes the last choice and rules its pair out. Returns false if there's none to undo.
fn Search.back_up(edit self) -> Bool {
  proved require @can_back_up(), is_refuted(@table, @choices)
  claim if result { @is_sound() } else { has_no_pairing(@table.shapes, @table.area) }

  choice = @choices.pop() else return false
  for pair in @taken[choice.taken_count..] {
    bit = @table.bit_of(pair)
    @taken_bits[bit.at] &= ~bit.bits
  }

  @taken.truncate(choice.taken_count)
  @open_count = choice.open_count
  @live.restore(choice.live_mark)
  proof restoring(old self, self)
  @rule_out(choice.pair)

  // These symmetries keep the choices, and so also the pairs that earlier failures ruled out. If an
  // image of the pair led to a pairing, the pair itself would have.
  count = @mirrors.sort_out(@table, @choices, edit @tests)
  if count > 1 {
    for at in 0..count {
      image = @table.image(choice.pair, @mirrors.symmetries[at])
      proof mirroring(@table, @choices, @mirrors.symmetries[at], choice.pair, image)
      @rule_out(image)
    }

    @tests += count * tests_per_image
  }

  true
}

inline fn Search.rule_out(edit self, pair: Pair) {
  require pair.step < 64 * @table.steps.words_per_cell
  proved require @has_marks(), @admits_followers(), is_excluded(@table, @choices, pair)
  claim @has_marks(), @admits_followers()

  @live.remove_word(@table.bit_of(pair))
  proof excluding(old self, self, pair)
}
