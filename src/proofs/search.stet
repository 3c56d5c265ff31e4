// Why the complete search never loses sight of a pairing.
part of search

// Says whether one of the first `count` placements contains the pair.
spec fn is_wanted(table: PairMasks, placements: [Open], count: Int, pair: Pair) -> Bool {
  any i, open in placements { i < count and is_in(row(table, open), table.steps.bit(pair)) }
}

spec fn Search.can_use(self, pair: Pair) -> Bool {
  @live.has(@table.steps.bit(pair)) or is_set(@taken_bits, @table.steps.bit(pair))
}

// The pairing is a defense, and each pair that it has in an open placement is live or taken.
spec fn Search.admits(self, pairing: Pairing) -> Bool {
  defends(pairing, @table.shapes, @table.area) and every pair: Pair {
    if @table.steps.is_used(pair, pairing) and is_wanted(@table, @placements, @open_count, pair) {
      @can_use(pair)
    }
  }
}

spec fn Search.is_hopeless(self) -> Bool {
  every pairing: Pairing { not @admits(pairing) }
}

spec fn Search.loses_nothing(self, earlier: Search) -> Bool {
  every pairing: Pairing {
    if earlier.admits(pairing) { @admits(pairing) }
  }
}

// The marks that were taken earlier still hold: placements have only moved among the open ones.
spec fn Search.continues(self, earlier: Search) -> Bool {
  @live.remembers(earlier.live)
    and @open_count <= earlier.open_count <= earlier.placements.size
    and @placements.size == earlier.placements.size
    and every i, open in @placements {
      if i < earlier.open_count {
        any j in 0..earlier.open_count { earlier.placements[j].placement == open.placement }
      } else {
        open == earlier.placements[i]
      }
    }
}

spec fn Search.is_unspoiled(self, open: Open) -> Bool {
  open.placement < @table.inside.rows().size and open.options > 0 and every bit: Int {
    not (is_in(row(@table, open), bit) and is_set(@taken_bits, bit))
  }
}

spec fn Search.is_surveyed(self) -> Bool {
  every i, open in @placements {
    if i < @open_count { @is_unspoiled(open) }
  }
}

// After a survey, no open placement has a taken pair, so only the live ones count.
proof fn reaching(search: Search) {
  require search.is_surveyed(), search.open_count <= search.placements.size
  claim every pairing: Pairing {
    search.admits(pairing)
      == is_within_reach(pairing, search.table, search.placements[..search.open_count], search.live)
  }
}

spec fn has_one_at_most(live: FastSet, mask: [Word]) -> Bool {
  every a: Int, b: Int {
    if is_in(mask, a) and live.has(a) and is_in(mask, b) and live.has(b) { a == b }
  }
}

// `options` counts the mask's live pairs, as far as two, and `spoilers` shows any taken one.
spec fn Search.has_counted(self, mask: [Word], options: Int, spoilers: u64) -> Bool {
  options >= 0
    and (if options <= 1 { has_one_at_most(@live, mask) })
    and (if options == 0 {
      every bit: Int { not (is_in(mask, bit) and @live.has(bit)) }
    })
    and if spoilers == 0 {
      every bit: Int { not (is_in(mask, bit) and is_set(@taken_bits, bit)) }
    }
}

proof fn counting_a_word(live: u64, inside: u64, taken: u64) {
  claim if live != 0 { live.count_ones() > 0 }
  claim every bit in 0..64 {
    if live.count_ones() == 1 and masks.has_bit(live, bit) { bit == live.trailing_zeros() }
  }

  claim every bit in 0..64 {
    masks.has_bit(inside & taken, bit) == (masks.has_bit(inside, bit) and masks.has_bit(taken, bit))
  }
}

spec fn only_lost_touching(before: FastSet, after: FastSet, table: PairMasks, cell: Int) -> Bool {
  every pair: Pair {
    if table.steps.is_pair(pair, table.area) and before.has(table.steps.bit(pair)) {
      after.has(table.steps.bit(pair))
        or pair.first == cell
        or table.steps.second_of(pair, table.area) == cell
    }
  }
}

// Any pair that could be used earlier still can, unless it has one of the two cells.
spec fn Search.only_lost_at(self, earlier: Search, a: Int, b: Int) -> Bool {
  identical(@table, earlier.table) and every pair: Pair {
    if @table.steps.is_pair(pair, @table.area) and earlier.can_use(pair) {
      second = @table.steps.second_of(pair, @table.area)
      @can_use(pair) or pair.first == a or pair.first == b or second == a or second == b
    }
  }
}

spec fn Search.keeps_pairs_of(self, earlier: Search, pairing: Pairing) -> Bool {
  every pair: Pair {
    if @table.steps.is_used(pair, pairing) and earlier.can_use(pair) { @can_use(pair) }
  }
}

proof fn avoiding_a_stone(before: Search, after: Search, cell: Int) {
  require denial.is_occupied(before.table.area, cell), after.only_lost_at(before, cell, cell)
  claim every pairing: Pairing {
    if defends(pairing, before.table.shapes, before.table.area) {
      after.keeps_pairs_of(before, pairing)
    }
  }

  table = before.table
  prove every pairing: Pairing, pair: Pair {
    if defends(pairing, table.shapes, table.area)
        and table.steps.is_used(pair, pairing)
        and before.can_use(pair) {
      after.can_use(pair)
    }
  } by {
    pair_masks.used_pair_is_free(table.steps, pairing, table.shapes, pair, cell)
  }
}

// A pairing that has the pair has no other that shares a cell with it.
proof fn taking(before: Search, after: Search, pair: Pair, second: Int) {
  require after.can_use(pair), after.only_lost_at(before, pair.first, second)
  require if before.table.steps.is_pair(pair, before.table.area) {
    second == before.table.steps.second_of(pair, before.table.area)
  }

  claim every pairing: Pairing {
    if before.admits(pairing) and before.table.steps.is_used(pair, pairing) {
      after.keeps_pairs_of(before, pairing)
    }
  }

  table = before.table
  prove every pairing: Pairing, other: Pair {
    if defends(pairing, table.shapes, table.area)
        and table.steps.is_used(pair, pairing)
        and table.steps.is_used(other, pairing)
        and before.can_use(other) {
      after.can_use(other)
    }
  } by {
    pair_masks.used_pairs_are_apart(table.steps, pairing, table.shapes, pair, other)
  }
}

// Two open placements have changed places.
proof fn reordering(start: Search, before: Search, after: Search, i: Int, j: Int) {
  require before.continues(start), before.loses_nothing(start)
  require identical(after, Search {
    ..before,
    placements: after.placements,
    open_count: after.open_count,
    tests: after.tests,
  })

  require 0 <= i <= j < before.open_count, after.open_count <= before.open_count
  require after.placements.size == before.placements.size
  require after.placements[i].placement == before.placements[j].placement,
    after.placements[j].placement == before.placements[i].placement
  require every k, open in after.placements { k == i or k == j or open == before.placements[k] }
  claim after.continues(start), after.loses_nothing(start)

  prove every pair: Pair {
    if is_wanted(after.table, after.placements, after.open_count, pair) {
      is_wanted(before.table, before.placements, before.open_count, pair)
    }
  }
}

// Each pairing that's still admitted uses one of the mask's live pairs.
spec fn Search.needs(self, mask: [Word]) -> Bool {
  every pairing: Pairing {
    if @admits(pairing) {
      any pair: Pair {
        @table.steps.is_used(pair, pairing)
          and is_in(mask, @table.steps.bit(pair))
          and @live.has(@table.steps.bit(pair))
      }
    }
  }
}

proof fn needing_a_pair(search: Search, at: Int) {
  require 0 <= at < search.open_count <= search.placements.size,
    search.placements[at].placement < search.table.inside.rows().size
  require every bit: Int {
    not (is_in(row(search.table, search.placements[at]), bit) and is_set(search.taken_bits, bit))
  }

  claim search.needs(row(search.table, search.placements[at]))

  prove search.table.steps.is_needed(
    row(search.table, search.placements[at]),
    search.table.shapes,
    search.table.area,
  )
}

proof fn forcing(search: Search, mask: [Word], last: Pair) {
  require search.needs(mask),
    has_one_at_most(search.live, mask),
    last.step < 64 * search.table.steps.words_per_cell
  require is_in(mask, search.table.steps.bit(last)), search.live.has(search.table.steps.bit(last))
  claim every pairing: Pairing {
    if search.admits(pairing) { search.table.steps.is_used(last, pairing) }
  }
}
