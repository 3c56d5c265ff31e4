// Why the complete search never loses sight of a pairing.
part of search

// Says whether one of the first `count` placements contains the pair.
spec fn is_wanted(table: PairMasks, placements: [Open], count: Int, pair: Pair) -> Bool {
  any i, open in placements { i < count and is_in(row(table, open), table.steps.bit(pair)) }
}

spec fn Search.can_use(self, pair: Pair) -> Bool {
  @live.has(@table.steps.bit(pair)) or is_set(@taken_bits, @table.steps.bit(pair))
}

// The pairing is a defense, and each pair that it has in an open placement is live or taken.
spec fn Search.admits(self, pairing: Pairing) -> Bool {
  defends(pairing, @table.shapes, @table.area) and every pair: Pair {
    if @table.steps.is_used(pair, pairing) and is_wanted(@table, @placements, @open_count, pair) {
      @can_use(pair)
    }
  }
}

spec fn Search.is_hopeless(self) -> Bool {
  every pairing: Pairing { not @admits(pairing) }
}

spec fn Search.loses_nothing(self, earlier: Search) -> Bool {
  every pairing: Pairing {
    if earlier.admits(pairing) { @admits(pairing) }
  }
}

// The marks that were taken earlier still hold: placements have only moved among the open ones.
spec fn Search.continues(self, earlier: Search) -> Bool {
  @live.remembers(earlier.live)
    and @open_count <= earlier.open_count <= earlier.placements.size
    and @placements.size == earlier.placements.size
    and every i, open in @placements {
      if i < earlier.open_count {
        any j in 0..earlier.open_count { earlier.placements[j].placement == open.placement }
      } else {
        open == earlier.placements[i]
      }
    }
}

spec fn Search.is_unspoiled(self, open: Open) -> Bool {
  open.placement < @table.inside.rows().size and open.options > 0 and every bit: Int {
    not (is_in(row(@table, open), bit) and is_set(@taken_bits, bit))
  }
}

spec fn Search.is_surveyed(self) -> Bool {
  every i, open in @placements {
    if i < @open_count { @is_unspoiled(open) }
  }
}

// After a survey, no open placement has a taken pair, so only the live ones count.
proof fn reaching(search: Search) {
  require search.is_surveyed(), search.open_count <= search.placements.size
  claim every pairing: Pairing {
    search.admits(pairing)
      == is_within_reach(pairing, search.table, search.placements[..search.open_count], search.live)
  }
}

spec fn has_one_at_most(live: FastSet, mask: [Word]) -> Bool {
  every a: Int, b: Int {
    if is_in(mask, a) and live.has(a) and is_in(mask, b) and live.has(b) { a == b }
  }
}

spec fn only_lost_touching(before: FastSet, after: FastSet, table: PairMasks, cell: Int) -> Bool {
  every pair: Pair {
    if table.steps.is_pair(pair, table.area) and before.has(table.steps.bit(pair)) {
      after.has(table.steps.bit(pair))
        or pair.first == cell
        or table.steps.second_of(pair, table.area) == cell
    }
  }
}

// Two open placements have changed places.
proof fn reordering(start: Search, before: Search, after: Search, i: Int, j: Int) {
  require before.continues(start), before.loses_nothing(start)
  require identical(after, Search {
    ..before,
    placements: after.placements,
    open_count: after.open_count,
    tests: after.tests,
  })

  require 0 <= i <= j < before.open_count, after.open_count <= before.open_count
  require after.placements.size == before.placements.size
  require after.placements[i].placement == before.placements[j].placement,
    after.placements[j].placement == before.placements[i].placement
  require every k, open in after.placements { k == i or k == j or open == before.placements[k] }
  claim after.continues(start), after.loses_nothing(start)

  prove every pair: Pair {
    if is_wanted(after.table, after.placements, after.open_count, pair) {
      is_wanted(before.table, before.placements, before.open_count, pair)
    }
  }
}

// Each pairing that's still admitted uses one of the mask's live pairs.
spec fn Search.needs(self, mask: [Word]) -> Bool {
  every pairing: Pairing {
    if @admits(pairing) {
      any pair: Pair {
        @table.steps.is_used(pair, pairing)
          and is_in(mask, @table.steps.bit(pair))
          and @live.has(@table.steps.bit(pair))
      }
    }
  }
}

proof fn needing_a_pair(search: Search, at: Int) {
  require 0 <= at < search.open_count <= search.placements.size,
    search.placements[at].placement < search.table.inside.rows().size
  require every bit: Int {
    not (is_in(row(search.table, search.placements[at]), bit) and is_set(search.taken_bits, bit))
  }

  claim search.needs(row(search.table, search.placements[at]))

  prove search.table.steps.is_needed(
    row(search.table, search.placements[at]),
    search.table.shapes,
    search.table.area,
  )
}

proof fn forcing(search: Search, mask: [Word], last: Pair) {
  require search.needs(mask),
    has_one_at_most(search.live, mask),
    last.step < 64 * search.table.steps.words_per_cell
  require is_in(mask, search.table.steps.bit(last)), search.live.has(search.table.steps.bit(last))
  claim every pairing: Pairing {
    if search.admits(pairing) { search.table.steps.is_used(last, pairing) }
  }
}
