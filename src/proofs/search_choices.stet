// Why the complete search, once it has backed out of every choice, has shown that there's no
// pairing.
part of search

// The pairing is a defense, and has each of the chosen pairs.
spec fn follows(pairing: Pairing, table: PairMasks, choices: [Choice]) -> Bool {
  defends(pairing, table.shapes, table.area)
    and every choice in choices { table.steps.is_used(choice.pair, pairing) }
}

spec fn is_refuted(table: PairMasks, choices: [Choice]) -> Bool {
  every pairing: Pairing { not follows(pairing, table, choices) }
}

spec fn is_excluded(table: PairMasks, choices: [Choice], pair: Pair) -> Bool {
  every pairing: Pairing {
    not (follows(pairing, table, choices) and table.steps.is_used(pair, pairing))
  }
}

spec fn Search.admits_followers(self) -> Bool {
  every pairing: Pairing {
    if follows(pairing, @table, @choices) { @admits(pairing) }
  }
}

// Undoing the choice at this depth would admit each pairing that follows the earlier ones.
spec fn can_undo(
  table: PairMasks,
  choices: [Choice],
  placements: [Open],
  live: FastSet,
  depth: Int,
) -> Bool {
  opaque

  require 0 <= depth < choices.size

  choice = choices[depth]
  every pairing: Pairing, pair: Pair {
    if follows(pairing, table, choices[..depth])
        and table.steps.is_used(pair, pairing)
        and is_wanted(table, placements, choice.open_count, pair) {
      live.had(choice.live_mark, table.steps.bit(pair))
    }
  }
}

spec fn Search.has_marks(self) -> Bool {
  @open_count <= @placements.size
    and @prices.are_for(@table)
    and (every j in 0..@choices.size, i in 0..j {
      @choices[i].live_mark <= @choices[j].live_mark
        and @choices[i].open_count >= @choices[j].open_count
    })
    and every depth, choice in @choices {
      choice.live_mark <= @live.mark()
        and @open_count <= choice.open_count
        and choice.open_count <= @placements.size
        and can_undo(@table, @choices, @placements, @live, depth)
    }
}

spec fn Search.can_back_up(self) -> Bool { @has_marks() and @mirrors.are_current(@table, @choices) }

// This holds before each step of the search.
spec fn Search.is_sound(self) -> Bool { @can_back_up() and @admits_followers() }

proof fn starting(search: Search) {
  require every bit: Int { search.live.has(bit) == is_set(search.table.useful, bit) }
  claim search.admits_followers()

  prove every open: Open, bit: Int {
    if is_in(row(search.table, open), bit) { is_set(search.table.useful, bit) }
  }
}

proof fn continuing(before: Search, after: Search) {
  require before.has_marks(), after.continues(before), identical(after.table, before.table)
  require after.choices == before.choices, after.prices.are_for(after.table)
  claim after.has_marks()

  prove every depth, choice in after.choices {
    can_undo(after.table, after.choices, after.placements, after.live, depth)
  } by {
    prove every pair: Pair {
      if is_wanted(after.table, after.placements, choice.open_count, pair) {
        is_wanted(before.table, before.placements, choice.open_count, pair)
      }
    }
  }
}

// If any pairing is left, each cell that costs more than there is to spare still has an offer.
proof fn dropping(before: Search, after: Search, spare: Int) {
  require before.has_marks(),
    after.live.remembers(before.live),
    after.prices.keep_thrifty(before.prices, before.table, before.live, after.live, spare)
  require identical(after, Search { ..before, live: after.live, prices: after.prices })
  require every pairing: Pairing {
    if follows(pairing, before.table, before.choices) {
      before.admits(pairing) and before.prices.bound(before.table, pairing, spare)
    }
  }

  claim after.has_marks(), after.admits_followers()
  claim is_refuted(after.table, after.choices) or after.prices.serve_dear_cells(spare)

  continuing(before, after)
}

proof fn choosing(before: Search, after: Search) {
  require before.is_sound(),
    before.is_surveyed(),
    identical(after, Search { ..before, choices: after.choices })
  require after.choices.last() is some(choice)
    and after.choices == before.choices + [choice]
    and choice.open_count == before.open_count
    and choice.live_mark == before.live.mark()
  claim after.is_sound()

  prove every depth in 0..before.choices.size {
    can_undo(after.table, after.choices, after.placements, after.live, depth)
  } by {
    prove can_undo(before.table, before.choices, before.placements, before.live, depth)
  }

  prove after.choices[..before.choices.size] == before.choices
  prove can_undo(after.table, after.choices, after.placements, after.live, before.choices.size)
}

proof fn restoring(before: Search, after: Search) {
  require before.can_back_up(), is_refuted(before.table, before.choices), before.choices.size > 0
  require identical(after.table, before.table),
    after.placements == before.placements,
    after.prices == before.prices
  require after.choices == before.choices[..before.choices.size - 1]
  require after.open_count == before.choices[after.choices.size].open_count
  require after.live.mark() == before.choices[after.choices.size].live_mark
  require every bit: Int {
    after.live.has(bit) == before.live.had(after.live.mark(), bit)
  }

  require every mark: Size, bit: Int {
    if mark <= after.live.mark() { after.live.had(mark, bit) == before.live.had(mark, bit) }
  }

  claim after.has_marks(), after.admits_followers()
  claim is_excluded(after.table, after.choices, before.choices[after.choices.size].pair)
  claim before.mirrors.are_sorted_out(after.table, after.choices)

  prove every depth in 0..after.choices.size {
    can_undo(after.table, after.choices, after.placements, after.live, depth)
  } by {
    prove can_undo(before.table, before.choices, before.placements, before.live, depth)
  }

  prove can_undo(before.table, before.choices, before.placements, before.live, after.choices.size)
}

proof fn excluding(before: Search, after: Search, pair: Pair) {
  require before.has_marks(),
    before.admits_followers(),
    is_excluded(before.table, before.choices, pair)
  require identical(after, Search { ..before, live: after.live }), after.live.remembers(before.live)
  require pair.step < 64 * before.table.steps.words_per_cell
  require every bit: Int {
    after.live.has(bit) == (before.live.has(bit) and bit != before.table.steps.bit(pair))
  }

  claim after.has_marks(), after.admits_followers()

  continuing(before, after)
  prove every other: Pair {
    if before.table.steps.is_pair(other, before.table.area)
        and before.table.steps.bit(other) == before.table.steps.bit(pair) {
      other == pair
    }
  }
}

proof fn mirroring(
  table: PairMasks,
  choices: [Choice],
  symmetry: Symmetry,
  pair: Pair,
  image: Pair,
) {
  require is_excluded(table, choices, pair),
    fixes(table, symmetry, choices, choices.size),
    table.is_image(pair, symmetry, image)
  claim is_excluded(table, choices, image)

  prove every pairing: Pairing {
    not (follows(pairing, table, choices) and table.steps.is_used(image, pairing))
  } by {
    if follows(pairing, table, choices) { mirror_defends(pairing, table.shapes, symmetry) }
  }
}
