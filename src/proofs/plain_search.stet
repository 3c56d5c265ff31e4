// Why the plain search, once it has backed out of every choice, has shown that there's no pairing.
part of plain_search

// The pairing is a defense, and has each of the chosen pairs.
spec fn follows(pairing: Pairing, table: Candidates, choices: [Choice]) -> Bool {
  defends(pairing, table.shapes, table.area)
    and every choice in choices { is_used(table.pairs, choice.pair, pairing) }
}

spec fn is_refuted(table: Candidates, choices: [Choice]) -> Bool {
  every pairing: Pairing { not follows(pairing, table, choices) }
}

// If a pairing follows the choices, each pair that it has in an open placement is live.
spec fn Search.admits_followers(self) -> Bool {
  every pairing: Pairing, placement: Int {
    if follows(pairing, @table, @choices) and @open.has(placement) {
      placement < @table.inside.rows().size and every number: Int {
        if is_used(@table.pairs, number, pairing) and @table.holds(placement, number) {
          @live.has(number)
        }
      }
    }
  }
}

// The same would hold, if the choice at this depth were undone.
spec fn can_undo(
  table: Candidates,
  choices: [Choice],
  open: PlainSet,
  live: PlainSet,
  depth: Int,
) -> Bool {
  opaque

  require 0 <= depth < choices.size

  every pairing: Pairing, placement: Int {
    if follows(pairing, table, choices[..depth]) and open.had(choices[depth].open_mark, placement) {
      placement < table.inside.rows().size and every number: Int {
        if is_used(table.pairs, number, pairing) and table.holds(placement, number) {
          live.had(choices[depth].live_mark, number)
        }
      }
    }
  }
}

spec fn Search.has_marks(self) -> Bool {
  @best_gains.size == @table.area.width * @table.area.height
    and (every j in 0..@choices.size, i in 0..j {
      @choices[i].live_mark <= @choices[j].live_mark
        and @choices[i].open_mark <= @choices[j].open_mark
    })
    and every depth, choice in @choices {
      choice.live_mark <= @live.mark()
        and choice.open_mark <= @open.mark()
        and can_undo(@table, @choices, @open, @live, depth)
    }
}

// This holds before each step of the search.
spec fn Search.is_sound(self) -> Bool { @has_marks() and @admits_followers() }

// An open placement has no live pair.
spec fn Search.is_stuck(self) -> Bool {
  any placement: Int {
    @open.has(placement)
      and every number: Int { not (@table.holds(placement, number) and @live.has(number)) }
  }
}

proof fn getting_stuck(search: Search) {
  require search.admits_followers()
  claim if search.is_stuck() { is_refuted(search.table, search.choices) }
}

proof fn continuing(before: Search, after: Search) {
  require before.has_marks(), after.live.remembers(before.live), after.open.remembers(before.open)
  require identical(after, Search { ..before, live: after.live, open: after.open })
  claim after.has_marks()
}

proof fn choosing(before: Search, after: Search) {
  require before.is_sound(), identical(after, Search { ..before, choices: after.choices })
  require after.choices.last() is some(choice)
    and after.choices == before.choices + [choice]
    and choice.open_mark == before.open.mark()
    and choice.live_mark == before.live.mark()
  claim after.is_sound()

  prove every depth in 0..before.choices.size {
    can_undo(after.table, after.choices, after.open, after.live, depth)
  } by {
    prove can_undo(before.table, before.choices, before.open, before.live, depth)
  }
}

proof fn taking(before: Search, after: Search, taken: Int) {
  require before.admits_followers(),
    identical(after, Search { ..before, live: after.live, open: after.open })
  require before.choices.last() is some(choice) and choice.pair == taken,
    taken < before.table.pairs.size
  require every placement: Int {
    if after.open.has(placement) {
      before.open.has(placement) and not before.table.holds(placement, taken)
    }
  }

  require every number, pair in before.table.pairs {
    ends = [before.table.pairs[taken].first, before.table.pairs[taken].second]
    after.live.has(number)
      or not before.live.has(number)
      or ends.has(pair.first)
      or ends.has(pair.second)
  }

  claim after.admits_followers()

  prove every pairing: Pairing, number: Int {
    if follows(pairing, after.table, after.choices)
        and is_used(after.table.pairs, number, pairing)
        and number != taken
        and before.live.has(number) {
      after.live.has(number)
    }
  } by {
    candidates.used_pairs_are_apart(after.table, pairing, taken, number)
  }
}

proof fn restoring(before: Search, after: Search) {
  require before.has_marks(),
    before.choices.size > 0,
    after.choices == before.choices[..before.choices.size - 1]
  require identical(after, Search {
    ..before,
    live: after.live,
    open: after.open,
    choices: after.choices,
  })

  require is_restored(before.open, after.open, before.choices[after.choices.size].open_mark)
  require is_restored(before.live, after.live, before.choices[after.choices.size].live_mark)
  claim after.is_sound()

  prove every depth in 0..after.choices.size {
    can_undo(after.table, after.choices, after.open, after.live, depth)
  } by {
    prove can_undo(before.table, before.choices, before.open, before.live, depth)
  }

  prove can_undo(before.table, before.choices, before.open, before.live, after.choices.size)

  prove every number: Int {
    after.live.has(number) == after.live.had(after.live.mark(), number)
  }
}

spec fn is_restored(before: PlainSet, after: PlainSet, mark: Int) -> Bool {
  after.mark() == mark and every earlier: Size, number: Int {
    if earlier <= mark { after.had(earlier, number) == before.had(earlier, number) }
  }
}

spec fn Search.gain(self, number: Int) -> Int { @gains.get(number) else 0 }

spec fn Search.prices(self) -> [Int] { @best_gains.map(gain => Int(gain)) }

// The pair's gain counts each open placement that it spoils, and its cells' best gains are no less.
spec fn Search.is_counted(self, number: Int) -> Bool {
  @table.pairs.get(number) is some(pair)
    and @gain(number)
      >= @open.members().count(placement => is_in(@table.spoiled.rows()[number], placement))
    and @gain(number) <= (@best_gains.get(pair.first) else 0)
    and @gain(number) <= (@best_gains.get(pair.second) else 0)
}

spec fn Search.is_thrifty(self, number: Int, spare: Int) -> Bool {
  @gain(number) > 0 and @table.cost(@prices(), number) - 2 * @gain(number) <= spare
}

spec fn Search.is_bounded(self, pairing: Pairing, spare: Int) -> Bool {
  spare >= 0 and every placement: Int, number: Int {
    if @open.has(placement)
        and is_used(@table.pairs, number, pairing)
        and @table.holds(placement, number) {
      @is_thrifty(number, spare)
    }
  }
}

proof fn bounding(search: Search, pairing: Pairing) {
  require search.is_sound(), follows(pairing, search.table, search.choices)
  require every number: Int {
    if search.live.has(number) { search.is_counted(number) }
  }

  claim search.is_bounded(pairing, search.prices().sum() - 2 * search.open.members().size)

  (table, opens) = (search.table, search.open.members())
  prove every placement in opens {
    search.open.has(placement) and 0 <= placement < table.inside.rows().size
  }

  prove every number in 0..table.pairs.size {
    if table.is_serving(pairing, opens, number) {
      search.is_counted(number)
        and search.gain(number) > 0
        and 2 * search.gain(number)
          >= opens.sum(placement => if table.holds(placement, number) { 2 } else { 0 })
    }
  } by {
    prove search.live.has(number)
    prove every placement in opens {
      table.holds(placement, number) == is_in(table.spoiled.rows()[number], placement)
    }

    prove search.gain(number) >= opens.count(placement => table.holds(placement, number))
  }

  candidates.affording(
    table,
    pairing,
    opens,
    _ => 2,
    number => 2 * search.gain(number),
    search.prices(),
  )
}
