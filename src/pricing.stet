// Shows that there's no pairing because too many placements compete for too few cells. The complete
// search can take forever to see that, as it tries every way to share the cells out.
//
// Give each placement a reward and each cell a price, so that no pair earns more than its two cells
// cost. A pairing would earn every reward and buy no cell twice. So if the rewards come to more
// than the prices, there is none. Floats look for such numbers, and exact integers have the last
// word.
import ./candidates { Candidates }
import ./proofs/counting
import ./defense { Pairing }
import ./denial { defends, has_no_pairing }
import ./masks { Masks, Word, bit_list }
import ./outcome { Report }
import ./work { Work }

const steps_per_check = 8

// The largest reward or price is scaled to this before it's rounded.
const precision = 1 << 24

// This is the primal-dual method of Chambolle and Pock, on the problem in which a pair may be
// chosen in part.
type Market {
  table: read Candidates,
  amounts: List<F64>,    // how much of each pair is chosen
  forecasts: List<F64>,  // each amount, with its last change made once more
  rewards: List<F64>,
  prices: List<F64>,
  tests: Int = 0,
}

// Gives up at the first check after it has made `effort` mask tests.
pub fn run(table: Candidates, effort: Int) -> Report {
  claim result.outcome is not :found(_)
  claim if result.outcome is :impossible { has_no_pairing(table.shapes, table.area) }

  var market = Market {
    table,
    amounts: List.filled(table.pairs.size, 0.0),
    forecasts: List.filled(table.pairs.size, 0.0),
    rewards: List.filled(table.inside.size(), 0.0),
    prices: List.filled(table.area.cell_count(), 0.0),
  }

  while market.tests < effort {
    for _ in 0..steps_per_check { market.step() }
    if market.is_refuted() {
      return Report { outcome: :impossible, spent: Work { tests: market.tests } }
    }
  }

  Report { outcome: :out_of_effort, spent: Work { tests: market.tests } }
}

// A reward rises while its placement is short of pairs, and a price while its cell is overused.
// Then each pair grows or shrinks by its profit.
simd fn Market.step(edit self) {
  for placement, edit reward in @rewards {
    (supply, count) = total(@table.inside, placement, @forecasts)
    reward = max(0.0, reward + (1.0 - supply) / F64(count + 1))
    @tests += count + 1
  }

  for cell, edit price in @prices {
    (demand, count) = total(@table.touching, cell, @forecasts)
    price = max(0.0, price + (demand - 1.0) / F64(count + 1))
    @tests += count + 1
  }

  for number, pair in @table.pairs {
    (income, count) = total(@table.spoiled, number, @rewards)
    profit = income - @prices[pair.first] - @prices[pair.second]
    amount = max(0.0, @amounts[number] + profit / F64(count + 2))
    @forecasts[number] = 2.0 * amount - @amounts[number]
    @amounts[number] = amount
    @tests += count
  }
}

// Returns the sum of the values that one of the masks selects, and how many there are.
inline fn total(rows: Masks, index: Int, values: [F64]) -> (F64, Int) {
  var sum = 0.0, count = 0
  masks.each_bit(rows.mask(index), bit => {
    sum += values[bit]
    count += 1
  })

  (sum, count)
}

fn Market.is_refuted(self) -> Bool {
  claim if result { has_no_pairing(@table.shapes, @table.area) }

  var largest = 1.0
  for reward in @rewards { largest = max(largest, reward) }
  for price in @prices { largest = max(largest, price) }
  refutes(@table, rounded(@rewards, largest), rounded(@prices, largest))
}

fn rounded(values: [F64], largest: F64) -> List<u32> {
  values.map(
    value => u32((value / largest * F64(precision)).to_int() else panic("it's at most 2^24"))
  )
}

// Raises the prices until no pair makes a profit, and then compares the totals. It's sound whatever
// numbers it's given.
fn refutes(table: Candidates, rewards: [u32], starting_prices: [u32]) -> Bool {
  require rewards.size == table.inside.size(), starting_prices.size == table.area.cell_count()
  claim if result { has_no_pairing(table.shapes, table.area) }

  var prices = starting_prices.map(price => Int(price))
  for number, pair in table.pairs {
    invariant prices.size == starting_prices.size, every price in prices { price >= 0 }
    invariant every done in 0..number { income(table, rewards, done) <= table.cost(prices, done) }

    earned = sum_of(table.spoiled.mask(number), rewards)
    profit = earned - prices[pair.first] - prices[pair.second]
    if profit <= 0 { continue }
    prices[pair.first] += profit / 2
    prices[pair.second] += profit - profit / 2
  }

  prove every pairing: Pairing {
    if defends(pairing, table.shapes, table.area) { rewards.sum() <= prices.sum() }
  } by {
    earning_every_reward(table, pairing, rewards, prices)
  }

  rewards.sum(reward => Int(reward)) > prices.sum()
}

inline fn sum_of(mask: [Word], rewards: [u32]) -> Int {
  claim result == bit_list(mask).sum(placement => reward_at(rewards, placement))

  var sum = 0
  for at, word in mask {
    invariant sum == bit_list(mask[..at]).sum(placement => reward_at(rewards, placement))

    for placement in word.ones() {
      invariant sum + _rest.remaining().sum(later => reward_at(rewards, later))
        == bit_list(mask[..at + 1]).sum(any_one => reward_at(rewards, any_one))

      sum += rewards[placement]
    }
  }

  sum
}

spec fn reward_at(rewards: [u32], placement: Int) -> Int { rewards.get(placement) else 0 }

spec fn income(table: Candidates, rewards: [u32], number: Int) -> Int {
  bit_list(table.spoiled.rows().get(number) else []).sum(placement => reward_at(rewards, placement))
}

proof fn earning_every_reward(table: Candidates, pairing: Pairing, rewards: [u32], prices: [Int]) {
  require defends(pairing, table.shapes, table.area), rewards.size == table.inside.rows().size
  require prices.size == table.area.width * table.area.height, every price in prices { price >= 0 }
  require every number in 0..table.pairs.size {
    income(table, rewards, number) <= table.cost(prices, number)
  }

  claim rewards.sum() <= prices.sum()

  all = range_list(0, rewards.size)
  prove every number in 0..table.pairs.size {
    income(table, rewards, number) >= all.sum(placement => if table.holds(placement, number) {
      reward_at(rewards, placement)
    } else {
      0
    })
  } by {
    spoiled = bit_list(table.spoiled.rows()[number])
    counting.listed_cost(spoiled, rewards.size, placement => reward_at(rewards, placement))
  }

  candidates.affording(
    table,
    pairing,
    all,
    placement => reward_at(rewards, placement),
    number => income(table, rewards, number),
    prices,
  )
}
