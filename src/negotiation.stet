// Settles a board whose shapes are straight runs, by letting its lines compete for the cells.
//
// Each line takes its cheapest cover, and a cell gets dearer while more than one line wants it. If
// the lines come to want different cells, that's a pairing. And if their cheapest covers together
// cost more than all the cells do, there is none, since a pairing would buy no cell twice.
import ./proofs/counting
import ./defense { Pairing }
import ./denial { defends, has_no_pairing, partner_of }
import ./grid { Area }
import ./lines { Cost, Line, Planner, compete }
import ./outcome { Outcome, Report }
import ./shape { Shape }
import ./work { Work }

part proofs/negotiation

// The average price of a cell. While they bargain, lines also pay it for each rival in a cell.
const unit = 4096

// Each turn adjusts the prices, and then bargains afresh from them, since bargaining can get stuck.
// The first is short, as most boards are easy. The limit on sweeps keeps every price within a Cost.
// With stones, the prices take far longer to settle.
table plan_for(turn: Int, has_stones: Bool) -> (Int, Int) {
  0 | _     => (6, 12)
  1 | false => (36, 1000)
  _ | false => (20, 1500)
  1 | true  => (36, 200)
  _ | true  => (200, 1000)
}

const touching_sweeps = 24

// Where a cell's partner may be on its line.
type Reach = touching | anywhere

// After a sweep, a cell's price rises for each line too many, or falls if no line wants it.
const price_rise = unit * 3 / 10
const price_fall = unit * 3 / 20

// A cell that has a stone costs more than all the others do together, and its owner counts as a
// rival for it.
const stone_price = 1 << 23

// A little noise in the costs breaks ties, and makes each turn different.
const noise_bits = 9

// What the search for a bound knows about a cell. The trend is a running average of how many lines
// too many want it.
type Quote { price: F64 = 1.0, trend: F64 = 0.0 }

type Negotiation {
  lines: [Line],
  area: Area,
  planner: Planner,
  quotes: List<Quote>,
  prices: List<u32>,  // for each cell, in whole numbers
  demands: List<u8>,  // for each cell, how many lines want it
  price_steps: Int = 0,
  noise: u64,
  tests: Int = 0,
}

// Any shapes for which these lines compete have no pairing on the board.
spec fn rule_out(all_lines: [Line], area: Area) -> Bool {
  every shapes: List<Shape> {
    if compete(all_lines, shapes, area) { has_no_pairing(shapes, area) }
  }
}

// Gives up at the first sweep after it has made `effort` mask tests. A pairing that won't be shown
// needn't be easy to check.
pub fn run(all_lines: [Line], area: Area, effort: Int, seed: u64, is_shown: Bool = true) -> Report {
  claim if result.outcome is :impossible { rule_out(all_lines, area) }

  var negotiation = Negotiation {
    lines: all_lines,
    area,
    planner: Planner.new(),
    quotes: List.filled(area.cell_count(), Quote {}),
    prices: List.filled(area.cell_count(), u32(0)),
    demands: List.filled(area.cell_count(), u8(0)),
    noise: seed,
  }

  for cell in area.occupied() { negotiation.quotes[cell].price = 0.0 }
  outcome = negotiation.run(effort, is_shown)
  Report { outcome, spent: Work { tests: negotiation.tests } }
}

fn Negotiation.run(edit self, effort: Int, is_shown: Bool) -> Outcome {
  proved require @prices.size == @area.width * @area.height
  claim if result is :impossible { rule_out(@lines, @area) }

  var turn = 0
  while @tests < effort {
    (price_steps, sweeps) = plan_for(turn, not @area.stones.is_empty())
    for _ in 0..price_steps {
      if @is_overdrawn() { return :impossible }
      @adjust_quotes()
    }

    if @bargain(:anywhere, sweeps, effort) is some(pairing) {
      if not is_shown { return :found(pairing) }

      // Partners that touch are easier to check by eye, and most boards have room for them. Trying
      // for them last takes no effort from the verdict.
      return :found(@bargain(:touching, touching_sweeps, effort) else pairing)
    }

    turn += 1
  }

  :out_of_effort
}

// Sets the prices from the quotes, and clears the demands.
fn Negotiation.open_market(edit self) {
  // The sum is only below 1 if every cell has a stone.
  scale = F64(unit * @quotes.size) / max(1.0, @quotes.sum(quote => quote.price))
  for cell, edit quote in @quotes {
    quote.price *= scale
    @prices[cell] = u32(quote.price.to_int() else panic("it's at most the sum of the prices"))
  }

  @demands.fill(0)
  for cell in @area.occupied() { (@prices[cell], @demands[cell]) = (stone_price, 1) }
  @tests += @quotes.size
}

// Says whether the lines need more than the cells are worth. It's exact, and sound at any prices.
fn Negotiation.is_overdrawn(edit self) -> Bool {
  proved require @prices.size == @area.width * @area.height
  claim if result { rule_out(@lines, @area) }

  @open_market()
  spec prices = @prices.map(price => Int(price))
  var spent = 0
  for at, line in @lines {
    invariant costs_at_least(@lines, at, @area, prices, spent)

    @tests += line.length * line.run
    cheapest = @planner.cheapest(line, cell => Cost(@prices[cell]))
    proof one_more_line(@lines, at, @area, prices, spent, cheapest)
    cover = cheapest else return true
    spent += cover.cost
    line.each_cell(cover.mask, cell => { @demands[cell] += 1 })
  }

  // No pairing's bill is more than all the free cells cost.
  @clear_stone_prices()
  spec free_prices = @prices.map(price => Int(price))
  prove every shapes: List<Shape>, pairing: Pairing {
    if defends(pairing, shapes, @area) { bill(pairing, @lines, prices) <= free_prices.sum() }
  } by {
    buying_no_stone(pairing, shapes, @lines, prices, free_prices)
  }

  spent > @prices.sum(price => Int(price))
}

fn Negotiation.clear_stone_prices(edit self) {
  claim @prices.size == old @prices.size
  claim every cell, price in @prices {
    price == (old @prices)[cell] or denial.is_occupied(@area, cell)
  }

  for cell in @area.occupied() { @prices[cell] = 0 }
}

// The steps shrink, so that the prices settle. Each is less than the average price, so some price
// stays above zero. Averaging a cell with its mirror images settles them sooner, unless there
// are stones.
fn Negotiation.adjust_quotes(edit self) {
  (width, height, is_symmetric) = (@area.width, @area.height, @area.stones.is_empty())
  shrinking = if is_symmetric { 0.15 } else { 0.05 }
  step = F64(unit) * 0.5 / (1.0 + shrinking * F64(@price_steps))
  for y in 0..height {
    (row, opposite) = (@demands.chunk(y, width), @demands.chunk(height - 1 - y, width))
    for x, edit quote in @quotes.chunk(y, width) {
      images = row[width - 1 - x] + opposite[x] + opposite[width - 1 - x]
      demand = if is_symmetric { row[x] + images } else { 4 * row[x] }
      quote.trend = 0.8 * quote.trend + 0.2 * (F64(demand) / 4.0 - 1.0)
      quote.price = max(0.0, quote.price + step * quote.trend)
    }
  }

  @price_steps += 1
}

// In each sweep, the lines that share a cell choose again.
fn Negotiation.bargain(edit self, reach: Reach, sweeps: Int, effort: Int) -> Pairing? {
  @open_market()
  var covers = List.filled(@lines.size, u32(0))
  for _ in 0..sweeps {
    for number, line in @lines {
      var is_contested = covers[number] == 0
      line.each_cell(covers[number], cell => { is_contested |= @demands[cell] > 1 })
      if is_contested { covers[number] = @choose_again(line, reach, covers[number]) }
    }

    if not @reprice() { return @pairing(covers) }
    if @tests >= effort { break }
  }

  none
}

fn Negotiation.choose_again(edit self, line: Line, reach: Reach, held: u32) -> u32 {
  @tests += line.length * line.run
  line.each_cell(held, cell => { @demands[cell] -= 1 })
  var noise = @noise
  cover = match reach {
    :touching => line.cheapest_touching(cell => bid(@prices[cell], @demands[cell], edit noise))
    :anywhere =>
      @planner.cheapest(line, cell => bid(@prices[cell], @demands[cell], edit noise))?.mask
  }

  // A line that has any cover has one in which all partners touch.
  mask = cover else panic("a line with no cover was ruled out before the bargaining")
  @noise = noise
  line.each_cell(mask, cell => { @demands[cell] += 1 })
  mask
}

// Returns what a cell costs a line while they bargain.
inline fn bid(price: u32, rivals: u8, edit noise: u64) -> Cost {
  noise = noise *% 6_364_136_223_846_793_005 +% 1_442_695_040_888_963_407
  Int(price) + unit * Int(rivals) + Int(noise >> (64 - noise_bits))
}

// Returns false if no cell is contested.
simd fn Negotiation.reprice(edit self) -> Bool {
  @tests += @prices.size
  var highest: u8 = 0
  demands = @demands[..@prices.size]
  for cell, edit price in @prices {
    demand = demands[cell]
    highest = max(highest, demand)
    price = if demand == 0 {
      price - min(price, price_fall)
    } else {
      price + price_rise * (u32(demand) - 1)
    }
  }

  highest > 1
}

fn Negotiation.pairing(self, covers: [u32]) -> Pairing {
  var pairing = Pairing.new(@area)
  for number, line in @lines { line.join(covers[number], edit pairing) }
  pairing
}
