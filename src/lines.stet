// When every shape is a straight run of cells, a pair can only spoil placements on its own row,
// column or diagonal. So each of those lines can be defended by itself, and the cheapest way to do
// that can be worked out exactly. A defender's stone cuts a line in two.
import ./defense { Pairing }
import ./denial { defends, index_at, partner_of }
import ./grid { Area, Cell }
import ./shape { Shape }

part proofs/lines, proofs/planner

// A line's cells have to fit in a 32-bit mask. A larger board is left to the other methods.
const max_length = 32

type Length = Int where 2 <= it <= max_length

pub type Cost = Int where 0 <= it <= 1 << 24

// Its cells are numbered first, first + stride and so on, and any `run` of them in a row win.
pub data Line { first: Size, stride: Size, length: Length, run: Length } where run <= length

pub inline fn Line.cell(self, position: Size) -> Size { @first + position * @stride }

// Visits the cells that a mask selects. Bit i stands for the line's cell i.
pub inline fn Line.each_cell(self, mask: u32, visit: fn(Size)) {
  var remaining = mask
  while remaining != 0 {
    visit(@cell(remaining.trailing_zeros()))
    remaining &= remaining - 1
  }
}

// Pairs the mask's first cell with its second, its third with its fourth, and so on.
pub fn Line.join(self, mask: u32, edit pairing: Pairing) {
  area = pairing.area
  var waiting: Size? = none
  @each_cell(mask, cell => {
    if waiting.take() is some(other) {
      pairing.join(area.cell_at(other), area.cell_at(cell))
    } else {
      waiting = cell
    }
  })
}

// Says whether the area is a small board, and the shapes are runs in different directions.
pub fn applies(shapes: [Shape], area: Area) -> Bool {
  claim if result {
    area.kind == :board and area.width <= max_length and area.height <= max_length
  }

  claim if result {
    every j in 0..shapes.size, i in 0..j { way_of(shapes[i]) != way_of(shapes[j]) }
  }

  if area.kind == :patch or max(area.width, area.height) > max_length { return false }
  shapes.all(shape => {
    way = direction(shape)
    way is not none and shapes.count(other => direction(other) == way) == 1
  })
}

pub spec fn Line.place(self, position: Int) -> Int { @first + position * @stride }

pub spec fn Line.has(self, cell: Int) -> Bool {
  any i in 0..@length { @place(i) == cell }
}

pub spec fn Line.has_partners(self, pairing: Pairing, start: Int) -> Bool {
  any a in start..start + @run, b in a + 1..start + @run {
    partner_of(pairing, @place(a)) == @place(b)
  }
}

// The line is on the board, and any pairing has a pair in each of its runs.
pub spec fn Line.needs_pairs(self, shapes: [Shape], area: Area) -> Bool {
  @stride > 0 and @place(@length - 1) < area.width * area.height and every pairing: Pairing {
    if defends(pairing, shapes, area) {
      every start in 0..=@length - @run { @has_partners(pairing, start) }
    }
  }
}

pub spec fn Line.overlaps(self, other: Line) -> Bool {
  any a in 0..@length, b in 0..a { other.has(@place(a)) and other.has(@place(b)) }
}

// Each line needs pairs, and no pair can serve two of them.
pub spec fn compete(lines: [Line], shapes: [Shape], area: Area) -> Bool {
  (every line in lines { line.needs_pairs(shapes, area) })
    and every j in 0..lines.size, i in 0..j { not lines[i].overlaps(lines[j]) }
}

// Returns the lines that are long enough to win on, or none if this module doesn't apply.
pub fn find(shapes: [Shape], area: Area) -> List<Line>? {
  claim if result is some(lines) { compete(lines, shapes, area) }

  if not applies(shapes, area) { return none }
  var found = List<Line>()
  for at, shape in shapes {
    invariant every line in found {
      any earlier in shapes[..at] { is_line_for(line, earlier, area) }
    }

    invariant every j in 0..found.size, i in 0..j { differ(found[i], found[j], area) }

    (dx, dy) = try direction(shape)
    add_lines(edit found, area, dx, dy, shape.cells.size)
  }

  prove every line in found { line.needs_pairs(shapes, area) } by {
    if shapes.first_where(shape => is_line_for(line, shape, area)) is some(shape) {
      runs_need_pairs(line, shapes, shape, area)
    }
  }

  prove every j in 0..found.size, i in 0..j { not found[i].overlaps(found[j]) } by {
    lines_cross_once(found[i], found[j], area)
  }

  found
}

// Returns the way from each cell to the next, if it's always the same king's move.
fn direction(shape: Shape) -> (Int, Int)? {
  claim if result is some(way) { is_run(shape) and way == way_of(shape) }

  [first, second, ..] = shape.cells else return none
  (dx, dy) = (second.x - first.x, second.y - first.y)
  if first.distance_to(second) != 1 { return none }
  for i, cell in shape.cells {
    if cell.x != first.x + i * dx or cell.y != first.y + i * dy { return none }
  }

  (dx, dy)
}

fn add_lines(edit found: List<Line>, area: Area, dx: Int, dy: Int, run: Int) {
  proved require is_way(dx, dy), run >= 2
  claim (old found).is_prefix_of(found)
  claim are_parallel(found[old found.size..], area, dx, dy, run, area.width * area.height)

  for y in 0..area.height {
    for x in 0..area.width {
      invariant are_parallel(found[old found.size..], area, dx, dy, run, y * area.width + x)

      // A line starts at an edge, or after a defender's stone.
      if can_cross(area, x - dx, y - dy) { continue }
      length = measure(area, x, y, dx, dy)
      if length < run { continue }
      line = Line { first: y * area.width + x, stride: dy * area.width + dx, length, run }
      found.push(line)
    }
  }
}

inline fn can_cross(area: Area, x: Int, y: Int) -> Bool {
  0 <= x < area.width and 0 <= y < area.height and area.owner(Cell { x, y }) != :defender
}

// Counts the cells from x,y up to an edge or a defender's stone.
fn measure(area: Area, x: Int, y: Int, dx: Int, dy: Int) -> Size {
  claim every i in 0..result { is_clear(area, x + i * dx, y + i * dy) }

  var length = 0
  while can_cross(area, x + length * dx, y + length * dy) { length += 1 }
  length
}

// The cells of the pairs that spoil a line's placements, and what they cost together.
pub data Cover { mask: u32, cost: Int }

// A set of cells is held in one number, with its cost above its mask. Adding two such numbers
// joins the sets, and the smaller of two is the cheaper.
type Priced = Int where 0 <= it <= no_cover

const no_cover = 1 << 62

// best[end][from] is the cheapest set of pairs among the cells before `end` that spoils every
// placement that starts at `from` or earlier. A line only reads the entries that it has written,
// and those with no room for a pair, which nothing writes.
pub type Planner { best: List<[Priced; max_length]> }

pub fn Planner.new() -> Planner {
  Planner { best: List.filled(max_length + 1, [no_cover; max_length]) }
}

// Says whether these are disjoint pairs that spoil each of the line's placements. `mates` has the
// position of each cell's partner, or the cell's own if it has none on this line.
pub spec fn covers(mates: [Int], line: Line) -> Bool {
  mates.size == line.length
    and (every i, mate in mates { 0 <= mate < mates.size and mates[mate] == i })
    and every start in 0..=line.length - line.run { has_pair(mates, start, start + line.run) }
}

pub spec fn has_pair(mates: [Int], start: Int, end: Int) -> Bool {
  any a, mate in mates { start <= a < mate < end }
}

// Adds up the costs of the paired cells before `end`.
pub spec fn paid(mates: [Int], costs: [Int], end: Int) -> Int {
  range_list(0, end).sum(i => if mates.get(i) == i { 0 } else { costs.get(i) else 0 })
}

// No way to defend the line costs less than this cover. If that's none, there's no way at all.
pub spec fn is_least(cover: Cover?, line: Line, costs: [Int]) -> Bool {
  every mates: List<Int> {
    if covers(mates, line) {
      cover is some(found) and found.cost <= paid(mates, costs, line.length)
    }
  }
}

// Returns none if the line can't be defended at all.
pub inline fn Planner.cheapest(edit self, line: Line, cost_of: fn(Size) -> Cost) -> Cover? {
  claim is_least(
    result,
    line,
    range_list(0, line.length).map(i => Int(cost_of(line.first + i * line.stride))),
  )

  var cells = [0; max_length]
  spec var costs = List<Int>()
  for i in 0..line.length {
    invariant costs == range_list(0, i).map(j => Int(cost_of(line.first + j * line.stride)))
    invariant every j in 0..i { 0 <= costs[j] <= 1 << 24 and cells[j] == packed(costs[j], j) }

    cost = cost_of(line.cell(i))
    cells[i] = (cost << 32) | (1 << i)
    proof packing(cost, i)
    spec costs = costs + [Int(cost)]
  }

  whole = @plan(line, cells)
  prove every mates: List<Int> {
    if covers(mates, line) {
      whole < no_cover and whole >> 32 <= paid(mates, costs, line.length)
    }
  } by {
    unpacking(mates, costs, cells, line.length)
  }

  if whole == no_cover { none } else { Cover { mask: u32.wrap(whole), cost: whole >> 32 } }
}

// Pairs that overlap spoil no more than some of their cells would if each were paired with the
// next. So it's enough to add pairs from left to right. A pair a,b spoils the placements that start
// from b - run + 1 to a, and leaves the earlier ones to the cells before a.
inline fn Planner.plan(edit self, line: Line, cells: [Int; max_length]) -> Priced {
  proved require every i in 0..line.length { cells[i] >= 0 }
  claim every mates: List<Int> {
    if covers(mates, line) { result <= paid(mates, cells, line.length) }
  }

  edit best = @best[..max_length + 1]
  for b in 1..line.run {
    var first = no_cover
    for a in reverse 0..b {
      invariant is_planned(best, cells, line.run, b)
      invariant every from in a..b {
        first <= cells[from] and has_tried(best, cells, line.run, b, from)
      }

      first = min(first, cells[a])
      best[b + 1][a] = min(best[b][a], first + cells[b])
    }
  }

  for b in line.run..line.length {
    invariant is_planned(best, cells, line.run, b)

    var earlier = no_cover
    for a in reverse b - line.run + 1..b {
      invariant every from in a..b {
        earlier <= best[from][b - line.run] + cells[from]
          and has_tried(best, cells, line.run, b, from)
      }

      earlier = min(earlier, best[a][b - line.run] + cells[a])
      best[b + 1][a] = min(best[b][a], earlier + cells[b])
    }
  }

  prove every mates: List<Int> {
    if covers(mates, line) {
      best[line.length][line.length - line.run] <= paid(mates, cells, line.length)
    }
  } by {
    a = pair_from(mates, line, line.length - line.run)
    plan_is_no_dearer(best, cells, line, mates, line.length - line.run, a, mates[a], line.length)
  }

  best[line.length][line.length - line.run]
}

// Returns the mask of the cheapest cover in which all partners touch, or none if there's no such
// cover.
pub inline fn Line.cheapest_touching(self, cost_of: fn(Size) -> Cost) -> u32? {
  // best[b] is the cheapest set of pairs whose last ends at b, and that spoils every placement that
  // starts before b.
  var best = [no_cover; max_length], whole = no_cover, previous = (cost_of(@cell(0)) << 32) | 1
  for b in 1..@length {
    var earlier = 0
    if b >= @run { earlier = best[b - @run + 1..b - 1].min() else return none }
    cell = (cost_of(@cell(b)) << 32) | (1 << b)
    best[b] = min(no_cover, earlier + previous + cell)
    if b > @length - @run { whole = min(whole, best[b]) }
    previous = cell
  }

  if whole == no_cover { none } else { u32.wrap(whole) }
}
