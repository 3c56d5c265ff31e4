// A slow and obvious search, written from the spec's words. It shares no code with the program.

pub type Point = (Int, Int)

pub type SmallSide = Int where 1 <= it <= 4

// The shape is the cells of a 3 by 3 square that aren't gaps. Generated Bools lean toward false, so
// this makes most shapes large enough to have a pairing some of the time.
pub data Puzzle { gaps: [[Bool; 3]; 3], width: SmallSide, height: SmallSide, repeats: Bool }

pub fn Puzzle.drawing(self) -> Text {
  @gaps.map(row => row.map(is_gap => if is_gap { "." } else { "x" }).join("")).join("/")
}

pub fn Puzzle.points(self) -> List<Point> {
  var points = List<Point>()
  for y, row in @gaps {
    for x, is_gap in row {
      if not is_gap { points.push((x, y)) }
    }
  }

  points
}

// Which copies of the shape win, and whether those may also be flipped over.
pub table Copies | quarter_turns: Int | flips: Int {
  all            | 4                  | 2
  rotations      | 4                  | 1
  fixed          | 1                  | 1
}

// Lists the placements of each copy that wins. On a patch, it lists one of those that repeat.
pub fn Puzzle.placements(self, copies: Copies = :all) -> List<List<Point>> {
  var found = Set<List<Point>>(), turned = @points()
  for _ in 0..copies.flips {
    for _ in 0..copies.quarter_turns {
      turned.sort()
      for start in 0..@width * @height {
        (dx, dy) = (start % @width - turned[0].0, start / @width - turned[0].1)
        placed = turned.map(((x, y)) => (x + dx, y + dy))
        if @repeats or placed.all(((x, y)) => 0 <= x < @width and 0 <= y < @height) {
          found.add(placed)
        }
      }

      turned = turned.map(((x, y)) => (-y, x))
    }

    turned = turned.map(((x, y)) => (-x, y))
  }

  found.keys()
}

pub fn Puzzle.has_pairing(self) -> Bool { @can_spoil(@placements()) }

pub fn Puzzle.can_spoil(self, placements: [List<Point>]) -> Bool { @can_finish(placements, Map()) }

fn Puzzle.home(self, point: Point) -> Point {
  (point.0.floor_mod(@width), point.1.floor_mod(@height))
}

// `steps` holds the way from each paired cell to its partner.
fn Puzzle.can_finish(self, placements: [List<Point>], steps: Map<Point, Point>) -> Bool {
  unspoiled = placements.filter(placement => {
    not placement.any(
      a => steps.get(@home(a)) is some((dx, dy)) and placement.has((a.0 + dx, a.1 + dy))
    )
  })

  free_cells = unspoiled.map(placement => placement.filter(a => not steps.has(@home(a))))
  free = free_cells.min_by(cells => cells.size) else return true
  for i, a in free {
    for b in free[..i] {
      if @home(a) == @home(b) { continue }
      var more = steps
      more[@home(a)] = (b.0 - a.0, b.1 - a.1)
      more[@home(b)] = (a.0 - b.0, a.1 - b.1)
      if @can_finish(unspoiled, more) { return true }
    }
  }

  false
}

pub type Mark = free | builder | defender

// A board with stones on it. marks[y][x] says who has the cell x,y.
pub data Setup { puzzle: Puzzle, marks: [[Mark; 4]; 4] } where not puzzle.repeats

pub fn Setup.mark(self, point: Point) -> Mark { @marks[point.1][point.0] }

// Lists the cells that have this mark, in reading order.
pub fn Setup.cells(self, mark: Mark) -> List<Point> {
  width = @puzzle.width
  List
    .filled_by(width * @puzzle.height, i => (i % width, i / width))
    .filter(point => @mark(point) == mark)
}

pub fn Setup.placements(self) -> List<List<Point>> {
  @puzzle.placements().filter(placement => placement.all(point => @mark(point) != :defender))
}

pub fn Setup.is_built(self) -> Bool {
  @placements().any(placement => placement.all(point => @mark(point) == :builder))
}

pub fn Setup.has_pairing(self) -> Bool {
  @puzzle.can_spoil(
    @placements().map(placement => placement.filter(point => @mark(point) == :free))
  )
}

pub fn Setup.with_mark(self, point: Point, mark: Mark) -> Setup {
  var marks = @marks
  marks[point.1][point.0] = mark
  Setup { puzzle: @puzzle, marks }
}
