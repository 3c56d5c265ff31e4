// The plain way to draw a pairing, which the fast one is compared with.
import ./defense { Pairing, Step }
import ./grid { Cell }
import ./picture { View }

// It leaves out o and x, which look like the players' stones.
const letters = "abcdefghijklmnpqrstuvwyz"

// A pairing, with what's needed to lay it out. The pitch is the distance between columns.
type Sheet { pairing: read Pairing, view: View, labels: Map<Cell, Text>, pitch: Int }

// Returns the picture's lines. `stone` gives the symbol for a cell that a player has taken.
pub fn draw(pairing: Pairing, view: View, stone: fn(Cell) -> Text?) -> List<Text> {
  labels = label_distant_pairs(pairing, view)
  widest_label = labels.map((_, label) => label.size).max() else 0
  pitch = max(4, max(widest_label, widest_number(view.left, view.width)) + 1)
  sheet = Sheet { pairing, view, labels, pitch }
  gutter = widest_number(view.top, view.height)

  var heading = " ".repeat(gutter + pitch)
  for x in view.left..view.left + view.width { heading.add("{x}".pad_end(pitch)) }
  var lines: List<Text> = [heading, " ".repeat(gutter) + sheet.links_below(view.top - 1)]
  for y in view.top..view.top + view.height {
    lines.push("{y}".pad_start(gutter) + sheet.row(y, stone))
    lines.push(" ".repeat(gutter) + sheet.links_below(y))
  }

  lines.map(line => Text(line.trim_end()))
}

fn widest_number(first: Int, count: Int) -> Int { max("{first}".size, "{first + count - 1}".size) }

// Each copy of a patch's pair gets its own label, so a label never appears more than twice.
fn label_distant_pairs(pairing: Pairing, view: View) -> Map<Cell, Text> {
  var labels = Map<Cell, Text>(), count = 0
  for y in view.top..view.top + view.height {
    for x in view.left..view.left + view.width {
      cell = Cell { x, y }
      partner = pairing.partner(cell) else continue
      if cell.distance_to(partner) == 1 or labels.has(cell) { continue }
      labels[cell] = label(count)
      labels[partner] = label(count)
      count += 1
    }
  }

  labels
}

// Counts a, b and so on to z, and then aa, ab and so on.
fn label(number: Int) -> Text {
  last = "{Char(letters[number % letters.size])}"
  if number < letters.size { last } else { label(number / letters.size - 1) + last }
}

fn Sheet.is_linked(self, x: Int, y: Int, dx: i16, dy: i16) -> Bool {
  cell = Cell { x, y }
  is_visible = @view.has(cell) or @view.has(Cell { x: x + dx, y: y + dy })
  is_visible and @pairing.step(cell) == Step { dx, dy }
}

// This starts a column early, to show a pair that comes in from the left.
fn Sheet.row(self, y: Int, stone: fn(Cell) -> Text?) -> Text {
  var line = ""
  for x in @view.left - 1..@view.left + @view.width {
    cell = Cell { x, y }
    symbol = if @view.has(cell) { stone(cell) else @symbol(cell) } else { " " }
    filler = if @is_linked(x, y, 1, 0) { "─" } else { " " }
    line.add(symbol + filler.repeat(@pitch - symbol.char_count()))
  }

  line
}

fn Sheet.symbol(self, cell: Cell) -> Text {
  if @pairing.partner(cell) is none { "." } else { @labels.get(cell) else "•" }
}

// Draws the links between row y and the next.
fn Sheet.links_below(self, y: Int) -> Text {
  var line = ""
  for x in @view.left - 1..@view.left + @view.width {
    upright = if @is_linked(x, y, 0, 1) { "│" } else { " " }
    slanted = diagonal(@is_linked(x, y, 1, 1), @is_linked(x + 1, y, -1, 1))
    line.add("{upright}{" ".repeat(@pitch / 2 - 1)}{slanted}{" ".repeat((@pitch - 1) / 2)}")
  }

  line
}

table diagonal(falls: Bool, rises: Bool) -> Str {
  true  | true  => "╳"
  true  | false => "\u{2572}"
  false | true  => "\u{2571}"
  false | false => " "
}
