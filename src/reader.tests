// Reads a printed pairing as the inventor would. It shares no code with the program.
import ./model { Point }

// The pairs that are listed. If there's a patch, they repeat with that width and height.
pub type Listing { partners: Map<Point, Point>, patch: Point? }

fn number(text: Str) -> Int { text.to_int() else panic("it isn't a number") }

fn point(text: Str, separator: u8) -> Point {
  (x, some(y)) = text.cut(separator) else panic("it isn't two numbers")
  (number(x), number(y))
}

// Expects that the list has as many pairs as its heading says, and no cell twice.
pub fn Listing.read(output: Str) -> Listing {
  heading = output.lines().first_where(line => line.ends_with(":")) else panic("there's no list")
  words = heading.words().list()
  patch = if words[0] == "Each" { point(words[1], 'x') } else { none }
  var listing = Listing { partners: Map(), patch }
  for item in output.split('(').list()[1..] {
    [first, second] = item.cut(')').0.words().list() else panic("it isn't two cells")
    (a, b) = (point(first, ','), point(second, ','))
    listing.join(a, b)
    listing.join(b, a)
  }

  expect listing.partners.size == 2 * number(words[words.size - 2].replace(",", ""))
  listing
}

fn Listing.home(self, cell: Point) -> Point {
  (width, height) = @patch else return cell
  (cell.0.floor_mod(width), cell.1.floor_mod(height))
}

fn Listing.join(edit self, cell: Point, partner: Point) {
  home = @home(cell)
  expect not @partners.has(home)
  @partners[home] = (partner.0 - cell.0 + home.0, partner.1 - cell.1 + home.1)
}

pub fn Listing.partner(self, cell: Point) -> Point? {
  home = @home(cell)
  (x, y) = try @partners.get(home)
  (x + cell.0 - home.0, y + cell.1 - home.1)
}

// The picture's symbol for each cell, and the steps along the lines that leave it.
pub type Picture { pub readonly symbols: Map<Point, Text>, links: Map<Point, List<Point>> }

// The picture starts on the third line, and each of its cells is under its column's number.
pub fn Picture.read(output: Str) -> Picture {
  lines = output.lines()[2..].map(line => line.char_list())
  columns = words_in(lines[0])
  pitch = if columns is [(first, _), (second, _), ..] { second - first } else { 4 }
  var picture = Picture { symbols: Map(), links: Map() }
  for row in 2..lines.size by 2 {
    y = (words_in(lines[row]).first()?.1 else "").to_int() else break
    for (at, x) in columns {
      cell = (number(x), y)
      picture.symbols[cell] = symbol_at(lines[row], at)
      picture.links[cell] = links_at(lines[row - 1..row + 2], at, pitch)
    }
  }

  picture
}

// Returns each word, and where it starts.
fn words_in(line: [Char]) -> List<(Int, Text)> {
  var words = List<(Int, Text)>()
  for at, symbol in line {
    if symbol == ' ' { continue }
    if at == 0 or line[at - 1] == ' ' { words.push((at, "")) }
    words[words.size - 1].1.push_char(symbol)
  }

  words
}

fn symbol_at(line: [Char], at: Int) -> Text {
  var symbol = "{line[at]}"
  while line.get(at + symbol.size) is some(next) and next is 'a'..='z' and symbol.is_ascii() {
    symbol.push_char(next)
  }

  symbol
}

// The lines are a row of cells, and those above and below it.
fn links_at(lines: [List<Char>], at: Int, pitch: Int) -> List<Point> {
  var steps = List<Point>()
  for dy in -1..=1 {
    for (dx, offset) in [(-1, pitch / 2 - pitch), (0, 0), (1, pitch / 2)] {
      strokes = if dy == 0 {
        "─"
      } else if dx == 0 {
        "│"
      } else if dx == dy {
        "\u{2572}╳"
      } else {
        "\u{2571}╳"
      }

      if lines[1 + dy].get(at + offset) is some(drawn) and strokes.char_list().has(drawn) {
        steps.push((dx, dy))
      }
    }
  }

  steps
}

// Expects that each cell in the picture is shown with just the partner that the list gives it, or
// with its stone's letter and no partner.
pub fn Picture.expect_listing(self, listing: Listing, stones: Map<Point, Text> = Map()) {
  sharers = @symbols.keys().group_by(cell => @symbols[cell])
  for cell, symbol in @symbols {
    linked = @links[cell].map(((dx, dy)) => (cell.0 + dx, cell.1 + dy))
    partner = listing.partner(cell) else {
      expect symbol == (stones.get(cell) else ".") and linked.is_empty()
      continue
    }

    expect not stones.has(cell)
    if max((partner.0 - cell.0).abs(), (partner.1 - cell.1).abs()) == 1 {
      expect symbol == "•" and linked == [partner]
    } else {
      expect symbol[0] is 'a'..='z' and linked.is_empty()
      expect sharers[symbol].sorted() == [cell, partner].filter(end => @symbols.has(end)).sorted()
    }
  }
}
