// Draws a pairing, so that it can be checked by eye.
import ./defense { Pairing, Step, unpaired }
import ./grid { Area, Cell }

pub const legend =
  "A line joins partners that touch, and others share a label. A period has no partner."

// It leaves out o and x, which look like the players' stones.
const letters = "abcdefghijklmnpqrstuvwyz"

// The rectangle of cells to draw.
pub data View { left: Int, top: Int, width: Int, height: Int }

pub fn View.has(self, cell: Cell) -> Bool {
  @left <= cell.x < @left + @width and @top <= cell.y < @top + @height
}

// Returns a view of the same size around the cell, which stays within a board's edges.
pub fn View.centered_on(self, cell: Cell, area: Area) -> View {
  (left, top) = (cell.x - @width / 2, cell.y - @height / 2)
  if area.kind == :patch { return View { ..self, left, top } }
  View {
    ..self,
    left: left.clamp(0, area.width - @width),
    top: top.clamp(0, area.height - @height),
  }
}

// A character that takes three bytes, and then a space.
const dot = glyph("• ")
const across = glyph("─ ")
const upright = glyph("│ ")
const falling = glyph("\u{2572} ")
const rising = glyph("\u{2571} ")
const crossing = glyph("╳ ")

fn glyph(text: Str) -> u32 { text.bytes.le32(0) else panic("it has four bytes") }

// Writes over a line that's already full of spaces, so that a gap costs nothing. The line's text
// ends at `end`.
type Pen { out: List<u8>, at: Size, end: Size }

fn Pen.start_line(edit self, room: Size) { @out.grow_to(@at + room, ' ') }

fn Pen.end_line(edit self) {
  @out[@end] = '\n'
  @end += 1
  @at = @end
}

inline fn Pen.skip(edit self, spaces: Size) { @at += spaces }

inline fn Pen.put(edit self, byte: u8) {
  @out[@at] = byte
  @at += 1
  @end = @at
}

inline fn Pen.put_glyph(edit self, word: u32) {
  @out.store_le32(@at, word)
  @at += 3
  @end = @at
}

fn Pen.put_number(edit self, number: Int) {
  if number < 0 { @put('-') }
  if number.abs() >= 10 { @put_number(number.abs() / 10) }
  @put('0' + u8(number.abs() % 10))
}

fn number_size(number: Int) -> Int {
  if number < 0 {
    1 + number_size(-number)
  } else if number < 10 {
    1
  } else {
    1 + number_size(number / 10)
  }
}

// Counts a, b and so on to z, and then aa, ab and so on.
fn Pen.put_label(edit self, number: Int) {
  if number >= letters.size { @put_label(number / letters.size - 1) }
  @put(letters[number % letters.size])
}

fn label_size(number: Int) -> Int {
  if number < letters.size { 1 } else { 1 + label_size(number / letters.size - 1) }
}

// What's drawn for a cell. Labels count from 1, and a cell with none has 0.
data Mark { step: Step = unpaired, label: u32 = 0 }

// The marks cover the view and one more cell on each side. The pitch is the distance between
// columns.
type Sheet { view: View, marks: List<Mark>, pitch: Size }

// Adds the picture's lines to `out`. `stone` gives the letter for a cell that a player has taken.
pub fn draw(pairing: Pairing, view: View, edit out: List<u8>, stone: fn(Cell) -> u8?) {
  sheet = Sheet.new(pairing, view)
  gutter = widest_number(view.top, view.height)
  room = gutter + 3 * sheet.pitch * (view.width + 1) + 1
  var pen = Pen { at: out.size, end: out.size, out: out.take() }

  pen.start_line(room)
  pen.skip(gutter + sheet.pitch)
  for x in view.left..view.left + view.width {
    pen.put_number(x)
    pen.skip(sheet.pitch - number_size(x))
  }

  pen.end_line()
  for y in view.top - 1..view.top + view.height {
    if y >= view.top {
      pen.start_line(room)
      pen.skip(gutter - number_size(y))
      pen.put_number(y)
      sheet.draw_row(y, edit pen, stone)
      pen.end_line()
    }

    pen.start_line(room)
    pen.skip(gutter)
    sheet.draw_links_below(y, edit pen)
    pen.end_line()
  }

  pen.out.truncate(pen.end)
  out = take pen.out
}

fn widest_number(first: Int, count: Int) -> Int {
  max(number_size(first), number_size(first + count - 1))
}

fn View.place_of(self, cell: Cell) -> Int {
  (cell.y - @top + 1) * (@width + 2) + cell.x - @left + 1
}

// Each copy of a patch's pair gets its own label, so a label never appears more than twice.
fn Sheet.new(pairing: Pairing, view: View) -> Sheet {
  var marks = List.filled((view.width + 2) * (view.height + 2), Mark {}), labels: u32 = 0
  for y in view.top - 1..view.top + view.height {
    for x in view.left - 1..=view.left + view.width {
      (cell, step) = (Cell { x, y }, pairing.step(Cell { x, y }))
      partner = Cell { x: x + step.dx, y: y + step.dy }

      // A pair is only drawn if one of its cells is in view.
      if not view.has(cell) and not view.has(partner) { continue }
      place = view.place_of(cell)
      marks[place].step = step
      if cell.distance_to(partner) <= 1 or not view.has(cell) or marks[place].label != 0 {
        continue
      }

      labels += 1
      marks[place].label = labels
      if view.has(partner) { marks[view.place_of(partner)].label = labels }
    }
  }

  widest = max(label_size(Int(labels) - 1), widest_number(view.left, view.width))
  Sheet { view, marks, pitch: max(4, widest + 1) }
}

fn Sheet.marks_in_row(self, y: Int) -> [Mark] { @marks.chunk(y - @view.top + 1, @view.width + 2) }

// This starts a column early, to show a pair that comes in from the left.
fn Sheet.draw_row(self, y: Int, edit pen: Pen, stone: fn(Cell) -> u8?) {
  for column, mark in @marks_in_row(y)[..@view.width + 1] {
    var gap = @pitch - 1
    if column == 0 {
      pen.skip(1)
    } else if stone(Cell { x: @view.left + column - 1, y }) is some(letter) {
      pen.put(letter)
    } else if mark.step == unpaired {
      pen.put('.')
    } else if mark.label == 0 {
      pen.put_glyph(dot)
    } else {
      pen.put_label(mark.label - 1)
      gap = @pitch - label_size(mark.label - 1)
    }

    if mark.step == Step { dx: 1, dy: 0 } {
      for _ in 0..gap { pen.put_glyph(across) }
    } else {
      pen.skip(gap)
    }
  }
}

// Draws the links between row y and the next.
fn Sheet.draw_links_below(self, y: Int, edit pen: Pen) {
  marks = @marks_in_row(y)
  for column in 0..marks.size - 1 {
    (step, next) = (marks[column].step, marks[column + 1].step)
    if step == Step { dx: 0, dy: 1 } { pen.put_glyph(upright) } else { pen.skip(1) }
    pen.skip(@pitch / 2 - 1)
    slant = diagonal(step == Step { dx: 1, dy: 1 }, next == Step { dx: -1, dy: 1 })
    if slant is some(word) { pen.put_glyph(word) } else { pen.skip(1) }
    pen.skip((@pitch - 1) / 2)
  }
}

table diagonal(falls: Bool, rises: Bool) -> u32? {
  true  | true  => crossing
  true  | false => falling
  false | true  => rising
  false | false => none
}
