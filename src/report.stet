// Puts an answer into words.
import ./defense { Defense, Pairing, unpaired }
import ./grid { Cell, Field }
import ./picture { View }
import ./placements { Placements }
import ./solver { Answer }

const line_width = 80

// A picture that's any larger wouldn't fit on a screen.
const max_view_side = 50

const caveat = "That doesn't mean that the builder wins. The defender may have another way to hold."

pub fn summarize(answer: Answer, asked: Field) -> List<Text> {
  // An answer that has no pairing always ends by saying that it's no win for the builder.
  claim if answer.verdict is not :defended(_) { result.size == 2 and result[1] == caveat }

  tests = "{answer.tests.with_commas()} mask tests"
  match answer.verdict {
    :defended(_) => ["Found a pairing for the {asked}, after {tests}."]
    :no_pairing(searched) if asked != :exactly(searched) => [
      "There's no pairing for the {asked}, as {tests} show that the {searched} within it has none.",
      caveat,
    ]
    :no_pairing(_) => [
      "There's no pairing for the {asked}. It took {tests} to rule them all out.",
      caveat,
    ]
    :undecided => [
      "Undecided: {tests} found no pairing for the {asked}, but there may be one. Try more --effort.",
      caveat,
    ]
  }
}

// Draws the pairing and lists its pairs. A huge board's list is printed as it's made.
pub fn show(defense: Defense, print: fn(Str)) {
  area = defense.pairing.area
  pair_count = count_pairs(defense.pairing)
  if pair_count == 0 {
    print("The shape doesn't fit on the board, so no pairs are needed.")
    return
  }

  view = first_view(defense)
  print("")
  for line in picture.draw(defense.pairing, view, _ => none) { print(line) }
  print(picture.legend)
  if view != full_view(defense) {
    print("Only the top left corner is drawn, but every pair is listed.")
  }

  print("")
  pairs = pair_count.with_noun("pair", "pairs")
  print(if area.kind == :board { "It has {pairs}:" } else { "Each {area} has {pairs}:" })
  list_pairs(defense.pairing, print)
  print("")
  print("Every winning placement contains both cells of a pair, and no cell is in two pairs.")
}

pub fn first_view(defense: Defense) -> View {
  full = full_view(defense)
  View { ..full, width: min(full.width, max_view_side), height: min(full.height, max_view_side) }
}

// Returns a view that holds a copy of every placement. It shows a patch at least twice each way.
fn full_view(defense: Defense) -> View {
  area = defense.pairing.area
  winning = Placements.new(defense.shapes, area)
  copies = if area.kind == :patch { 2 } else { 1 }
  View {
    left: 0,
    top: 0,
    width: max(winning.width, copies * area.width),
    height: max(winning.height, copies * area.height),
  }
}

// Counts each pair at both of its cells, by the number of copies of those that the area holds.
fn count_pairs(pairing: Pairing) -> Int {
  (area, tile) = (pairing.area, pairing.tile)
  var ends = 0
  for y in 0..tile.height {
    for x, step in pairing.steps.chunk(y, tile.width) {
      if step == unpaired { continue }
      (dx, dy) = if area.kind == :board { (Int(step.dx), Int(step.dy)) } else { (0, 0) }
      ends += count_copies(x, dx, tile.width, area.width)
        * count_copies(y, dy, tile.height, area.height)
    }
  }

  ends / 2
}

// Counts the copies of `at` that lie within 0..size, and still do when they're moved by `offset`.
fn count_copies(at: Int, offset: Int, period: Int, size: Int) -> Int {
  (start, end) = (max(0, -offset), min(size, size - offset))
  max(0, (end - at).ceil_div(period) - (start - at).ceil_div(period))
}

// Lists each pair once, under whichever of its cells comes first in reading order.
fn list_pairs(pairing: Pairing, print: fn(Str)) {
  var line = ""
  for y in 0..pairing.area.height {
    for x in 0..pairing.area.width {
      cell = Cell { x, y }
      partner = pairing.partner(cell) else continue
      if (partner.y, partner.x) < (y, x) { continue }
      pair = "  ({cell} {partner})"
      if line.size + pair.size > line_width { print(replace(edit line, "")) }
      line.add(pair)
    }
  }

  print(line)
}
