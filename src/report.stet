// Puts an answer into words.
import ./defense { Defense, Pairing }
import ./grid { Cell, Field }
import ./picture { View }
import ./placements
import ./solver { Answer }

const line_width = 80

const caveat = "That doesn't mean that the builder wins. The defender may have another way to hold."

pub fn describe(answer: Answer, asked: Field) -> List<Text> {
  // An answer that has no pairing always ends by saying that it's no win for the builder.
  claim if answer.verdict is not :defended(_) { result.size == 2 and result[1] == caveat }

  tests = "{answer.tests.with_commas()} mask tests"
  match answer.verdict {
    :defended(defense) => ["Found a pairing for the {asked}, after {tests}."] + show(defense)
    :no_pairing(searched) if asked != :exactly(searched) => [
      "There's no pairing for the {asked}, as {tests} show that the {searched} within it has none.",
      caveat,
    ]
    :no_pairing(_) => [
      "There's no pairing for the {asked}. It took {tests} to rule them all out.",
      caveat,
    ]
    :undecided => [
      "Undecided: {tests} found no pairing for the {asked}, but there may be one. Try more --effort.",
      caveat,
    ]
  }
}

fn show(defense: Defense) -> List<Text> {
  pairs = list_pairs(defense.pairing)
  if pairs.is_empty() {
    return ["The shape doesn't fit on the board, so no pairs are needed."]
  }

  area = defense.pairing.area
  count = pairs.size.with_noun("pair", "pairs")
  heading = match area.kind {
    :board => "It has {count}:"
    :patch => "Each {area} has {count}:"
  }

  var lines: List<Text> = [""]
  lines.append(picture.draw(defense.pairing, full_view(defense), _ => none))
  lines.append([picture.legend, "", heading])
  lines.append(wrap(pairs))
  lines.append([
    "",
    "Every winning placement contains both cells of a pair, and no cell is in two pairs.",
  ])
  lines
}

// Returns a view that holds a copy of every placement. It shows a patch at least twice each way.
pub fn full_view(defense: Defense) -> View {
  area = defense.pairing.area
  (width, height) = placements.size_with_margin(defense.shapes, area)
  copies = if area.kind == :patch { 2 } else { 1 }
  View {
    left: 0,
    top: 0,
    width: max(width, copies * area.width),
    height: max(height, copies * area.height),
  }
}

// Lists each pair once, under whichever of its cells comes first in reading order.
fn list_pairs(pairing: Pairing) -> List<Text> {
  var pairs = List<Text>()
  for y in 0..pairing.area.height {
    for x in 0..pairing.area.width {
      cell = Cell { x, y }
      partner = pairing.partner(cell) else continue
      if (y, x) < (partner.y, partner.x) { pairs.push("({cell} {partner})") }
    }
  }

  pairs
}

fn wrap(items: [Text]) -> List<Text> {
  var lines = List<Text>(), line = ""
  for item in items {
    if line.size + 2 + item.size > line_width { lines.push(replace(edit line, "")) }
    line.add("  {item}")
  }

  lines.push(line)
  lines
}
