// Puts an answer into words.
import ./defense { Defense }
import ./grid { Field }
import ./pair_list
import ./picture { View }
import ./placements { Placements }
import ./solver { Answer }

// A picture that's any larger wouldn't fit on a screen.
const max_view_side = 50

const caveat = "That doesn't mean that the builder wins. The defender may have another way to hold."

pub fn summarize(answer: Answer, asked: Field) -> List<Text> {
  // An answer that has no pairing always ends by saying that it's no win for the builder.
  claim if answer.verdict is not :defended(_) { result.size == 2 and result[1] == caveat }

  tests = "{answer.tests.with_commas()} mask tests"
  match answer.verdict {
    :defended(_) => ["Found a pairing for the {asked}, after {tests}."]
    :no_pairing(searched) if asked != :exactly(searched) => [
      "There's no pairing for the {asked}, as {tests} show that the {searched} within it has none.",
      caveat,
    ]
    :no_pairing(_) => [
      "There's no pairing for the {asked}. It took {tests} to rule them all out.",
      caveat,
    ]
    :undecided => [
      "Undecided: {tests} found no pairing for the {asked}, but there may be one. Try more --effort.",
      caveat,
    ]
  }
}

// Draws the pairing and lists its pairs. A huge board's list is written as it's made.
pub fn show(defense: Defense, write: fn([u8])) {
  area = defense.pairing.area
  pair_count = pair_list.count(defense.pairing)
  if pair_count == 0 {
    write("The shape doesn't fit on the board, so no pairs are needed.\n")
    return
  }

  view = first_view(defense)
  write("\n")
  for line in picture.draw(defense.pairing, view, _ => none) { write("{line}\n") }
  write("{picture.legend}\n")
  if view != full_view(defense) {
    write("Only the top left corner is drawn, but every pair is listed.\n")
  }

  pairs = pair_count.with_noun("pair", "pairs")
  write(if area.kind == :board { "\nIt has {pairs}:\n" } else { "\nEach {area} has {pairs}:\n" })
  pair_list.write_all(defense.pairing, write)
  write("\nEvery winning placement contains both cells of a pair, and no cell is in two pairs.\n")
}

pub fn first_view(defense: Defense) -> View {
  full = full_view(defense)
  View { ..full, width: min(full.width, max_view_side), height: min(full.height, max_view_side) }
}

// Returns a view that holds a copy of every placement. It shows a patch at least twice each way.
fn full_view(defense: Defense) -> View {
  area = defense.pairing.area
  winning = Placements.new(defense.shapes, area)
  copies = if area.kind == :patch { 2 } else { 1 }
  View {
    left: 0,
    top: 0,
    width: max(winning.width, copies * area.width),
    height: max(winning.height, copies * area.height),
  }
}
