// Puts an answer into words.
import ./defense { Defense, has_any_room }
import ./grid { Cell, Field }
import ./openings { Tally }
import ./pair_list
import ./picture { View }
import ./placements { Placements }
import ./solver { Answer }

// A picture that's any larger wouldn't fit on a screen.
const max_view_side = 50

const typical_answer_size = 8192

const caveat = "That doesn't mean that the builder wins. The defender may have another way to hold."

const holds = "Every move has an answer, so the defender holds."

pub fn summarize(answer: Answer, asked: Field) -> List<Text> {
  // An answer that has no pairing always ends by saying that it's no win for the builder.
  claim if answer.verdict is not :defended(_) { result.size == 2 and result[1] == caveat }

  // Each verdict has its own opening words, so a search that gave up never reads as a denial.
  claim result.size > 0 and match answer.verdict {
    :defended(_) => result[0].starts_with("Found a pairing")
    :no_pairing(_, _) => result[0].starts_with("There's no pairing")
    :undecided => result[0].starts_with("Undecided")
  }

  tests = "{answer.spent.tests.with_commas()} mask tests"
  subject = if asked.has_stones() { "this position" } else { "the {asked}" }
  match answer.verdict {
    :defended(_) => ["Found a pairing for {subject}, after {tests}."]
    :no_pairing(searched, corner) if asked != :exactly(searched) and asked.has_stones() => [
      "There's no pairing for {subject}, as {tests} show that the {searched} with its top left corner at {corner} has none.",
      caveat,
    ]
    :no_pairing(searched, _) if asked != :exactly(searched) => [
      "There's no pairing for {subject}, as {tests} show that the {searched} within it has none.",
      caveat,
    ]
    :no_pairing(_, _) => [
      "There's no pairing for {subject}. It took {tests} to rule them all out.",
      caveat,
    ]
    :undecided => [
      "Undecided: {tests} found no pairing for {subject}, but there may be one. Try more --effort.",
      caveat,
    ]
  }
}

// There may be millions of these lines, and Cell.text would allocate a Text for each cell.
pub fn describe_opening(move: Cell, answer: openings.Answer) -> Text {
  match answer {
    :reply(cell) => "{move.x},{move.y}: reply {cell.x},{cell.y}"
    :fills_board => "{move.x},{move.y}: fills the board"
    :no_reply => "{move.x},{move.y}: no reply leaves a pairing"
    :undecided => "{move.x},{move.y}: undecided"
  }
}

pub fn summarize_openings(tally: Tally) -> List<Text> {
  // It says that the defender holds exactly when no move lacks an answer. Otherwise it ends by
  // saying that this is no win for the builder.
  claim result.has(holds) == (tally.without_reply == 0 and tally.undecided == 0)
  claim result.has(holds) or result.last() == caveat

  if tally.unanswered() == 0 { return [holds] }
  ["Moves without an answer: {tally.unanswered()} of {tally.moves}.", caveat]
}

// Writes the summary, and any pairing. Most answers go in one piece, but a huge board's list is
// written as it's made.
pub fn show(answer: Answer, asked: Field, write: fn([u8])) {
  var out = List<u8>()
  out.reserve(typical_answer_size)
  for line in summarize(answer, asked) { add_line(edit out, line) }
  if answer.verdict is :defended(defense) { add_pairing(defense, edit out, write) }
  write(out)
}

fn add_line(edit out: List<u8>, line: Str) {
  out.extend(line)
  out.push('\n')
}

fn add_pairing(defense: Defense, edit out: List<u8>, write: fn([u8])) {
  area = defense.pairing.area
  pair_count = pair_list.count(defense.pairing)
  if pair_count == 0 {
    reason = if defense.shapes.any(shape => has_any_room(area, shape)) {
      "The defender's stones block every placement"
    } else {
      "The shape doesn't fit on the board"
    }

    add_line(edit out, "{reason}, so no pairs are needed.")
    return
  }

  view = first_view(defense)
  add_line(edit out, "")
  picture.draw(defense.pairing, view, edit out, cell => area.owner(cell)?.letter)
  add_line(edit out, picture.legend)
  if view != full_view(defense) {
    add_line(edit out, "Only the top left corner is drawn, but every pair is listed.")
  }

  add_line(edit out, "")
  pairs = pair_count.with_noun("pair", "pairs")
  add_line(
    edit out,
    if area.kind == :board { "It has {pairs}:" } else { "Each {area} has {pairs}:" },
  )
  _ = pair_list.add_all(defense.pairing, edit out, write)
  add_line(edit out, "")
  add_line(
    edit out,
    "Every winning placement contains both cells of a pair, and no cell is in two pairs.",
  )
}

pub fn first_view(defense: Defense) -> View {
  full = full_view(defense)
  View { ..full, width: min(full.width, max_view_side), height: min(full.height, max_view_side) }
}

// Returns a view that holds a copy of every placement. It shows a patch at least twice each way.
fn full_view(defense: Defense) -> View {
  area = defense.pairing.area
  winning = Placements.new(defense.shapes, area)
  copies = if area.kind == :patch { 2 } else { 1 }
  View {
    left: 0,
    top: 0,
    width: max(winning.width, copies * area.width),
    height: max(winning.height, copies * area.height),
  }
}
