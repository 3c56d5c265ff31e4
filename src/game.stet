// Turns the lines that the inventor types into moves, and the defender's replies into text.
import ./defense { Defense }
import ./duel { Duel, Reply, is_draw, may_ask }
import ./grid { Cell }
import ./picture { View }
import ./report

pub const invitation =
  "Try to beat it. You're X, and the defender is O. Type a cell as COLUMN,ROW, or quit."

const bad_move = "Type a cell as COLUMN,ROW, such as 2,0, or type quit."

const draw = "It's a draw: the defender has a cell in every winning placement."

pub type Game { duel: Duel, view: View, moves: Int = 0 }

// What a line says: the builder's move, and any reply that it asks for.
data Turn { move: Cell, asked: Cell? }

pub fn Game.new(take defense: Defense) -> Game {
  view = report.first_view(defense)
  Game { duel: Duel.new(defense), view }
}

pub fn Game.is_over(self) -> Bool {
  claim result == is_draw(@duel)

  @duel.is_drawn()
}

// Returns the last line to print, whether the game is over or the inventor has left it.
pub fn Game.farewell(self) -> Text {
  // A draw is announced exactly when the defender has a cell in every placement on a board.
  claim (result == draw) == is_draw(@duel)

  if @is_over() { return draw }
  "The pairing held for {@moves.with_noun("move", "moves")}."
}

spec fn is_playable(duel: Duel, turn: Turn) -> Bool {
  duel.is_free(turn.move) and if turn.asked is some(asked) { may_ask(duel, turn.move, asked) }
}

// Plays the move on this line, and returns what to print.
pub fn Game.respond(edit self, line: Str) -> List<Text> {
  // A refused line is only told why, and changes nothing. Any other counts as one move.
  claim if parse_turn(line) is some(turn) and is_playable(old @duel, turn) {
    result.size > 1 and @moves == old @moves + 1
  } else {
    result.size == 1 and identical(self, old self)
  }

  // A move's description only says "as you asked" if the line asked for a reply.
  claim if result is [.., told, _] and told.ends_with("as you asked.") {
    parse_turn(line) is some(turn) and turn.asked is not none
  }

  // It then names that cell, which is the only one that the defender takes.
  claim if result is [.., told, _] and parse_turn(line) is some(Turn { move, asked: some(asked) }) {
    told == "You take {move}, and the defender takes {asked}, as you asked." and every cell: Cell {
      @duel.defender.has(cell) == (cell == asked or (old @duel).defender.has(cell))
    }
  }

  Turn { move, asked } = parse_turn(line) else return [bad_move]
  reply = @duel.play(move, asked) catch refusal {
    return match refusal {
      :off_board(cell) => ["{cell} is off the board."]
      :taken(cell) => ["{cell} is taken."]
      :needs_partner(partner) => ["The defender must answer {move} with its partner, {partner}."]
    }
  }

  prove if reply is :as_asked(_) { asked is not none }  // This shortens the proof's search.
  @moves += 1
  if not @view.has(move) { @view = @view.centered_on(move, @duel.defense.pairing.area) }
  var drawn = List<u8>(), lines: List<Text> = [""]
  picture.draw(@duel.defense.pairing, @view, edit drawn, cell => @duel.owner(cell)?.letter)
  for row in drawn.utf8_lossy().lines() { lines.push(row) }
  lines.append([@describe(move, reply), describe_progress(@duel.fewest_missing(move))])
  lines
}

// Reads a line such as "0,0" or "0,0 reply 3,0".
fn parse_turn(line: Str) -> Turn? {
  words = line.words().list()
  parts = words.split_where(word => word.equals_no_case_ascii("reply"))
  match parts.map(part => parse_move(part.join(" "))) {
    [some(move)] => Turn { move, asked: none }
    [some(move), some(asked)] => Turn { move, asked }
    else => none
  }
}

// The column and the row are separated by a comma or by spaces.
fn parse_move(line: Str) -> Cell? {
  spaced = line.replace(",", " ")
  [column, row] = spaced.words().list() else return none
  Cell { x: try parse_coordinate(column), y: try parse_coordinate(row) }
}

fn parse_coordinate(text: Str) -> Int? { Int(try i32.of(try text.to_int())) }

fn Game.describe(self, move: Cell, reply: Reply) -> Text {
  claim if result.ends_with("as you asked.") { reply is :as_asked(_) }

  match reply {
    :as_asked(cell) => "You take {move}, and the defender takes {cell}, as you asked."
    :partner(cell) => "You take {move}, and the defender takes its partner, {cell}."
    :spare(cell) if @duel.defense.pairing.partner(move) is none =>
      "You take {move}, which has no partner. The defender takes {cell}."
    :spare(cell) => "You take {move}. The defender already has its partner, and takes {cell}."
    :board_full => "You take {move}, which fills the board."
  }
}

fn describe_progress(fewest_missing: Int?) -> Text {
  missing = fewest_missing else return "No placement through that cell is open to you."
  "Your best placement through that cell needs {missing.with_noun("more cell", "more cells")}."
}
