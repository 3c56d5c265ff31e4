import random
import ./fixtures { board, position_of, random_setup, shapes_of, with_stones }
import ./model { Point, Setup }

fn answers(drawing: Str, area: Area, effort: Effort) -> List<(Point, Answer)> {
  var shown = List<(Point, Answer)>()
  tally =
    run(shapes_of(drawing), area, effort, (move, answer) => shown.push(((move.x, move.y), answer)))
  expect tally == Tally {
    moves: shown.size,
    without_reply: shown.count(((_, answer)) => answer == :no_reply),
    undecided: shown.count(((_, answer)) => answer == :undecided),
  }

  shown
}

fn model_answer(setup: Setup, move: Point) -> Answer {
  moved = setup.with_mark(move, :builder)
  if moved.is_built() { return :no_reply }
  if moved.cells(:free).is_empty() { return :fills_board }
  (x, y) = moved.cells(:free).first_where(reply => moved.with_mark(reply, :defender).has_pairing())
    else return :no_reply
  :reply(Cell { x, y })
}

test "each move gets the model's answer" (seed: u64) {
  setup = random_setup(seed)
  if setup.is_built() { return }
  expect answers(setup.puzzle.drawing(), position_of(setup), 1_000_000_000)
    == setup.cells(:free).map(move => (move, model_answer(setup, move)))
}

test "with little effort, replies are passed over, but no answer is false" (seed: u64) {
  setup = random_setup(seed)
  if setup.is_built() { return }
  var rng = random.new(~seed)
  for (move, answer) in answers(setup.puzzle.drawing(), position_of(setup), rng.below(300_000)) {
    (moved, expected) = (setup.with_mark(move, :builder), model_answer(setup, move))
    match answer {
      :reply(cell) => expect moved.mark((cell.x, cell.y)) == :free
        and moved.with_mark((cell.x, cell.y), :defender).has_pairing()
      :undecided => expect not moved.is_built() and expected != :fills_board
      :fills_board | :no_reply => expect answer == expected
    }
  }
}

test "a move that completes the shape has no reply, even with no effort" {
  expect answers("xxx", with_stones(board(4, 1), [(0, 0), (2, 0)], []), 0)[0] == ((1, 0), :no_reply)
}

test "if the position has a pairing, every move is answered after the effort has run out" {
  expect answers("xx/xx", board(60, 60), 1_000_000).all(((_, answer)) => answer is :reply(_))
}

test "a few small boards rule out all the replies on a large one" {
  expect answers("4-in-a-row", board(40, 40), 1_000_000_000)
    .all(((_, answer)) => answer == :no_reply)
}

test "on a hopeless board, replies are ruled out several at a time" {
  expect answers("5-in-a-row", board(13, 13), 100_000_000).all(((_, answer)) => answer == :no_reply)
}

test "on a board that's too large for the model, it agrees with a search for every reply" (
  seed: u64,
) {
  var rng = random.new(seed)
  drawing = ["4-in-a-row", "5-in-a-row", "xxx", "xxxx"][rng.below(4)]
  (bare, builder, defender) =
    (board(5 + rng.below(5), 2 + rng.below(5)), rng.below(3), rng.below(6))
  (shapes, area) =
    (shapes_of(drawing), fixtures.with_random_stones(bare, edit rng, builder, defender))
  shown = answers(drawing, area, 1_000_000_000)
  ((x, y), answer) = shown[rng.below(shown.size)]
  first = shown.map((((column, row), _)) => Cell { x: column, y: row }).first_where(reply => {
    reply != Cell { x, y }
      and solver.solve(shapes, :exactly(play(copy area, Cell { x, y }, reply)), 100_000_000).verdict
        is :defended(_)
  })

  expect answer == if first is some(reply) { Answer.reply(reply) } else { :no_reply }
}
