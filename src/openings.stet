// Tries each of the builder's next moves, and looks for a reply that leaves a pairing.
//
// There's a position for every move and reply, so most are settled without a search of their own. A
// pairing for the position before the move still holds once the defender takes the move's partner.
// And a smaller board that has no pairing rules out every reply that's outside it.
import ./defense {
  Defense, Pairing, has_stone, is_free, is_mutual, is_spoiled, step_at, unpaired, wins,
}
import ./denial { has_no_pairing }
import ./grid { Area, Cell }
import ./needless { lies_at, stand_for }
import ./replies { Replies }
import ./shape { Shape, has_cell }
import ./solver { Verdict, is_true }
import ./stones { Player }
import ./threats { Threats, is_built, is_completed }
import ./work { Effort, Work }

part proofs/openings

// The position before the move gets one of this many parts of the effort.
const parts_before_move = 8

// The moves share the effort evenly. But on a large board, that would be too little for any of
// them, so each gets at least one of this many parts of what's left.
const max_parts = 256

// Setting up a position and starting its search takes about as long as this many mask tests.
const planning_tests_per_search = 1000
const planning_tests_per_stone = 100

// Replies are tried in a group, which has one more for this many that have failed in a row. It's
// only a shortcut, so it gets a small part of what a reply would.
const failures_per_extra_reply = 4
const parts_for_group = 4

pub type Answer = reply(Cell) | fills_board | no_reply | undecided

pub data Tally { moves: Size = 0, without_reply: Size = 0, undecided: Size = 0 }

pub fn Tally.unanswered(self) -> Int { @without_reply + @undecided }

// The pairing is a defense once the builder has taken `move`, and the defender `reply`.
spec fn defends_after(
  pairing: Pairing,
  shapes: [Shape],
  board: Area,
  move: Cell,
  reply: Cell,
) -> Bool {
  opaque

  (every x: Int, y: Int { is_mutual(pairing, x, y) })
    and (every x: Int, y: Int {
      stays_free(board, move, reply, x, y) or step_at(pairing, x, y) == unpaired
    })
    and every shape: Shape, x: Int, y: Int {
      if shapes.has(shape)
          and wins(board, shape, x, y)
          and not has_cell(shape.cells, reply.x - x, reply.y - y) {
        is_spoiled(pairing, shape, x, y)
      }
    }
}

spec fn stays_free(board: Area, move: Cell, reply: Cell, x: Int, y: Int) -> Bool {
  is_free(board, x, y) and (x, y) != (move.x, move.y) and (x, y) != (reply.x, reply.y)
}

spec fn is_legal(board: Area, move: Cell, reply: Cell) -> Bool {
  reply != move and is_free(board, reply.x, reply.y)
}

spec fn leaves_pairing(shapes: [Shape], board: Area, move: Cell, reply: Cell) -> Bool {
  opaque

  claim if result { is_legal(board, move, reply) }

  is_legal(board, move, reply)
    and any pairing: Pairing { defends_after(pairing, shapes, board, move, reply) }
}

spec fn is_right(answer: Answer, shapes: [Shape], board: Area, move: Cell) -> Bool {
  match answer {
    :reply(reply) => leaves_pairing(shapes, board, move, reply)
    :fills_board => not is_completed(shapes, board, move)
      and every reply: Cell { not is_legal(board, move, reply) }
    :no_reply => every reply: Cell { not leaves_pairing(shapes, board, move, reply) }
    :undecided => true
  }
}

// No reply that comes earlier in reading order leaves a pairing.
spec fn is_first(shapes: [Shape], board: Area, move: Cell, reply: Cell) -> Bool {
  every other: Cell {
    if (other.y, other.x) < (reply.y, reply.x) { not leaves_pairing(shapes, board, move, other) }
  }
}

spec fn has_answer(shapes: [Shape], board: Area, move: Cell) -> Bool {
  is_right(:fills_board, shapes, board, move)
    or any reply: Cell { leaves_pairing(shapes, board, move, reply) }
}

// The position before the move, and what's known about it.
type Start {
  all_shapes: [Shape],
  shapes: [Shape],  // those that the searches need
  board: Area,
  verdict: Verdict,
  threats: Threats,
  replies: Replies,  // where a reply has to be, whatever the move
  last_free: Cell?,
}
  claim @board.kind == :board, is_true(@verdict, @shapes, :exactly(@board))
  claim stand_for(@shapes, @all_shapes, :exactly(@board)), @threats.are_for(@all_shapes, @board)
  claim suit_every_move(@replies, @shapes, @board)
  claim if @last_free is some(last) {
    every other: Cell { not is_legal(@board, last, other) }
  }

// Passes each free cell to `show` in reading order, with its answer. Gives up before it has spent
// much more than `effort` in all, on mask tests and overhead together.
pub fn run(shapes: [Shape], board: Area, effort: Effort, show: fn(Cell, Answer)) -> Tally {
  require board.kind == :board

  // The defender only holds if every free cell has an answer.
  claim if result.unanswered() == 0 {
    every move: Cell {
      if is_free(board, move.x, move.y) { has_answer(shapes, board, move) }
    }
  }

  needed = needless.leave_out(shapes, :exactly(board), effort)
  before = solver.solve_as_given(needed, :exactly(board), effort / parts_before_move)
  var left = effort - before.spent.total(), tally = Tally {}
  start = Start {
    all_shapes: shapes,
    shapes: needed,
    board,
    replies: hopeful_replies(needed, board, before.verdict),
    verdict: take before.verdict,
    threats: Threats.new(shapes, board),
    last_free: last_free(board),
  }

  move_count = board.cell_count() - board.stones.all.size
  for y in 0..board.height {
    for x in 0..board.width {
      invariant if tally.unanswered() == 0 { are_answered(shapes, board, x, y) }

      move = Cell { x, y }
      if not board.has_free(move) { continue }
      var budget = Budget { effort: left / min(move_count - tally.moves, max_parts) }
      answer = start.answer(move, edit budget)
      left -= budget.spent.total()
      tally.moves += 1
      tally.without_reply += Int(answer == :no_reply)
      tally.undecided += Int(answer == :undecided)
      show(move, answer)
    }
  }

  tally
}

// Thousands of stones may come before the first reply, so they're skipped once for all the moves.
fn hopeful_replies(shapes: [Shape], board: Area, verdict: Verdict) -> Replies {
  proved require board.kind == :board, is_true(verdict, shapes, :exactly(board))
  claim suit_every_move(result, shapes, board)

  var hopeful = Replies.all(board)
  if verdict is :no_pairing(searched, corner) {
    hopeful.keep_within(searched, corner)
    prove every move: Cell { miss_none(hopeful, shapes, board, move) } by {
      ruling_out(shapes, board, move, searched, corner)
    }
  }

  hopeful.skip_stones(board)
  hopeful
}

// Returns none unless the board has just one free cell.
fn last_free(board: Area) -> Cell? {
  proved require board.kind == :board
  claim if result is some(last) {
    every other: Cell { not is_legal(board, last, other) }
  }

  var found: Cell? = none
  for y in 0..board.height {
    for x in 0..board.width {
      invariant every cell: Cell {
        if is_free(board, cell.x, cell.y) and (cell.y, cell.x) < (y, x) { found == cell }
      }

      if not board.has_free(Cell { x, y }) { continue }
      if found is not none { return none }
      found = Cell { x, y }
    }
  }

  found
}

// One move's share of the effort, how much of it is spent, and how many replies it didn't settle.
data Budget { effort: Int, spent: Work = Work {}, passed_over: Size = 0 }

// Returns the effort for the next reply. It shrinks slowly, so that a run of hard replies leaves
// some for an easy one.
fn Budget.next_share(self) -> Int { (@effort - @spent.total()) / (2 * @passed_over + 2) }

fn planning_overhead(stone_count: Int) -> Int {
  planning_tests_per_search + planning_tests_per_stone * stone_count
}

fn Budget.solve(edit self, shapes: [Shape], take board: Area, share: Int) -> Verdict {
  claim is_true(result, shapes, :exactly(old board))

  planning = planning_overhead(board.stones.all.size)
  if share < planning { return :undecided }
  answer = solver.solve_as_given(shapes, :exactly(board), share - planning)
  @spent.overhead += planning
  @spent.add(answer.spent)
  take answer.verdict
}

// How far one move has got: the replies that are left, and how many have failed in a row.
data Progress { replies: Replies, streak: Int = 0 }

fn Start.answer(self, move: Cell, edit budget: Budget) -> Answer {
  proved require is_free(@board, move.x, move.y)
  claim is_right(result, @all_shapes, @board, move)
  claim if is_completed(@all_shapes, @board, move) { result == :no_reply }

  // The reply is the first in reading order, unless some were passed over.
  claim if result is :reply(reply) and budget.passed_over == 0 {
    is_first(@all_shapes, @board, move, reply)
  }

  if @threats.has(move) {
    proof completing(@all_shapes, @board, move)
    return :no_reply
  }

  if @last_free == move { return :fills_board }
  proof same_replies(@shapes, @all_shapes, @board, move)
  @find_reply(move, edit budget)
}

fn Start.find_reply(self, move: Cell, edit budget: Budget) -> Answer {
  proved require is_free(@board, move.x, move.y)
  claim is_right(result, @shapes, @board, move), result != :fills_board
  claim if result is :reply(reply) and budget.passed_over == 0 {
    is_first(@shapes, @board, move, reply)
  }

  var progress = Progress { replies: @replies }
  while progress.replies.first_free(@board, move) is some(reply) {
    // A reply that leaves a pairing is still ahead, unless some were passed over.
    invariant @is_on_track(move, progress.replies, budget)

    if @keeps_pairing(move, reply) { return :reply(reply) }
    if @rule_out_group(move, reply, edit progress, edit budget) { continue }

    // This comes before the search, since even copying the board takes time if it has many stones.
    if budget.next_share() < planning_overhead(@board.stones.all.size + 2) {
      return @give_up(move, edit budget)
    }

    if @try_reply(move, reply, edit progress, edit budget) { return :reply(reply) }
  }

  if budget.passed_over == 0 { :no_reply } else { :undecided }
}

// Searches the position after the reply. Returns false, and drops the reply, if it finds no
// pairing.
fn Start.try_reply(
  self,
  move: Cell,
  reply: Cell,
  edit progress: Progress,
  edit budget: Budget,
) -> Bool {
  proved require is_legal(@board, move, reply), @is_next(move, reply, progress.replies, budget)
  claim if result {
    leaves_pairing(@shapes, @board, move, reply) and budget.passed_over == old budget.passed_over
  } else {
    @is_on_track(move, progress.replies, budget)
  }

  match budget.solve(@shapes, play(copy @board, move, reply), budget.next_share()) {
    :defended(defense) => {
      proof finding(defense, @board, move, reply)
      return true
    }
    :no_pairing(searched, corner) => {
      proof ruling_out(@shapes, @board, move, searched, corner)
      progress.replies.keep_within(searched, corner)
      progress.streak += 1
    }
    :undecided => {
      budget.passed_over += 1
      progress.streak = 0
    }
  }

  progress.replies.drop_through(reply)
  false
}

// After several replies have failed in a row, the next few probably will too. Returns true if one
// search has ruled out `first` and some that follow it in its row.
fn Start.rule_out_group(
  self,
  move: Cell,
  first: Cell,
  edit progress: Progress,
  edit budget: Budget,
) -> Bool {
  proved require is_free(@board, move.x, move.y), @is_next(move, first, progress.replies, budget)
  claim @is_on_track(move, progress.replies, budget), budget.passed_over == old budget.passed_over

  end = min(first.x + 1 + progress.streak / failures_per_extra_reply, progress.replies.right)
  if end <= first.x + 1 { return false }
  if not @are_hopeless(move, first.y, first.x, end, edit budget) {
    progress.streak /= failures_per_extra_reply
    return false
  }

  progress.replies.drop_through(Cell { x: end - 1, y: first.y })
  progress.streak += end - first.x
  true
}

// Gives the defender all of a row's free cells from `start` to `end`. If that leaves no pairing,
// nor does any one of them. Returns false if it can't show that.
fn Start.are_hopeless(self, move: Cell, y: Int, start: Int, end: Int, edit budget: Budget) -> Bool {
  proved require is_free(@board, move.x, move.y)
  claim if result {
    every reply: Cell {
      if reply.y == y and start <= reply.x < end {
        not leaves_pairing(@shapes, @board, move, reply)
      }
    }
  }

  var easier = copy @board
  easier.stones.place(:builder, move)
  for x in start..end {
    invariant easier.kind == :board, is_part_after(easier, grid.origin, @board, move)
    invariant every column in start..x {
      if is_legal(@board, move, Cell { x: column, y }) { has_stone(easier, :defender, column, y) }
    }

    if easier.has_free(Cell { x, y }) { easier.stones.place(:defender, Cell { x, y }) }
  }

  proof if has_no_pairing(@shapes, easier) {
    ruling_out(@shapes, @board, move, easier, grid.origin)
  }

  budget.solve(@shapes, easier, budget.next_share() / parts_for_group) is :no_pairing(_, _)
}

// Says whether the position has a pairing that still holds after the move and the reply.
fn Start.keeps_pairing(self, move: Cell, reply: Cell) -> Bool {
  proved require is_free(@board, move.x, move.y), is_legal(@board, move, reply)
  claim if result { leaves_pairing(@shapes, @board, move, reply) }

  proof if @verdict is :defended(defense) and is_due(defense, move, reply) {
    answering(defense, move, reply)
  }

  @verdict is :defended(defense) and (defense.pairing.partner(move) else reply) == reply
}

// Passes over the replies that would need a search.
fn Start.give_up(self, move: Cell, edit budget: Budget) -> Answer {
  proved require is_free(@board, move.x, move.y)
  claim is_right(result, @shapes, @board, move)

  budget.passed_over += 1
  :defended(defense) = @verdict else return :undecided
  partner = defense.pairing.partner(move) else panic("any reply would have kept the pairing")
  proof answering(defense, move, partner)
  :reply(partner)
}

fn play(take board: Area, move: Cell, reply: Cell) -> Area {
  proved require board.kind == :board
  claim is_after(result, old board, move, reply)

  board.stones.place(:builder, move)
  board.stones.place(:defender, reply)
  board
}
