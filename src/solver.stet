// Answers the inventor's question: does the defender have a pairing here?
//
// Most questions are settled by a tiny patch or board, so the solver opens with those. After that,
// there's no telling which area will settle it soonest. So it works in rounds of growing effort,
// and each round tries the area itself, some patches and some boards. Effort is counted and not
// timed, so the answer is the same on every run.
//
// It uses one core. Just linking in threads would double the time that most questions take.
import ./attempt
import ./defense { Defense, Pairing }
import ./denial { has_no_pairing, is_board_within, is_ruled_out }
import ./grid { Area, Field }
import ./lines
import ./placements { Placements }
import ./plan
import ./shape { Shape }

// The opening takes the asked area if it's quick to set up, and helpers with sides up to these.
const opening_records = 1000
const opening_patch_side = 4
const opening_board_side = 7

// This is for each lane.
const opening_effort = 4_000_000

const first_round_effort = 12_000_000
const growth = 3

// A number of mask tests.
pub type Effort = Int where it >= 0

// None of these says that the builder wins, since a defender can hold without a pairing.
pub type Verdict = defended(Defense) | no_pairing(searched: Area) | undecided

pub data Answer { verdict: Verdict, tests: Int }

// Each attempt gets one of `parts` equal parts of the effort that its lane has left. The other
// columns say which outcomes settle the question.
table Role       | parts: Int | can_defend: Bool | can_rule_out: Bool {
  asked          | 1          | true             | true
  helper_patches | 8          | true             | false
  helper_boards  | 2          | false            | true
}

type Finding = pairing(Pairing) | none_on(Area)

type Lane { role: Role, areas: List<Area> }

// A settled area is one whose own answer is known. It leaves its lane before the next round.
type Solver {
  shapes: [Shape],
  asked: Field,
  effort: Effort,
  settled: List<Area> = [],
  tests: Int = 0,
}

spec fn settles(area: Area, asked: Field) -> Bool {
  asked == :exactly(area) or is_board_within(area, asked)
}

spec fn is_fair(lane: Lane, asked: Field) -> Bool {
  if lane.role.can_rule_out {
    every area in lane.areas { settles(area, asked) }
  }
}

// Gives up before it has made much more than `effort` mask tests.
pub fn solve(shapes: [Shape], asked: Field, effort: Effort) -> Answer {
  claim if result.verdict is :defended(defense) {
    area = defense.pairing.area
    defense.shapes == shapes
      and (asked == :exactly(area) or (asked == :endless and area.kind == :patch))
  }

  // It only says that there's no pairing if there is none. The area that it names as the reason has
  // none either, and is the asked one or a board within it.
  claim if result.verdict is :no_pairing(searched) {
    is_ruled_out(shapes, asked) and has_no_pairing(shapes, searched) and settles(searched, asked)
  }

  var solver = Solver { shapes, asked, effort }
  finding = solver.open() else solver.run_rounds()
  verdict: Verdict = match finding {
    some(:pairing(found)) => {
      area = if asked is :exactly(wanted) { wanted } else { Area { ..found.area, kind: :patch } }
      checked = Defense.check(shapes, found) else panic("the search's pairing failed its check")
      :defended(
        if checked.pairing.area == area {
          checked
        } else {
          checked.spread_over(area) else panic("the patch doesn't suit the stones")
        }
      )
    }
    some(:none_on(area)) => {
      prove is_ruled_out(shapes, asked) by {
        if asked != :exactly(area) { denial.board_rules_out(shapes, area, asked) }
      }

      :no_pairing(area)
    }
    none => :undecided
  }

  Answer { verdict, tests: solver.tests }
}

fn Solver.open(edit self) -> Finding? {
  claim if result is some(:none_on(area)) {
    settles(area, @asked) and has_no_pairing(@shapes, area)
  }

  // If nothing fits on a board, a patch would give it needless pairs.
  if @asked.board() is some(board) and Placements.new(@shapes, board).count() == 0 {
    return :pairing(Pairing.new(board))
  }

  if plan.known_patch(@shapes, @asked) is some(patch) {
    report = attempt.run(@shapes, patch, min(opening_effort, @effort))
    @tests += report.tests
    if take report.outcome is :found(pairing) { return :pairing(pairing) }
  }

  // A small --effort leaves most of itself for the rounds.
  share = min(opening_effort, @effort / 8)
  for role in Role.all {
    areas: List<Area> = match role {
      :asked => if @asked is :exactly(area) and @is_quick(area) { [area] } else { [] }
      :helper_patches => plan.helper_patches(@shapes, @asked, opening_patch_side)
      :helper_boards => plan.helper_boards(@shapes, @asked, opening_board_side)
    }

    if @advance(Lane { role, areas }, share) is some(finding) { return finding }
  }

  none
}

fn Solver.is_quick(self, area: Area) -> Bool {
  attempt.count_records(@shapes, area) <= opening_records or lines.applies(@shapes, area)
}

fn Solver.run_rounds(edit self) -> Finding? {
  claim if result is some(:none_on(area)) {
    settles(area, @asked) and has_no_pairing(@shapes, area)
  }

  var lanes: List<Lane> = [
    Lane { role: :asked, areas: if @asked is :exactly(area) { [area] } else { [] } },
    Lane { role: :helper_patches, areas: plan.helper_patches(@shapes, @asked) },
    Lane { role: :helper_boards, areas: plan.helper_boards(@shapes, @asked) },
  ]
  var round_effort = first_round_effort
  loop {
    invariant every lane in lanes { is_fair(lane, @asked) }

    for edit lane in lanes { lane.areas.retain(area => not @settled.has(area)) }
    @settled.clear()

    // A round starts each search afresh, so a last one that was smaller would be wasted.
    left = @effort - @tests
    is_last = left / (growth + 1) < round_effort
    busy_lanes = lanes.count(lane => not lane.areas.is_empty())
    if left <= 0 or busy_lanes == 0 { return none }

    share = (if is_last { left } else { round_effort }) / busy_lanes
    for lane in lanes {
      if @advance(lane, share) is some(finding) { return finding }
    }

    if is_last { return none }
    round_effort *= growth
  }
}

fn Solver.advance(edit self, lane: Lane, effort: Int) -> Finding? {
  proved require is_fair(lane, @asked)
  claim if result is some(:none_on(area)) {
    settles(area, @asked) and has_no_pairing(@shapes, area)
  }

  end = @tests + effort
  for area in lane.areas {
    // An attempt can overspend, and leave nothing for the rest of its lane.
    if @tests >= end { break }
    report = attempt.run(@shapes, area, (end - @tests) / lane.role.parts)
    @tests += report.tests
    match take report.outcome {
      :found(pairing) => if lane.role.can_defend { return :pairing(pairing) }
      :impossible => if lane.role.can_rule_out { return :none_on(area) }
      :out_of_effort => continue
    }

    @settled.push(area)
  }

  none
}
