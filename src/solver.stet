// Answers the inventor's question: does the defender have a pairing here?
//
// There's no telling which area will settle it soonest. So the solver works in rounds of growing
// effort, and each round tries the area itself, some small patches and some small boards, side by
// side. Effort is counted and not timed, so the answer is the same on every run.
import ./attempt
import ./defense { Defense, Pairing }
import ./grid { Area, Field }
import ./plan
import ./shape { Shape }

const first_round_effort = 300_000
const growth = 3

// None of these says that the builder wins, since a defender can hold without a pairing.
pub type Verdict = defended(Defense) | no_pairing(searched: Area) | undecided

pub data Answer { verdict: Verdict, tests: Int }

// Each attempt gets one of `parts` equal parts of the effort that its lane has left. The other
// columns say which outcomes settle the question.
table Role       | parts: Int | can_defend: Bool | can_rule_out: Bool {
  asked          | 1          | true             | true
  helper_patches | 8          | true             | false
  helper_boards  | 2          | false            | true
}

type Finding = pairing(Pairing) | none_on(Area)

// One thread's work. An area leaves the list once its own answer is known.
type Lane { role: Role, areas: List<Area>, finding: Finding? = none, tests: Int = 0 }

// Gives up before it has made much more than `effort` mask tests.
pub fn solve(shapes: [Shape], asked: Field, effort: Int) -> Answer {
  claim if result.verdict is :defended(defense) {
    area = defense.pairing.area
    defense.shapes == shapes
      and (asked == :exactly(area) or (asked == :endless and area.kind == :patch))
  }

  var lanes: List<Lane> = [
    Lane { role: :asked, areas: if asked is :exactly(area) { [area] } else { [] } },
    Lane { role: :helper_patches, areas: plan.helper_patches(shapes, asked) },
    Lane { role: :helper_boards, areas: plan.helper_boards(asked) },
  ]
  finding = run_rounds(edit lanes, shapes, effort)
  verdict: Verdict = match finding {
    some(:pairing(found)) => {
      area = if asked is :exactly(wanted) { wanted } else { Area { ..found.area, kind: :patch } }
      checked = Defense.check(shapes, found.spread_over(area))
      :defended(checked else panic("the search's pairing failed its check"))
    }
    some(:none_on(area)) => :no_pairing(area)
    none => :undecided
  }

  Answer { verdict, tests: lanes.sum(lane => lane.tests) }
}

fn run_rounds(edit lanes: List<Lane>, shapes: [Shape], effort: Int) -> Finding? {
  var round_effort = first_round_effort
  loop {
    // A round starts each search afresh, so a last one that was smaller would be wasted.
    left = effort - lanes.sum(lane => lane.tests)
    is_last = left / (growth + 1) < round_effort
    busy_lanes = lanes.count(lane => not lane.areas.is_empty())
    if left <= 0 or busy_lanes == 0 { return none }

    share = (if is_last { left } else { round_effort }) / busy_lanes
    lanes.parallel_each((_, edit lane) => lane.advance(shapes, share))
    for lane in lanes {
      if lane.finding is not none { return lane.finding }
    }

    if is_last { return none }
    round_effort *= growth
  }
}

fn Lane.advance(edit self, shapes: [Shape], effort: Int) {
  var left = effort
  for area in replace(edit @areas, []) {
    share = left / @role.parts
    setup = attempt.setup_cost(shapes, area)
    if setup > share {
      @areas.push(area)
      continue
    }

    report = attempt.run(shapes, area, share)
    @tests += report.tests
    left -= max(report.tests, Int(setup))
    match take report.outcome {
      :found(pairing) => if @role.can_defend { @finding = :pairing(pairing) }
      :impossible => if @role.can_rule_out { @finding = :none_on(area) }
      :out_of_effort => @areas.push(area)
    }

    if @finding is not none { return }
  }
}
