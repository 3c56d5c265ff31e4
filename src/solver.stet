// Answers the inventor's question: does the defender have a pairing here?
//
// Most questions are settled by a tiny patch or board, so the solver warms up with those. After
// that, there's no telling which area will settle it soonest. So it works in rounds of growing
// effort, and each round tries the area itself, some patches and some boards. This module shares
// the effort out among those sites, and sites.stet says what each of them is.
//
// It uses one core. Just linking in threads would double the time that most questions take.
import ./attempt
import ./defense { Defense, Pairing }
import ./denial { has_no_pairing, is_ruled_out }
import ./grid { Area, Cell, Extent, Field }
import ./lines
import ./needless
import ./placements { Placements }
import ./plan
import ./shape { Shape }
import ./sites { Role, Site, settles }
import ./symmetry
import ./work { Effort, Work }

// The warm-up takes the asked area if it's quick to set up, and helpers with sides up to these.
const warm_up_records = 1000
const warm_up_patch_side = 4
const warm_up_board_side = 7

// This is for each lane.
const warm_up_effort = 4_000_000

const first_round_effort = 12_000_000
const growth = 3

// Listing a site takes about as long as this many mask tests.
const tests_per_site = 20

// None of these says that the builder wins, since a defender can hold without a pairing. The
// corner is where the searched area has its top left cell.
pub type Verdict = defended(Defense) | no_pairing(searched: Area, corner: Cell) | undecided

pub data Answer { verdict: Verdict, spent: Work }

// The sites that have one role, smallest first.
type Lane = List<Site>

// A settled site is one whose own answer is known. It leaves its lane before the next round.
type Solver {
  shapes: [Shape],
  asked: Field,
  effort: Effort,
  settled: Set<Site> = Set(),
  spent: Work = Work {},
}

fn Solver.effort_left(self) -> Int { @effort - @spent.total() }

pub spec fn is_true(verdict: Verdict, shapes: [Shape], asked: Field) -> Bool {
  match verdict {
    :defended(defense) => {
      area = defense.pairing.area
      is_any_patch = area.kind == :patch and area.stones.all.is_empty()
      defense.shapes == shapes and (asked == :exactly(area) or (asked == :endless and is_any_patch))
    }
    // There's no pairing. The area that's named as the reason has none either, and is the asked one
    // or a board within it.
    :no_pairing(searched, corner) => is_ruled_out(shapes, asked)
      and has_no_pairing(shapes, searched)
      and settles(searched, corner, asked)
    :undecided => true
  }
}

// Gives up before it has spent much more than `effort`.
pub fn solve(shapes: [Shape], asked: Field, effort: Effort) -> Answer {
  claim is_true(result.verdict, shapes, asked)

  needed = needless.leave_out(shapes, asked, effort)
  Answer { verdict, spent } = solve_as_given(needed, asked, effort)
  for_all: Verdict = match take verdict {
    :defended(defense) => :defended(defense.against_all(shapes))
    :no_pairing(searched, corner) => :no_pairing(searched, corner)
    :undecided => :undecided
  }

  Answer { verdict: for_all, spent }
}

// Does the same for a caller that has left the needless shapes out already.
pub fn solve_as_given(shapes: [Shape], asked: Field, effort: Effort) -> Answer {
  claim is_true(result.verdict, shapes, asked)

  // The helper patches are planned twice, and depend on whether the shapes are symmetric.
  spent = Work { overhead: 2 * symmetry.keeping_overhead(shapes) }
  var solver = Solver { shapes, asked, effort, spent }
  verdict = solver.warm_up() else solver.run_rounds() else Verdict.undecided
  Answer { verdict, spent: solver.spent }
}

fn Solver.warm_up(edit self) -> Verdict? {
  claim if result is some(verdict) { is_true(verdict, @shapes, @asked) }

  // If a board has no winning placement, a patch would give it needless pairs.
  if @asked.board() is some(board) and @defend_without_pairs(board) is some(defense) {
    return :defended(defense)
  }

  if plan.known_patch(@shapes, @asked) is some(patch) {
    report = attempt.run(@shapes, patch, min(warm_up_effort, @effort))
    @spent.add(report.spent)
    if take report.outcome is :found(pairing) { return @defend_with(pairing) }
  }

  // A small --effort leaves most of itself for the rounds.
  share = min(warm_up_effort, @effort / 8)
  for role in sites.roles(:warm_up, @asked) {
    if @advance(@warm_up_lane(role), share) is some(verdict) { return verdict }
  }

  none
}

// Returns none if some placement wins, or if finding out would take over half of the effort.
fn Solver.defend_without_pairs(edit self, board: Area) -> Defense? {
  claim if result is some(defense) { defense.shapes == @shapes and defense.pairing.area == board }

  defenders = board.stones.all.count(stone => stone.owner == :defender)
  winning = Placements.new(@shapes, board)
  var overhead = 0
  for shape in @shapes {
    // A stone blocks at most one placement for each of the shape's cells. If there are more places
    // than that, one of them wins. Stopping here keeps Defense.without_pairs from filling a table
    // with an entry for each place on a huge board.
    (places, most_blocked) = (winning.count_of(shape), defenders * shape.cells.size)
    if places > most_blocked { return none }
    if places > 0 { overhead += most_blocked }
  }

  if overhead > @effort / 2 { return none }
  @spent.overhead += overhead
  Defense.without_pairs(@shapes, board)
}

fn Solver.warm_up_lane(self, role: Role) -> Lane {
  proved require role != :board or not @asked.has_stones()
  claim every site in result { site.is_fair(@asked) }

  sizes: List<Extent> = match role {
    :asked => if @asked is :exactly(area) and @is_quick(area) { [area.extent()] } else { [] }
    :patch | :fitted_patch | :holed_patch =>
      plan.helper_patches(@shapes, @asked, warm_up_patch_side)
    :board | :window => plan.helper_boards(@shapes, @asked, warm_up_board_side)
  }

  sites.list(role, sizes, @asked)
}

fn Solver.is_quick(self, area: Area) -> Bool {
  attempt.count_records(@shapes, area) <= warm_up_records or lines.applies(@shapes, area)
}

fn Solver.round_lanes(edit self) -> List<Lane> {
  claim every lane in result, site in lane { site.is_fair(@asked) }

  own_size: List<Extent> = if @asked is :exactly(area) { [area.extent()] } else { [] }
  patches = plan.helper_patches(@shapes, @asked)
  boards = plan.helper_boards(@shapes, @asked)
  var lanes = List<Lane>()
  for role in sites.roles(:rounds, @asked) {
    lanes.push(match role {
      :asked => sites.list(role, own_size, @asked)
      :patch | :fitted_patch | :holed_patch => sites.list(role, patches, @asked)
      :board => sites.list(role, boards, @asked)
      :window => sites.afford_windows(boards, @asked, @effort_left(), edit @spent)
    })
  }

  @spent.overhead += tests_per_site * lanes.sum(lane => lane.size)
  lanes
}

fn Solver.run_rounds(edit self) -> Verdict? {
  claim if result is some(verdict) { is_true(verdict, @shapes, @asked) }

  var lanes = @round_lanes()
  var round_effort = first_round_effort
  loop {
    invariant every lane in lanes, site in lane { site.is_fair(@asked) }

    for edit lane in lanes { lane.retain(site => not @settled.has(site)) }
    @settled.clear()

    // A round starts each search afresh, so a last one that was smaller would be wasted.
    left = @effort_left()
    is_last = left / (growth + 1) < round_effort
    busy_lanes = lanes.count(lane => not lane.is_empty())
    if left <= 0 or busy_lanes == 0 { return none }

    share = (if is_last { left } else { round_effort }) / busy_lanes
    for lane in lanes {
      if @advance(lane, share) is some(verdict) { return verdict }
    }

    if is_last { return none }
    round_effort *= growth
  }
}

fn Solver.advance(edit self, lane: Lane, effort: Int) -> Verdict? {
  proved require every site in lane { site.is_fair(@asked) }
  claim if result is some(verdict) { is_true(verdict, @shapes, @asked) }

  end = min(@spent.total() + effort, @effort)
  for site in lane {
    // An attempt can overspend, and leave nothing for the rest of its lane.
    if @spent.total() >= end { break }
    area = site.area(@asked)
    share = (end - @spent.total()) / site.role.parts
    report = site.role.search(@shapes, area, @asked, share, limit: @effort_left())
    @spent.add(report.spent)
    if report.is_settled() { @settled.add(site) }
    match take report.outcome {
      :found(pairing) => if site.role.can_defend { return @defend_with(pairing) }
      :impossible => if site.role.can_rule_out {
        prove is_ruled_out(@shapes, @asked) by {
          if @asked != :exactly(area) { denial.board_rules_out(@shapes, area, site.corner, @asked) }
        }

        return :no_pairing(area, site.corner)
      }
      :out_of_effort => {}
    }
  }

  none
}

// Checks a pairing, and spreads it over the field if it's a helper's.
fn Solver.defend_with(self, take found: Pairing) -> Verdict {
  claim is_true(result, @shapes, @asked)

  area = if @asked is :exactly(wanted) {
    wanted
  } else {
    Area { kind: :patch, width: found.area.width, height: found.area.height }
  }

  checked = Defense.check(@shapes, found) else panic("the search's pairing failed its check")
  if checked.pairing.area == area { return :defended(checked) }
  :defended(checked.spread_over(area) else panic("the patch was fitted to the stones"))
}
