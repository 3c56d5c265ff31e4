// Answers the inventor's question: does the defender have a pairing here?
//
// Most questions are settled by a tiny patch or board, so the solver opens with those. After that,
// there's no telling which area will settle it soonest. So it works in rounds of growing effort,
// and each round tries the area itself, some patches and some boards.
//
// It uses one core. Just linking in threads would double the time that most questions take.
import ./attempt
import ./defense { Defense, Pairing }
import ./denial { has_no_pairing, is_board_within, is_ruled_out }
import ./fitting
import ./grid { Area, Cell, Field }
import ./lines
import ./needless
import ./outcome { Report }
import ./placements { Placements }
import ./plan
import ./shape { Shape }
import ./symmetry
import ./window
import ./work { Effort, Work }

// The opening takes the asked area if it's quick to set up, and helpers with sides up to these.
const opening_records = 1000
const opening_patch_side = 4
const opening_board_side = 7

// This is for each lane.
const opening_effort = 4_000_000

const first_round_effort = 12_000_000
const growth = 3

// Each of these jobs takes about as long as this many mask tests.
const tests_per_site = 20         // listing a site
const tests_per_placed_stone = 4  // putting a stone on a site that has few
const tests_per_window = 12       // noting the window that a stone is in

// None of these says that the builder wins, since a defender can hold without a pairing. The
// corner is where the searched area has its top left cell.
pub type Verdict = defended(Defense) | no_pairing(searched: Area, corner: Cell) | undecided

pub data Answer { verdict: Verdict, spent: Work }

// Each attempt gets one of `parts` equal parts of the effort that its lane has left. The other
// columns say which outcomes settle the question. A holed patch leaves out the cells that would
// cover the builder's stones.
table Role       | parts: Int | can_defend: Bool | can_rule_out: Bool {
  asked          | 1          | true             | true
  helper_patches | 8          | true             | false
  holed_patches  | 8          | true             | false
  helper_boards  | 2          | false            | true
}

// An area to search. A helper board lies with its top left cell at `corner`. A helper only gets its
// stones when its turn comes.
data Site { area: Area, corner: Cell = grid.origin }

type Lane { role: Role, sites: List<Site> }

data SiteKey { role: Role, width: Int, height: Int, corner: Cell }

fn Site.key(self, role: Role) -> SiteKey {
  SiteKey { role, width: @area.width, height: @area.height, corner: @corner }
}

// A settled site is one whose own answer is known. It leaves its lane before the next round.
type Solver {
  shapes: [Shape],
  asked: Field,
  effort: Effort,
  settled: Set<SiteKey> = Set(),
  spent: Work = Work {},
}

fn Solver.effort_left(self) -> Int { @effort - @spent.total() }

pub spec fn is_true(verdict: Verdict, shapes: [Shape], asked: Field) -> Bool {
  match verdict {
    :defended(defense) => {
      area = defense.pairing.area
      is_any_patch = area.kind == :patch and area.stones.all.is_empty()
      defense.shapes == shapes and (asked == :exactly(area) or (asked == :endless and is_any_patch))
    }
    // There's no pairing. The area that's named as the reason has none either, and is the asked one
    // or a board within it.
    :no_pairing(searched, corner) => is_ruled_out(shapes, asked)
      and has_no_pairing(shapes, searched)
      and settles(searched, corner, asked)
    :undecided => true
  }
}

pub spec fn settles(area: Area, corner: Cell, asked: Field) -> Bool {
  (asked == :exactly(area) and corner == grid.origin) or is_board_within(area, corner, asked)
}

spec fn is_fair(role: Role, site: Site, asked: Field) -> Bool {
  is_cut = role == :helper_boards and asked.has_stones()
  is_cut or not role.can_rule_out or settles(site.area, site.corner, asked)
}

// Gives up before it has spent much more than `effort`.
pub fn solve(shapes: [Shape], asked: Field, effort: Effort) -> Answer {
  claim is_true(result.verdict, shapes, asked)

  needed = needless.leave_out(shapes, asked, effort)
  Answer { verdict, spent } = solve_as_given(needed, asked, effort)
  for_all: Verdict = match take verdict {
    :defended(defense) => :defended(defense.against_all(shapes))
    :no_pairing(searched, corner) => :no_pairing(searched, corner)
    :undecided => :undecided
  }

  Answer { verdict: for_all, spent }
}

// Does the same for a caller that has left the needless shapes out already.
pub fn solve_as_given(shapes: [Shape], asked: Field, effort: Effort) -> Answer {
  claim is_true(result.verdict, shapes, asked)

  // The helper patches are planned twice, and depend on whether the shapes are symmetric.
  spent = Work { overhead: 2 * symmetry.keeping_overhead(shapes) }
  var solver = Solver { shapes, asked, effort, spent }
  verdict = solver.open() else solver.run_rounds() else Verdict.undecided
  Answer { verdict, spent: solver.spent }
}

fn Solver.open(edit self) -> Verdict? {
  claim if result is some(verdict) { is_true(verdict, @shapes, @asked) }

  // If a board has no winning placement, a patch would give it needless pairs.
  if @asked.board() is some(board) and @defend_without_pairs(board) is some(defense) {
    return :defended(defense)
  }

  if plan.known_patch(@shapes, @asked) is some(patch) {
    report = attempt.run(@shapes, patch, min(opening_effort, @effort))
    @spent.add(report.spent)
    if take report.outcome is :found(pairing) { return @defend_with(pairing) }
  }

  // A small --effort leaves most of itself for the rounds.
  share = min(opening_effort, @effort / 8)
  for role in Role.all {
    areas: List<Area> = match role {
      :asked => if @asked is :exactly(area) and @is_quick(area) { [copy area] } else { [] }
      :holed_patches if not @asked.has_builder_stones() => []
      :helper_patches | :holed_patches => plan.helper_patches(@shapes, @asked, opening_patch_side)
      :helper_boards => plan.helper_boards(@shapes, @asked, opening_board_side)
    }

    if @advance(@lane_of(role, areas), share) is some(verdict) { return verdict }
  }

  none
}

// Returns none if some placement wins, or if finding out would take over half of the effort.
fn Solver.defend_without_pairs(edit self, board: Area) -> Defense? {
  claim if result is some(defense) { defense.shapes == @shapes and defense.pairing.area == board }

  defenders = board.stones.all.count(stone => stone.owner == :defender)
  winning = Placements.new(@shapes, board)
  var work = 0
  for shape in @shapes {
    (places, most_blocked) = (winning.count_of(shape), defenders * shape.cells.size)
    if places > most_blocked { return none }
    if places > 0 { work += most_blocked }
  }

  if work > @effort / 2 { return none }
  @spent.overhead += work
  Defense.without_pairs(@shapes, board)
}

fn Solver.is_quick(self, area: Area) -> Bool {
  attempt.count_records(@shapes, area) <= opening_records or lines.applies(@shapes, area)
}

fn Solver.run_rounds(edit self) -> Verdict? {
  claim if result is some(verdict) { is_true(verdict, @shapes, @asked) }

  patches = plan.helper_patches(@shapes, @asked)
  boards = @afford_windows(plan.helper_boards(@shapes, @asked))
  var lanes: List<Lane> = [
    @lane_of(:asked, if @asked is :exactly(area) { [area] } else { [] }),
    @lane_of(:holed_patches, if @asked.has_builder_stones() { patches } else { [] }),
    @lane_of(:helper_patches, patches),
    @lane_of(:helper_boards, boards),
  ]
  @spent.overhead += tests_per_site * lanes.sum(lane => lane.sites.size)
  var round_effort = first_round_effort
  loop {
    invariant every lane in lanes, site in lane.sites { is_fair(lane.role, site, @asked) }

    for edit lane in lanes {
      role = lane.role
      lane.sites.retain(site => not @settled.has(site.key(role)))
    }

    @settled.clear()

    // A round starts each search afresh, so a last one that was smaller would be wasted.
    left = @effort_left()
    is_last = left / (growth + 1) < round_effort
    busy_lanes = lanes.count(lane => not lane.sites.is_empty())
    if left <= 0 or busy_lanes == 0 { return none }

    share = (if is_last { left } else { round_effort }) / busy_lanes
    for lane in lanes {
      if @advance(lane, share) is some(verdict) { return verdict }
    }

    if is_last { return none }
    round_effort *= growth
  }
}

// Choosing where a helper board lies takes a look at every stone. Keeps the first boards, as far
// as half of the effort that's left will pay for that.
fn Solver.afford_windows(edit self, take boards: List<Area>) -> List<Area> {
  claim every board in result { (old boards).has(board) }

  if @asked is :exactly(whole) and not whole.stones.is_empty() {
    per_board = tests_per_window * whole.stones.all.size
    boards.truncate(max(0, @effort_left()) / 2 / per_board)
    @spent.overhead += per_board * boards.size
  }

  boards
}

fn Solver.lane_of(self, role: Role, areas: [Area]) -> Lane {
  proved require every area in areas { is_fair(role, Site { area }, @asked) }
  claim result.role == role, every site in result.sites { is_fair(role, site, @asked) }

  var sites = List<Site>()
  for area in areas {
    if role == :helper_boards and @asked is :exactly(whole) and not whole.stones.is_empty() {
      for corner in window.hardest_corners(whole, area.width, area.height) {
        sites.push(Site { area, corner })
      }
    } else {
      sites.push(Site { area })
    }
  }

  Lane { role, sites }
}

fn Solver.advance(edit self, lane: Lane, effort: Int) -> Verdict? {
  proved require every site in lane.sites { is_fair(lane.role, site, @asked) }
  claim if result is some(verdict) { is_true(verdict, @shapes, @asked) }

  end = min(@spent.total() + effort, @effort)
  for site in lane.sites {
    // An attempt can overspend, and leave nothing for the rest of its lane.
    if @spent.total() >= end { break }
    area = @area_at(lane.role, site)
    report = @attempt(lane.role, area, (end - @spent.total()) / lane.role.parts)
    @spent.add(report.spent)

    // Giving a site its stones takes a look at each of the position's.
    if @asked is :exactly(whole) {
      @spent.tests += whole.stones.all.size
      placed = if lane.role == :holed_patches {
        whole.stones.all.size
      } else {
        area.stones.all.size
      }

      @spent.overhead += placed * (tests_per_placed_stone + area.stones.lookup_tests())
    }

    if report.is_settled() { @settled.add(site.key(lane.role)) }
    match take report.outcome {
      :found(pairing) => if lane.role.can_defend { return @defend_with(pairing) }
      :impossible => if lane.role.can_rule_out {
        prove is_ruled_out(@shapes, @asked) by {
          if @asked != :exactly(area) { denial.board_rules_out(@shapes, area, site.corner, @asked) }
        }

        return :no_pairing(area, site.corner)
      }
      :out_of_effort => {}
    }
  }

  none
}

// A helper patch only counts as found once its pairing suits the builder's stones.
fn Solver.attempt(self, role: Role, area: Area, effort: Int) -> Report {
  proved require effort >= 0
  claim if role.can_rule_out and result.outcome is :impossible { has_no_pairing(@shapes, area) }

  var report = attempt.run(@shapes, area, effort, is_shown: role.can_defend)
  if role.can_rule_out or not @asked.has_builder_stones() { return report }
  if report.outcome is :found(pairing) and @asked is :exactly(board) {
    (share, left) = (effort - report.spent.total(), @effort_left() - report.spent.total())
    report.add(fitting.run(@shapes, pairing, board, share, limit: left))
  }

  report
}

fn Solver.area_at(self, role: Role, site: Site) -> Area {
  proved require is_fair(role, site, @asked)
  claim if role.can_rule_out { settles(result, site.corner, @asked) }

  if role == :helper_boards and @asked is :exactly(whole) and not whole.stones.is_empty() {
    window.cut(whole, site.corner, site.area.width, site.area.height)
  } else if role == :holed_patches and @asked is :exactly(board) {
    fitting.with_holes(site.area, board)
  } else {
    site.area
  }
}

// Checks a pairing, and spreads it over the field if it's a helper's.
fn Solver.defend_with(self, take found: Pairing) -> Verdict {
  claim is_true(result, @shapes, @asked)

  area = if @asked is :exactly(wanted) {
    wanted
  } else {
    Area { kind: :patch, width: found.area.width, height: found.area.height }
  }

  checked = Defense.check(@shapes, found) else panic("the search's pairing failed its check")
  if checked.pairing.area == area { return :defended(checked) }
  :defended(checked.spread_over(area) else panic("the patch was fitted to the stones"))
}
