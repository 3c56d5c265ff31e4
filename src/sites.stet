// The areas that the solver searches to settle a question, and how a position's stones come into
// each of them.
import ./attempt
import ./denial { has_no_pairing, is_board_within }
import ./fitting
import ./grid { Area, Cell, Extent, Field }
import ./outcome { Report }
import ./shape { Shape }
import ./window
import ./work { Work }

// Each of these jobs takes about as long as this many mask tests.
const tests_per_placed_stone = 4   // putting a stone on a site that has few
const tests_per_sorted_stone = 12  // noting the window that a stone is in

// What a site is searched for:
// - `asked` is the asked area itself.
// - A `patch` is smaller, and its pairing is copied over the asked area.
// - A `fitted_patch` is the same, but its pairing first has to be fitted to the builder's stones.
// - A `holed_patch` also leaves out the cells whose copies would cover those stones.
// - A `board` is smaller and has no stones. If it has no pairing, nor does the asked area.
// - A `window` is the same for a position. It's cut out of that, with the stones that are there.
//
// A search gets one of `parts` equal parts of the effort that its role has left. The next two
// columns say which of its outcomes settle the question.
pub table Role | parts: Int | can_defend: Bool | can_rule_out: Bool | needs_fitting: Bool {
  asked        | 1          | true             | true               | false
  patch        | 8          | true             | false              | false
  fitted_patch | 8          | true             | false              | true
  holed_patch  | 8          | true             | false              | true
  board        | 2          | false            | true               | false
  window       | 2          | false            | true               | false
}

pub type Stage = warm_up | rounds

// Returns the roles that the question calls for, in the order in which they take turns.
pub fn roles(stage: Stage, asked: Field) -> List<Role> {
  match (stage, asked.has_builder_stones()) {
    (:warm_up, true) => [:asked, :fitted_patch, :holed_patch, :window]
    (:rounds, true) => [:asked, :holed_patch, :fitted_patch, :window]
    (_, false) if asked.has_stones() => [:asked, :patch, :window]
    (_, false) => [:asked, :patch, :board]
  }
}

// Names an area to search. That's only built when its turn comes, as it may have thousands of
// stones. A window has its top left cell at `corner`.
pub data Site { role: Role, size: Extent, corner: Cell = grid.origin }

// The area is the asked one, or a board that lies within it.
pub spec fn settles(area: Area, corner: Cell, asked: Field) -> Bool {
  (asked == :exactly(area) and corner == grid.origin) or is_board_within(area, corner, asked)
}

// The site's role fits the question. A window needs nothing here, since it's cut from the position.
pub spec fn Site.is_fair(self, asked: Field) -> Bool {
  (@role == :window or @corner == grid.origin)
    and if @role == :board { settles(Area.of(:board, @size), @corner, asked) }
}

// Returns a site of each size, or for a window, one for each place where it's worth trying.
pub fn list(role: Role, sizes: [Extent], asked: Field) -> List<Site> {
  proved require every size in sizes { Site { role, size }.is_fair(asked) }
  claim every site in result { site.is_fair(asked) }

  var listed = List<Site>()
  for size in sizes {
    if role == :window {
      for corner in window.hardest_corners(whole(asked), size.width, size.height) {
        listed.push(Site { role, size, corner })
      }
    } else {
      listed.push(Site { role, size })
    }
  }

  listed
}

// Choosing where a window lies takes a look at every stone. Lists the windows for the first boards,
// as far as half of the effort will pay for that.
pub fn afford_windows(boards: [Extent], asked: Field, effort: Int, edit spent: Work) -> List<Site> {
  claim every site in result { site.is_fair(asked) }

  per_board = tests_per_sorted_stone * whole(asked).stones.all.size
  afforded = boards.first_items(max(0, effort) / 2 / per_board)
  spent.overhead += per_board * afforded.size
  list(:window, afforded, asked)
}

fn whole(asked: Field) -> read Area {
  :exactly(area) = asked else panic("the endless board only has plain patches and boards")
  area
}

// Returns the area that's searched, with its stones.
pub fn Site.area(self, asked: Field) -> Area {
  proved require @is_fair(asked)
  claim if @role.can_rule_out { settles(result, @corner, asked) }

  match @role {
    :asked => whole(asked)
    :patch | :fitted_patch => Area.of(:patch, @size)
    :holed_patch => fitting.with_holes(Area.of(:patch, @size), whole(asked))
    :board => Area.of(:board, @size)
    :window => window.cut(whole(asked), @corner, @size.width, @size.height)
  }
}

// Searches a site's area. A pairing that needs fitting only counts as found once it suits the
// builder's stones, and fitting it may go past `effort`, as far as `limit`.
pub fn Role.search(
  self,
  shapes: [Shape],
  area: Area,
  asked: Field,
  effort: Int,
  limit: Int,
) -> Report {
  proved require effort >= 0
  claim if @can_rule_out and result.outcome is :impossible { has_no_pairing(shapes, area) }

  var report = attempt.run(shapes, area, effort, is_shown: @can_defend)
  if @needs_fitting and report.outcome is :found(pairing) {
    spent = report.spent.total()
    report.add(fitting.run(shapes, pairing, whole(asked), effort - spent, limit - spent))
  }

  report.spent.add(@work_on_stones(area, asked))
  report
}

// Giving a site its stones takes a look at each of the position's.
fn Role.work_on_stones(self, area: Area, asked: Field) -> Work {
  :exactly(position) = asked else return Work {}
  stone_count = position.stones.all.size
  placed = if self == :holed_patch { stone_count } else { area.stones.all.size }
  per_stone = tests_per_placed_stone + area.stones.lookup_tests()
  Work { tests: stone_count, overhead: placed * per_stone }
}
