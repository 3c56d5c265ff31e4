// Tries each method on one area, until one of them settles it.
import ./candidates { Candidates }
import ./defense
import ./denial { has_no_pairing }
import ./grid { Area }
import ./lines
import ./negotiation
import ./outcome { Report }
import ./pair_masks { PairMasks, Steps }
import ./placements { Placements }
import ./plain_search
import ./pricing
import ./repair
import ./search
import ./shape { Shape }
import ./work { Work }

// Recording a cell, or a pair that a placement contains, takes about as long as this many mask
// tests. The records may have one of this many parts of the effort.
const tests_per_record = 8
const parts_for_records = 4

// The complete search's tables are quicker to build, and smaller.
const search_tests_per_record = 4
const tests_per_entry = 16

// Each shape is looked at to measure an area. If the area is searched, the shape is also tried at
// each cell. If it fits, it gets masks, for which the step between each two cells is looked up.
const measuring_tests_per_shape = 2
const search_tests_per_shape = 20
const tests_per_step = 4

// Tables with more entries than this are only built if enough of the entries would be used.
const few_entries = 1 << 16
const max_entries_per_record = 16

// Measures the work of building an area's masks, so that a huge area can wait until the small ones
// have had their turn. It can be too large for an Int.
pub fn count_records(shapes: [Shape], area: Area) -> i128 {
  winning = Placements.new(shapes, area)
  var records = i128(area.cell_count())
  for shape in shapes {
    records += i128(winning.count_of(shape)) * i128(shape.cells.size * (shape.cells.size + 1) / 2)
  }

  records
}

// Each method gets a share of the effort that the earlier ones have left. The complete search goes
// before the local one, because its pairs tend to be shorter and easier to check. An attempt that's
// repeated with more effort has another seed, and so takes a different path.
pub fn run(shapes: [Shape], area: Area, effort: Int, is_shown: Bool = true) -> Report {
  proved require effort >= 0
  claim if result.outcome is :impossible { has_no_pairing(shapes, area) }

  var report = Report {
    outcome: :out_of_effort,
    spent: Work { overhead: measuring_tests_per_shape * shapes.size },
  }

  if lines.find(shapes, area) is some(found) {
    report.add(negotiation.run(found, area, effort / 2, seed: u64(effort), is_shown: is_shown))
    if report.is_settled() { return report }
  }

  records = count_records(shapes, area)
  var has_searched = false
  share = (effort - report.spent.total()) / 2
  if records * search_tests_per_record <= share {
    report.spent.overhead += search_overhead(shapes, area)
    if search_fast(shapes, area, records, share) is some(searched) {
      report.add(searched)
      has_searched = true
    }
  }

  per_record = tests_per_record + area.stones.lookup_tests()
  if report.is_settled() or records * per_record > effort / parts_for_records { return report }

  table = Candidates.new(Placements.new(shapes, area))
  report.spent.overhead += Int(records) * per_record
  if not has_searched {
    report.add(plain_search.run(table, (effort - report.spent.total()) / 2))
  }

  if report.is_settled() { return report }

  report.add(pricing.run(table, (effort - report.spent.total()) / 5 * 2))
  if report.is_settled() { return report }

  report.add(repair.run(table, effort - report.spent.total(), seed: u64(effort)))
  report
}

// Measures the work that each shape adds to a search, however few placements it has, and that of
// looking for stones in those placements.
fn search_overhead(shapes: [Shape], area: Area) -> Int {
  winning = Placements.new(shapes, area)
  shapes.sum(shape => {
    if not defense.has_any_room(area, shape) { return area.cell_count() }
    steps = shape.cells.size * (shape.cells.size - 1) / 2
    lookups = winning.count_of(shape) * shape.cells.size * area.stones.lookup_tests()
    area.cell_count() + search_tests_per_shape + tests_per_step * steps + lookups
  })
}

// Returns none if the tables would cost too much. They have an entry for every cell and step, and
// nearly all of those are wasted on a wide shape that only just fits its board.
fn search_fast(shapes: [Shape], area: Area, records: i128, effort: Int) -> Report? {
  claim if result is some(report) and report.outcome is :impossible { has_no_pairing(shapes, area) }

  steps = Steps.new(shapes, area)
  entries = i128(area.cell_count()) * i128(steps.per_cell())
  is_wasteful = entries > max(few_entries, (records - area.cell_count()) * max_entries_per_record)
  if is_wasteful or entries > min(effort / tests_per_entry, pair_masks.max_entries) { return none }

  var report = Report { outcome: :out_of_effort, spent: Work { tests: Int(records + entries) } }
  report.add(search.run(PairMasks.new(shapes, area, steps), effort - report.spent.total()))
  report
}
