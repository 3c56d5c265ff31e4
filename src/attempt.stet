// Tries each method on one area, until one of them settles it.
import ./candidates { Candidates }
import ./grid { Area }
import ./lines
import ./negotiation
import ./outcome { Report }
import ./pair_masks { PairMasks, Steps }
import ./placements { Placements }
import ./pricing
import ./repair
import ./search
import ./shape { Shape }

// Recording a cell, or a pair that a placement contains, takes about as long as this many mask
// tests.
const tests_per_record = 32

// The same, for a pair in the complete search's tables.
const tests_per_entry = 4

// Estimates the effort of building an area's masks, so that a huge area can wait until the small
// ones have had their turn. It can be too large for an Int.
pub fn setup_cost(shapes: [Shape], area: Area) -> i128 {
  winning = Placements.new(shapes, area)
  var records = i128(area.cell_count())
  for shape in shapes {
    records += i128(winning.count_of(shape)) * i128(shape.cells.size * (shape.cells.size + 1) / 2)
  }

  records * tests_per_record
}

// Each method gets a share of the effort that the earlier ones have left. The complete search goes
// before the local one, because its pairs tend to be shorter and easier to check. An attempt that's
// repeated with more effort has another seed, and so takes a different path.
pub fn run(shapes: [Shape], area: Area, effort: Int) -> Report {
  var report = Report { outcome: :out_of_effort, tests: 0 }
  if lines.find(shapes, area) is some(found) {
    report.add(negotiation.run(found, area, effort / 2, seed: u64(effort)))
    if report.is_settled() { return report }
  }

  report.add(search_completely(shapes, area, (effort - report.tests) / 2))
  if report.is_settled() { return report }

  table = Candidates.new(Placements.new(shapes, area))
  report.add(pricing.run(table, (effort - report.tests) / 5 * 2))
  if report.is_settled() { return report }

  report.add(repair.run(table, effort - report.tests, seed: u64(effort)))
  report
}

// The search's tables have an entry for every cell and step, which a huge, sparse shape can't
// afford.
fn search_completely(shapes: [Shape], area: Area, effort: Int) -> Report {
  steps = Steps.new(shapes, area)
  entries = i128(area.cell_count()) * i128(steps.per_cell())
  if entries > min(effort / tests_per_entry, pair_masks.max_entries) {
    return Report { outcome: :out_of_effort, tests: 0 }
  }

  var report = Report { outcome: :out_of_effort, tests: Int(entries) * tests_per_entry }
  report.add(search.run(PairMasks.new(shapes, area, steps), effort - report.tests))
  report
}
