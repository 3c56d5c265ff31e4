// Tries each method on one area, until one of them settles it.
import ./candidates { Candidates }
import ./grid { Area }
import ./lines
import ./negotiation
import ./outcome { Report }
import ./placements { Placements }
import ./pricing
import ./repair
import ./search
import ./shape { Shape }

// The complete search goes first, because its pairs tend to be shorter and easier to check.
table Method | percent_of_effort: Int {
  search     | 50
  pricing    | 20
  repair     | 30
}

// Recording a cell, or a pair that a placement contains, takes about as long as this many mask
// tests.
const tests_per_record = 32

// Estimates the effort of building an area's masks, so that a huge area can wait until the small
// ones have had their turn. It can be too large for an Int.
pub fn setup_cost(shapes: [Shape], area: Area) -> i128 {
  winning = Placements.new(shapes, area)
  var records = i128(area.cell_count())
  for shape in shapes {
    records += i128(winning.count_of(shape)) * i128(shape.cells.size * (shape.cells.size + 1) / 2)
  }

  records * tests_per_record
}

pub fn run(shapes: [Shape], area: Area, effort: Int) -> Report {
  var tests = 0
  if lines.find(shapes, area) is some(found) {
    report = negotiation.run(found, area, effort / 2, seed: u64(effort))
    if report.outcome is not :out_of_effort { return report }
    tests = report.tests
  }

  table = Candidates.new(Placements.new(shapes, area))
  left = effort - tests
  for method in Method.all {
    share = left / 100 * method.percent_of_effort
    report = match method {
      :search => search.run(table, share)
      :pricing => pricing.run(table, share)
      // An attempt that's repeated with more effort takes a different path.
      :repair => repair.run(table, share, seed: u64(effort))
    }

    tests += report.tests
    if report.outcome is not :out_of_effort { return Report { ..report, tests } }
  }

  Report { outcome: :out_of_effort, tests }
}
