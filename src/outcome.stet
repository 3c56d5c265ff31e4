// What comes of searching one area.
import ./defense { Pairing }

pub type Outcome = found(Pairing) | impossible | out_of_effort

// A test is one look at a word or a bit of a mask. The overhead is all other work, as the number of
// tests that would take as long. Both use up the effort.
pub data Report { outcome: Outcome, tests: Int, overhead: Int = 0 }

pub fn Report.spent(self) -> Int { @tests + @overhead }

pub fn Report.is_settled(self) -> Bool { @outcome is not :out_of_effort }

// Takes a later method's outcome, and adds its work.
pub fn Report.add(edit self, take later: Report) {
  self = Report {
    outcome: take later.outcome,
    tests: @tests + later.tests,
    overhead: @overhead + later.overhead,
  }
}
