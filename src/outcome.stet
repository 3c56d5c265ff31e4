// What comes of searching one area.
import ./defense { Pairing }
import ./work { Work }

pub type Outcome = found(Pairing) | impossible | out_of_effort

pub data Report { outcome: Outcome, spent: Work }

pub fn Report.is_settled(self) -> Bool { @outcome is not :out_of_effort }

// Takes a later method's outcome, and adds its work.
pub fn Report.add(edit self, take later: Report) {
  @spent.add(later.spent)
  @outcome = take later.outcome
}
