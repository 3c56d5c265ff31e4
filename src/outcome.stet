// What comes of searching one area.
import ./defense { Pairing }

pub type Outcome = found(Pairing) | impossible | out_of_effort

// The tests count each word of a mask that a search looked at.
pub data Report { outcome: Outcome, tests: Int }
