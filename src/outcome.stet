// What comes of searching one area.
import ./defense { Pairing }

pub type Outcome = found(Pairing) | impossible | out_of_effort

// A test is one look at a word or a bit of a mask.
pub data Report { outcome: Outcome, tests: Int }
