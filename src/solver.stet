// Answers the inventor's question: does the defender have a pairing here?
import ./attempt
import ./defense { Defense }
import ./grid { Area }
import ./shape { Shape }

// None of these says that the builder wins, since a defender can hold without a pairing.
pub type Verdict = defended(Defense) | no_pairing(searched: Area) | undecided

pub data Answer { verdict: Verdict, tests: Int }

// Stops once it has made about `effort` mask tests.
pub fn solve(shapes: [Shape], area: Area, effort: Int) -> Answer {
  report = attempt.run(shapes, area, effort)
  verdict: Verdict = match report.outcome {
    :found(pairing) =>
      :defended(Defense.check(shapes, pairing) else panic("the search's pairing failed its check"))
    :impossible => :no_pairing(area)
    :out_of_effort => :undecided
  }

  Answer { verdict, tests: report.tests }
}
