// How the searches measure their work. It's counted and not timed, so an answer is the same on
// every run.

// How much work is allowed, as a number of mask tests.
pub type Effort = Int where it >= 0

// `tests` is the count that an answer prints: the looks at a word or a bit of a mask, and some of
// the setup, such as the fast search's tables. The overhead is all other work, as the number of
// tests that would take as long. Both use up the effort.
pub data Work { tests: Int = 0, overhead: Int = 0 }

pub fn Work.total(self) -> Int { @tests + @overhead }

pub fn Work.add(edit self, more: Work) {
  @tests += more.tests
  @overhead += more.overhead
}
