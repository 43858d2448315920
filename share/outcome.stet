// Where a motion stands. src/motion.stet works that out.

// A motion is rejected once too few seats are left to pass it, and lapses if time runs out first.
// It's `open` while it's being voted on.
pub type Outcome = in_discussion | open | passed | rejected | lapsed | withdrawn

pub fn Outcome.is_result(self) -> Bool {
  // The rules and the code both call this, so only this claim would notice a mistake in it.
  claim result == (self is :passed | :rejected | :lapsed | :withdrawn)

  self is not (:in_discussion | :open)
}
