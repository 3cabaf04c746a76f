// Decides when the machine can afford to renumber its timestamps. That keeps them narrow, but
// visits them all. So it has to be paid for with steps that took time, which keeps it a small part
// of the run.

const steps_per_stamp = 64

// Without a limit, a long stretch with no calls would slow down those that come after it.
const max_saved_steps = 1 << 32

pub type Budget {
  saved_steps: Int = 0,  // what was left over from the last payment
  paid_at: Int = 0,      // the timed steps at that payment
}

pub fn Budget.new() -> Budget { Budget {} }

// Returns false if it can't pay for this many stamps. `timed_steps` are the run's steps so far that
// took time.
pub fn Budget.try_to_pay(edit self, stamp_count: Int, timed_steps: Int) -> Bool {
  saved = min(@saved_steps + (timed_steps - @paid_at), max_saved_steps)
  price = stamp_count * steps_per_stamp
  if price > saved { return false }
  @saved_steps = saved - price
  @paid_at = timed_steps
  true
}
