// Counts a timeout down, across however many waits.

pub fn time_left(timeout: Duration, started: MonotonicTime) -> Duration {
  claim 0s <= result <= max(timeout, 0s)

  max(min(timeout - (Clock.monotonic() - started), timeout), 0s)
}
