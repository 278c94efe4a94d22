// Keeps samples an interval apart, so that their amounts can be compared. A plain sleep would add
// the time that it takes to look at a family, or to save a record, to the next sample.
pub type Beat { interval: Duration, due: MonotonicTime }

pub fn Beat.new(interval: Duration, now: MonotonicTime) -> Beat { Beat { interval, due: now } }

// Returns how long to wait for the next sample. It doesn't hurry to catch up after a stall.
pub fn Beat.next(edit self, now: MonotonicTime) -> Duration {
  @due = max(@due + @interval, now + @interval / 2)
  @due - now
}
