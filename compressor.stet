// Keeps the compressor off for its minimum time after each stop.
import ./units { Span }

// `stopping` is for a compressor that should be off, until a relay board confirms that it is.
pub type Compressor = running | stopping | stopped_at(MonotonicTime)

// How much longer a call for cooling would have to wait.
pub fn Compressor.wait_left(self, now: MonotonicTime, min_off_time: Span) -> Span {
  match self {
    :running => 0s
    :stopping => min_off_time
    :stopped_at(stop) => max(min_off_time - (now - stop), 0s)
  }
}

// Stops at once when cooling isn't wanted, and starts when it's wanted and the wait is over.
pub fn Compressor.switch(edit self, is_wanted: Bool, now: MonotonicTime, min_off_time: Span) {
  match self {
    :running => if not is_wanted { self = :stopped_at(now) }
    :stopping => {}
    :stopped_at(_) => if is_wanted and @wait_left(now, min_off_time) == 0s { self = :running }
  }
}
