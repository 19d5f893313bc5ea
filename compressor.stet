// Keeps the compressor off for its minimum time after each stop.
import ./units { Span }

pub type Compressor = running | stopped_at(MonotonicTime)

// How much longer a call for cooling would have to wait.
pub fn Compressor.wait_left(self, now: MonotonicTime, min_off_time: Span) -> Span {
  match self {
    :running => 0s
    :stopped_at(stop) => max(min_off_time - (now - stop), 0s)
  }
}

// Stops at once when cooling isn't wanted, and starts when it's wanted and the wait is over.
pub fn Compressor.switch(edit self, is_wanted: Bool, now: MonotonicTime, min_off_time: Span) {
  if is_wanted {
    if @wait_left(now, min_off_time) == 0s { self = :running }
  } else if self is :running {
    self = :stopped_at(now)
  }
}
