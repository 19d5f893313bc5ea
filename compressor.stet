// Records the compressor's starts and stops, and keeps it off for its off-time after each stop.
import ./units { Span }

// `stopping` is for a compressor that may be running, whatever it was last told. Its off-time only
// starts once a relay board confirms that it's off. Only a Rig uses it, in three cases: an earlier
// program may have left the cooler on, a step has just decided to stop it, or the board has missed
// a command, and so may have reset with it on.
pub type Compressor = running_since(MonotonicTime) | stopping | stopped_at(MonotonicTime)

pub fn Compressor.is_running(self) -> Bool { self is :running_since(_) }

// Keeps the compressor from starting until a stop has been confirmed, and has had its off-time.
pub fn Compressor.await_stop(edit self) { self = :stopping }

// How much longer a call for cooling would have to wait.
pub fn Compressor.wait_left(self, now: MonotonicTime, min_off_time: Span) -> Span {
  match self {
    :running_since(_) => 0s
    :stopping => min_off_time
    :stopped_at(stop) => max(min_off_time - (now - stop), 0s)
  }
}

// Stops at once when cooling isn't wanted, and starts when it's wanted and the wait is over.
// If `now` is behind the `latest` time that's been seen, either could be the wrong one. So a stop
// goes by the later and a start by the earlier, and neither can shorten the off-time or lengthen
// the minimum run.
pub fn Compressor.switch(
  edit self,
  is_wanted: Bool,
  now: MonotonicTime,
  latest: MonotonicTime,
  min_off_time: Span,
) {
  match self {
    :running_since(_) => if not is_wanted { self = :stopped_at(latest) }
    :stopping => {}
    :stopped_at(_) => if is_wanted and @wait_left(now, min_off_time) == 0s {
      self = :running_since(now)
    }
  }
}
