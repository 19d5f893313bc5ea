// Decides whether the compressor's minimum run keeps the cooler on.
import ./compressor { Compressor }
import ./units { Span, Tenths }

// Beer can't cool by more than a degree in no time, so a larger fall shows that the clock is stuck.
const max_fall_in_no_time = 10

// The first usable reading among the latest ticks that have all been given the same time.
pub data FirstReading { time: MonotonicTime, temperature: Tenths }

// Returns the first reading once there's been another tick.
pub fn first_reading(
  before: FirstReading?,
  now: MonotonicTime,
  temperature: Tenths?,
) -> FirstReading? {
  if before?.time == now { return before }
  FirstReading { time: now, temperature: try temperature }
}

// Whether the run keeps the cooler on at the tick that's dated `now`, where `latest` is the latest
// time that's been seen. Waiting for a wrong clock to end the run could freeze the beer, so it lets
// go if the clock has gone back or stuck.
pub fn keeps_cooler_on(
  compressor: Compressor,
  min_run_time: Span,
  now: MonotonicTime,
  latest: MonotonicTime,
  first: FirstReading?,
  temperature: Tenths,
) -> Bool {
  :running_since(start) = compressor else return false
  has_gone_back = now < latest

  // A repeated time isn't enough, since a coarse clock gives those too.
  is_stuck = first is some(reading) and reading.temperature - temperature > max_fall_in_no_time
  now - start < min_run_time and not has_gone_back and not is_stuck
}
