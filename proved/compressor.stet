// Proves that the compressor gets its off-time and its minimum run, and that nothing else overcools
// the beer, over any run of a Controller.
part of proved

// In tenths. It's how far the beer may fall at one time before the clock counts as stuck. The code
// has its own constant, so that a slip there can't change these claims too.
const one_degree = 10

// `given` is the time that the caller passed, and `time` is the latest that any call has.
// `excess` is how far the beer was above the setpoint, if the reading was in the sensor's range.
pub data CoolerTick {
  given: MonotonicTime,
  time: MonotonicTime,
  cooler: Bool,
  reading: Int? = none,
  excess: Int? = none,
}

// Returns the cooler's state at start-up and after each tick.
pub fn cooler_keeps_its_times(
  settings: Settings,
  steps: [Step],
  start: MonotonicTime,
  events: [Event],
) -> List<CoolerTick> {
  // Whenever the cooler is on, every stop before then is at least the off-time ago.
  claim if succeeds { keeps_off_time(result, settings.min_off_time) }

  // By the times of the two ticks themselves, each start is at least the off-time after each stop.
  claim if succeeds { starts_rested(result, settings.min_off_time) }

  // Only a bad reading, or a clock that has gone back or stuck, stops the cooler within its minimum
  // run.
  claim if succeeds {
    every stop in 1..result.size {
      every began in 0..stop {
        if is_run(result, began, stop - 1) and not result[stop].cooler {
          result[stop].given - result[began].given >= settings.min_run_time
            or result[stop].excess is none
            or result[stop].given < result[stop].time
            or fall_in_no_time(result[..=stop]) > one_degree
        }
      }
    }
  }

  // Beer that isn't above the setpoint is only cooled within the minimum run time of the start, and
  // never by a clock that has gone back.
  claim if succeeds {
    every at in 0..result.size {
      every began in 0..=at {
        if is_run(result, began, at) and (result[at].excess else 0) <= 0 {
          0s <= result[at].given - result[began].given < settings.min_run_time
            and result[at].given == result[at].time
        }
      }
    }
  }

  // Nor is it cooled once it has fallen by more than a degree while the clock stood still.
  claim if succeeds {
    every at in 0..result.size {
      if result[at].cooler and (result[at].excess else 0) <= 0 {
        fall_in_no_time(result[..=at]) <= one_degree
      }
    }
  }

  claim if succeeds {
    result.size == 1 + events.count(event => event is :tick(_, _)) and not result[0].cooler
  }

  var controller = Controller.new(settings, steps, start)
  var ticks: List<CoolerTick> = [CoolerTick { given: start, time: start, cooler: false }]

  // The tick that last started the cooler.
  spec var started = 0

  for event in events {
    invariant if controller.compressor is :running_since(since) {
      is_run(ticks, started, ticks.size - 1) and ticks[started].given == since
    }

    invariant ticks.size > 0
      and ticks[ticks.size - 1].cooler == (controller.compressor is :running_since(_))
    invariant if controller.first_reading is some(first) {
      first.time == ticks[ticks.size - 1].given and first_reading(ticks) == first.temperature
    } else {
      first_reading(ticks) is none
    }

    invariant every at in 0..ticks.size { ticks[at].given <= ticks[at].time }
    invariant every stop in 0..ticks.size {
      if is_stop(ticks, stop) {
        match controller.compressor {
          :running_since(_) => controller.time - ticks[stop].time >= settings.min_off_time
          :stopping => true
          :stopped_at(latest) => ticks[stop].time <= latest
        }
      }
    }

    match event {
      :tick(now, reading) => {
        status = controller.step(now, reading)
        excess = excess_over(settings, reading, status.setpoint)
        spec started = if ticks[ticks.size - 1].cooler { started } else { ticks.size }
        ticks.push(CoolerTick {
          given: now,
          time: controller.time,
          cooler: status.cooler,
          reading,
          excess,
        })
      }
      :load(next, now, elapsed) => controller.load(next, now, elapsed) catch _ { continue }
    }
  }

  ticks
}

fn excess_over(settings: Settings, reading: Int?, setpoint: Tenths) -> Int? {
  claim never panics

  tenths = try reading
  if settings.sensor_min <= tenths <= settings.sensor_max { tenths - setpoint } else { none }
}

// Whether the cooler came on at `first`, and stayed on up to and including `last`.
spec fn is_run(ticks: [CoolerTick], first: Int, last: Int) -> Bool {
  0 < first <= last < ticks.size
    and not ticks[first - 1].cooler
    and every at in first..=last { ticks[at].cooler }
}

// How far the last tick's reading is below the first usable one that was given the same time.
spec fn fall_in_no_time(ticks: [CoolerTick]) -> Int {
  first = first_reading(ticks) else return 0
  first - (ticks.last()?.reading else first)
}

// The first usable reading among the latest successive ticks that have the same time.
spec fn first_reading(ticks: [CoolerTick]) -> Int? {
  latest = try ticks.last()
  earlier = ticks[..ticks.size - 1]
  if earlier.last()?.given == latest.given and first_reading(earlier) is some(first) {
    return first
  }

  if latest.excess is none { none } else { latest.reading }
}

spec fn is_stop(ticks: [CoolerTick], at: Int) -> Bool {
  0 <= at < ticks.size and not ticks[at].cooler and (at == 0 or ticks[at - 1].cooler)
}

spec fn keeps_off_time(ticks: [CoolerTick], min_off_time: Span) -> Bool {
  every later in 0..ticks.size {
    every stop in 0..later {
      if is_stop(ticks, stop) and ticks[later].cooler {
        ticks[later].time - ticks[stop].time >= min_off_time
      }
    }
  }
}

spec fn starts_rested(ticks: [CoolerTick], min_off_time: Span) -> Bool {
  every start in 1..ticks.size {
    every stop in 0..start {
      if is_stop(ticks, stop) and ticks[start].cooler and not ticks[start - 1].cooler {
        ticks[start].given - ticks[stop].given >= min_off_time
      }
    }
  }
}
