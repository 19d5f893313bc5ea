// Proves the compressor, alarm and soak rules for a whole run, in terms of what the controller's
// user sees. Nothing imports this file.
import ./fermenter { Alarm, Controller, Settings, Span, Step, Tenths }
import ./no_change { Plateau }
import ./profile { micros_of }

pub type Event = tick(MonotonicTime, Int?) | load(List<Step>, MonotonicTime, Span)

// `given` is the time that the caller passed, and `time` is the latest that any call has.
// `excess` is how far the beer was above the setpoint, if the reading was in the sensor's range.
pub data Output {
  given: MonotonicTime,
  time: MonotonicTime,
  cooler: Bool,
  reading: Int? = none,
  excess: Int? = none,
}

// Returns the cooler's state at start-up and after each tick.
pub fn run(
  settings: Settings,
  steps: [Step],
  start: MonotonicTime,
  events: [Event],
) -> List<Output> {
  // Whenever the cooler is on, every stop before then is at least the off-time ago.
  claim if succeeds { keeps_off_time(result, settings.min_off_time) }

  // By the times of the two ticks themselves, each start is at least the off-time after each stop.
  claim if succeeds { starts_rested(result, settings.min_off_time) }

  // Only a bad reading, or a clock that has gone back or stuck, stops the cooler within its minimum
  // run.
  claim if succeeds {
    every stop in 1..result.size {
      every began in 0..stop {
        if is_run(result, began, stop - 1) and not result[stop].cooler {
          result[stop].given - result[began].given >= settings.min_run_time
            or result[stop].excess is none
            or result[stop].given < result[stop].time
            or fall_in_no_time(result[..=stop]) > 10
        }
      }
    }
  }

  // Beer that isn't above the setpoint is only cooled within the minimum run time of the start, and
  // never by a clock that has gone back.
  claim if succeeds {
    every at in 0..result.size {
      every began in 0..=at {
        if is_run(result, began, at) and (result[at].excess else 0) <= 0 {
          0s <= result[at].given - result[began].given < settings.min_run_time
            and result[at].given == result[at].time
        }
      }
    }
  }

  // Nor is it cooled once it has fallen by more than a degree while the clock stood still.
  claim if succeeds {
    every at in 0..result.size {
      if result[at].cooler and (result[at].excess else 0) <= 0 {
        fall_in_no_time(result[..=at]) <= 10
      }
    }
  }

  claim if succeeds {
    result.size == 1 + events.count(event => event is :tick(_, _)) and not result[0].cooler
  }

  var controller = Controller.new(settings, steps, start)
  var outputs: List<Output> = [Output { given: start, time: start, cooler: false }]

  // The tick that last started the cooler.
  spec var started = 0

  for event in events {
    invariant if controller.compressor is :running_since(since) {
      is_run(outputs, started, outputs.size - 1) and outputs[started].given == since
    }

    invariant outputs.size > 0
      and outputs[outputs.size - 1].cooler == (controller.compressor is :running_since(_))
    invariant if controller.first_reading is some(first) {
      first.time == outputs[outputs.size - 1].given and first_reading(outputs) == first.temperature
    } else {
      first_reading(outputs) is none
    }

    invariant every at in 0..outputs.size { outputs[at].given <= outputs[at].time }
    invariant every stop in 0..outputs.size {
      if is_stop(outputs, stop) {
        match controller.compressor {
          :running_since(_) => controller.time - outputs[stop].time >= settings.min_off_time
          :stopping => true
          :stopped_at(latest) => outputs[stop].time <= latest
        }
      }
    }

    match event {
      :tick(now, reading) => {
        status = controller.step(now, reading)
        excess = excess_over(settings, reading, status.setpoint)
        spec started = if outputs[outputs.size - 1].cooler { started } else { outputs.size }
        outputs.push(Output {
          given: now,
          time: controller.time,
          cooler: status.cooler,
          reading,
          excess,
        })
      }
      :load(next, now, elapsed) => controller.load(next, now, elapsed) catch _ { continue }
    }
  }

  outputs
}

fn excess_over(settings: Settings, reading: Int?, setpoint: Tenths) -> Int? {
  claim never panics

  tenths = try reading
  if settings.sensor_min <= tenths <= settings.sensor_max { tenths - setpoint } else { none }
}

// Whether the cooler came on at `first`, and stayed on up to and including `last`.
spec fn is_run(outputs: [Output], first: Int, last: Int) -> Bool {
  0 < first <= last < outputs.size
    and not outputs[first - 1].cooler
    and every at in first..=last { outputs[at].cooler }
}

// How far the last tick's reading is below the first usable one that was given the same time.
spec fn fall_in_no_time(outputs: [Output]) -> Int {
  first = first_reading(outputs) else return 0
  first - (outputs.last()?.reading else first)
}

// The first usable reading among the latest successive ticks that have the same time.
spec fn first_reading(outputs: [Output]) -> Int? {
  latest = try outputs.last()
  earlier = outputs[..outputs.size - 1]
  if earlier.last()?.given == latest.given and first_reading(earlier) is some(first) {
    return first
  }

  if latest.excess is none { none } else { latest.reading }
}

spec fn is_stop(outputs: [Output], at: Int) -> Bool {
  0 <= at < outputs.size and not outputs[at].cooler and (at == 0 or outputs[at - 1].cooler)
}

spec fn keeps_off_time(outputs: [Output], min_off_time: Span) -> Bool {
  every later in 0..outputs.size {
    every stop in 0..later {
      if is_stop(outputs, stop) and outputs[later].cooler {
        outputs[later].time - outputs[stop].time >= min_off_time
      }
    }
  }
}

spec fn starts_rested(outputs: [Output], min_off_time: Span) -> Bool {
  every start in 1..outputs.size {
    every stop in 0..start {
      if is_stop(outputs, stop) and outputs[start].cooler and not outputs[start - 1].cooler {
        outputs[start].given - outputs[stop].given >= min_off_time
      }
    }
  }
}

// A soak that the profile ran into from an earlier step. `from` is where the step before it ends,
// and `since` is the first tick that reported it.
pub data Approach { from: Int, since: MonotonicTime, travel_time: Span }

// A check has an `approach` if it reported such a soak, and no tick has found the beer there yet.
pub data Check {
  time: MonotonicTime,
  reading: Int?,
  setpoint: Tenths,
  heater: Bool,
  cooler: Bool,
  alarm: Alarm?,
  approach: Approach?,
}

// Returns what each tick read and asked for, and the alarm that it raised.
pub fn watch(
  settings: Settings,
  steps: [Step],
  start: MonotonicTime,
  resumed_at: Span,
  events: [Event],
) -> List<Check> {
  // The band's alarm is on just when every tick has found the beer outside its band, going back to
  // one that's at least `alarm_after` ago.
  claim if succeeds {
    every at in 0..result.size {
      has_band_alarm(result[at]) == is_overdue(settings, result, at)
    }
  }

  // Beer that never gets there has its alarm put off by no more than the travel time, and a dead
  // probe's isn't put off at all.
  claim if succeeds {
    every at in 0..result.size {
      every since in 0..=at {
        if result[at].time - result[since].time >= settings.alarm_after
            and every between in since..=at { has_no_excuse(settings, result[between]) } {
          has_band_alarm(result[at])
        }
      }
    }
  }

  // No relay stays on for the set time, with no change in the reading, and raises no alarm. Nothing
  // else raises the alarm for no change.
  claim if succeeds {
    every at in 0..result.size {
      if is_stalled(settings, result, at) {
        result[at].alarm is not none
      } else {
        result[at].alarm is not some(:no_change)
      }
    }
  }

  claim if succeeds { result.size == events.count(event => event is :tick(_, _)) }

  var controller = Controller.new(settings, steps, start, resumed_at)
  var checks = List<Check>()
  var running = profile.target_at(steps, resumed_at).step, approach: Approach? = none

  // The first of the latest checks that are all outside the band.
  spec var first = 0

  // The first of the latest checks that all have the same relay on, and the same reading.
  spec var steady = 0

  for event in events {
    invariant every at in 0..checks.size { checks[at].time <= controller.time }
    invariant 0 <= first <= checks.size and (first == 0 or is_inside(settings, checks[first - 1]))
    invariant every at in first..checks.size {
      not is_inside(settings, checks[at]) and checks[first].time <= checks[at].time
    }

    invariant controller.settings == settings and running == controller.target.step
    invariant if approach is not none {
      running is some(index) and controller.steps[index] is :soak(_, _, _)
    }

    invariant if approach is some(way) and controller.time - way.since < way.travel_time {
      controller.band_watch.trip is some(trip)
        and trip.from == way.from
        and trip.since == way.since
        and trip.travel_time == way.travel_time
    } else {
      controller.band_watch.trip is none
    }

    invariant controller.band_watch.outside_since
      == if first < checks.size { some(checks[first].time) } else { none }

    invariant every check in checks { not (check.heater and check.cooler) }
    invariant is_plateau(checks, steady, controller.plateau)

    match event {
      :tick(now, reading) => {
        status = controller.step(now, reading)
        if status.step != running {
          approach = approach_to(controller.steps, status.step, controller.time)
        }

        if is_at(settings, reading, status.setpoint) { approach = none }
        running = status.step
        spec earlier = checks
        checks.push(Check {
          time: controller.time,
          reading,
          setpoint: status.setpoint,
          heater: status.heater,
          cooler: status.cooler,
          alarm: status.alarm,
          approach,
        })

        spec first = if is_inside(settings, checks[checks.size - 1]) { checks.size } else { first }
        spec latest = checks.size - 1
        spec steady = if latest > 0 and is_unchanged(checks[latest - 1], checks[latest]) {
          steady
        } else {
          latest
        }

        proof stall_is_a_long_plateau(settings, checks, steady, controller.plateau)
        prove every at in 0..latest {
          is_stalled(settings, checks, at) == is_stalled(settings, earlier, at)
        }
      }
      :load(next, now, elapsed) => {
        controller.load(next, now, elapsed) catch _ { continue }
        running = profile.target_at(next, elapsed).step
        approach = none
      }
    }
  }

  checks
}

fn approach_to(steps: [Step], step: Size?, since: MonotonicTime) -> Approach? {
  proved require if step is some(index) { 0 < index < steps.size }

  claim never panics

  index = try step
  :soak(_, _, travel_time) = steps[index] else return none
  Approach { from: steps[index - 1].end_temperature(), since, travel_time }
}

// Whether a reading is usable, and within the band of a temperature.
fn is_at(settings: Settings, reading: Int?, temperature: Tenths) -> Bool {
  reading is some(tenths)
    and settings.sensor_min <= tenths <= settings.sensor_max
    and temperature - settings.band <= tenths <= temperature + settings.band
}

spec fn is_inside(settings: Settings, check: Check) -> Bool {
  check.reading is some(tenths)
    and settings.sensor_min <= tenths <= settings.sensor_max
    and if check.approach is some(way) and check.time - way.since < way.travel_time {
      min(way.from, check.setpoint) - settings.band <= tenths
        and tenths <= max(way.from, check.setpoint) + settings.band
    } else {
      (tenths - check.setpoint).abs() <= settings.band
    }
}

// Whether the beer is unmeasured, or isn't at the setpoint and has no travel time left.
spec fn has_no_excuse(settings: Settings, check: Check) -> Bool {
  tenths = check.reading else return true
  if tenths < settings.sensor_min or tenths > settings.sensor_max { return true }
  (tenths - check.setpoint).abs() > settings.band
    and if check.approach is some(way) { check.time - way.since >= way.travel_time }
}

spec fn is_overdue(settings: Settings, checks: [Check], at: Int) -> Bool {
  0 <= at < checks.size and any since in 0..=at {
    checks[at].time - checks[since].time >= settings.alarm_after
      and every between in since..=at { not is_inside(settings, checks[between]) }
  }
}

spec fn has_band_alarm(check: Check) -> Bool {
  check.alarm is some(:too_warm | :too_cold | :no_reading)
}

spec fn is_stalled(settings: Settings, checks: [Check], at: Int) -> Bool {
  settings.no_change_after > 0s and 0 <= at < checks.size and any since in 0..=at {
    checks[at].time - checks[since].time >= settings.no_change_after
      and every between in since..=at { is_unchanged(checks[between], checks[at]) }
  }
}

// Whether two checks have the same relay on, and the same reading.
spec fn is_unchanged(a: Check, b: Check) -> Bool {
  ((a.heater and b.heater) or (a.cooler and b.cooler)) and a.reading == b.reading
}

// Whether the controller's plateau is the latest checks, from `first` on.
spec fn is_plateau(checks: [Check], first: Int, plateau: Plateau?) -> Bool {
  current = plateau
    else return if checks.last() is some(latest) {
      not latest.heater and not latest.cooler
    } else {
      true
    }

  0 <= first < checks.size
    and checks[first].time == current.since
    and (first == 0 or not is_on(checks[first - 1], current))
    and every at in first..checks.size {
      is_on(checks[at], current) and current.since <= checks[at].time
    }
}

spec fn is_on(check: Check, plateau: Plateau) -> Bool {
  check.reading == plateau.temperature
    and if plateau.relay is :heater { check.heater } else { check.cooler }
}

proof fn stall_is_a_long_plateau(
  settings: Settings,
  checks: [Check],
  first: Int,
  plateau: Plateau?,
) {
  require checks.size > 0, is_plateau(checks, first, plateau)
  require not (checks[checks.size - 1].heater and checks[checks.size - 1].cooler)

  claim is_stalled(settings, checks, checks.size - 1)
    == (plateau is some(current)
      and 0s < settings.no_change_after <= checks[checks.size - 1].time - current.since)
}

pub data Sample { time: MonotonicTime, reading: Int?, step: Size? }

// The profile that was last started or loaded, how far in that was, and the ticks since.
pub data Batch { steps: List<Step>, resumed_at: Span, samples: List<Sample> }

pub fn brew(
  settings: Settings,
  steps: [Step],
  start: MonotonicTime,
  resumed_at: Span,
  events: [Event],
  soak: Size,
) -> Batch {
  // Whichever step `soak` is the index of, if it's a soak then it doesn't end until the beer has
  // been measured at its temperature for all the time that it had left.
  claim if succeeds
      and soak < result.steps.size
      and result.steps[soak] is :soak(temperature, _, _)
      and result.samples.last() is some(latest)
      and (latest.step else result.steps.size) > soak {
    micros_at(settings, result.samples, soak, temperature)
      >= micros_of(result.steps[..=soak])
        - max(micros_of(result.steps[..soak]), result.resumed_at.micros())
  }

  claim if succeeds and every event in events { event is :tick(_, _) } {
    result.steps == steps and result.resumed_at == resumed_at and result.samples.size == events.size
  }

  var controller = Controller.new(settings, steps, start, resumed_at)
  var batch = Batch { steps: copy steps, resumed_at, samples: [] }
  for event in events {
    invariant controller.settings == settings and controller.steps == batch.steps
    invariant if batch.samples.last() is some(latest) {
      latest.time == controller.time and latest.step == controller.target.step
    }

    invariant if controller.was_there {
      batch.samples.last() is some(latest)
        and is_at(settings, latest.reading, controller.target.setpoint)
    }

    invariant if soak < batch.steps.size and batch.steps[soak] is :soak(temperature, _, _) {
      micros_at(settings, batch.samples, soak, temperature)
        >= min(micros_of(batch.steps[..=soak]), controller.elapsed.micros())
          - max(micros_of(batch.steps[..soak]), batch.resumed_at.micros())
    }

    proof profile.starts_are_in_order(batch.steps)
    match event {
      :tick(now, reading) => {
        status = controller.step(now, reading)
        batch.samples.push(Sample { time: controller.time, reading, step: status.step })
      }
      :load(next, now, elapsed) => {
        controller.load(next, now, elapsed) catch _ { continue }
        batch = Batch { steps: next, resumed_at: elapsed, samples: [] }
      }
    }
  }

  proof profile.starts_are_in_order(batch.steps)
  batch
}

// The time between successive ticks that both read this temperature, where the first reported the
// soak.
spec fn micros_at(settings: Settings, samples: [Sample], soak: Int, temperature: Tenths) -> Int {
  claim result >= 0

  if samples.size < 2 { return 0 }
  first = samples[samples.size - 2]
  second = samples[samples.size - 1]
  counts = first.step is some(index)
    and index == soak
    and first.time <= second.time
    and is_at(settings, first.reading, temperature)
    and is_at(settings, second.reading, temperature)
  micros_at(settings, samples[..samples.size - 1], soak, temperature)
    + if counts { (second.time - first.time).micros() } else { 0 }
}
