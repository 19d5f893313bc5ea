// Proves the off-time and alarm rules for a whole run, in terms of what the controller's user sees.
// Nothing imports this file.
import ./fermenter { Controller, Settings, Span, Step }

pub type Event = tick(MonotonicTime, Int?) | load(List<Step>, MonotonicTime, Span)

// `given` is the time that the caller passed, and `time` is the latest that any call has.
pub data Output { given: MonotonicTime, time: MonotonicTime, cooler: Bool }

// Returns the cooler's state at start-up and after each tick.
pub fn run(
  settings: Settings,
  steps: [Step],
  start: MonotonicTime,
  events: [Event],
) -> List<Output> {
  // Whenever the cooler is on, every stop before then is at least the off-time ago.
  claim if succeeds { keeps_off_time(result, settings.min_off_time) }

  // By the times of the two ticks themselves, each start is at least the off-time after each stop.
  claim if succeeds { starts_rested(result, settings.min_off_time) }

  var controller = Controller.new(settings, steps, start)
  var outputs: List<Output> = [Output { given: start, time: start, cooler: false }]
  for event in events {
    invariant outputs.size > 0
      and outputs[outputs.size - 1].cooler == (controller.compressor is :running)
    invariant every at in 0..outputs.size { outputs[at].given <= outputs[at].time }
    invariant every stop in 0..outputs.size {
      if is_stop(outputs, stop) {
        match controller.compressor {
          :running => controller.time - outputs[stop].time >= settings.min_off_time
          :stopping => true
          :stopped_at(latest) => outputs[stop].time <= latest
        }
      }
    }

    match event {
      :tick(now, reading) => {
        status = controller.step(now, reading)
        outputs.push(Output { given: now, time: controller.time, cooler: status.cooler })
      }
      :load(next, now, elapsed) => controller.load(next, now, elapsed) catch _ { continue }
    }
  }

  outputs
}

spec fn is_stop(outputs: [Output], at: Int) -> Bool {
  0 <= at < outputs.size and not outputs[at].cooler and (at == 0 or outputs[at - 1].cooler)
}

spec fn keeps_off_time(outputs: [Output], min_off_time: Span) -> Bool {
  every later in 0..outputs.size {
    every stop in 0..later {
      if is_stop(outputs, stop) and outputs[later].cooler {
        outputs[later].time - outputs[stop].time >= min_off_time
      }
    }
  }
}

spec fn starts_rested(outputs: [Output], min_off_time: Span) -> Bool {
  every start in 1..outputs.size {
    every stop in 0..start {
      if is_stop(outputs, stop) and outputs[start].cooler and not outputs[start - 1].cooler {
        outputs[start].given - outputs[stop].given >= min_off_time
      }
    }
  }
}

pub data Check { time: MonotonicTime, reading: Int?, setpoint: Int, has_alarm: Bool }

// Returns what each tick read and asked for, and whether it raised the alarm.
pub fn watch(
  settings: Settings,
  steps: [Step],
  start: MonotonicTime,
  events: [Event],
) -> List<Check> {
  // The alarm is on just when every tick has found the beer outside its band, going back to one
  // that's at least `alarm_after` ago.
  claim if succeeds {
    every at in 0..result.size { result[at].has_alarm == is_overdue(settings, result, at) }
  }

  claim if succeeds { result.size == events.count(event => event is :tick(_, _)) }

  var controller = Controller.new(settings, steps, start)
  var checks = List<Check>()

  // The first of the latest checks that are all outside the band.
  spec var first = 0

  for event in events {
    invariant every at in 0..checks.size { checks[at].time <= controller.time }
    invariant 0 <= first <= checks.size and (first == 0 or is_inside(settings, checks[first - 1]))
    invariant every at in first..checks.size {
      not is_inside(settings, checks[at]) and checks[first].time <= checks[at].time
    }

    invariant controller.outside_since
      == if first < checks.size { some(checks[first].time) } else { none }

    match event {
      :tick(now, reading) => {
        status = controller.step(now, reading)
        checks.push(Check {
          time: controller.time,
          reading,
          setpoint: status.setpoint,
          has_alarm: status.alarm is not none,
        })

        spec first = if is_inside(settings, checks[checks.size - 1]) { checks.size } else { first }
      }
      :load(next, now, elapsed) => controller.load(next, now, elapsed) catch _ { continue }
    }
  }

  checks
}

spec fn is_inside(settings: Settings, check: Check) -> Bool {
  check.reading is some(tenths)
    and settings.sensor_min <= tenths <= settings.sensor_max
    and (tenths - check.setpoint).abs() <= settings.band
}

spec fn is_overdue(settings: Settings, checks: [Check], at: Int) -> Bool {
  0 <= at < checks.size and any since in 0..=at {
    checks[at].time - checks[since].time >= settings.alarm_after
      and every between in since..=at { not is_inside(settings, checks[between]) }
  }
}
