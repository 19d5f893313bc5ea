// Proves that the band's alarm and the one for no change are on just when they're due, over any run
// of a Controller.
part of proved

// A soak that the profile ran into from an earlier step. `from` is where the step before it ends,
// and `since` is the first tick that reported it.
pub data Approach { from: Int, since: MonotonicTime, travel_time: Span }

// A tick has an `approach` if it reported such a soak, and no tick has found the beer there yet.
pub data AlarmTick {
  time: MonotonicTime,
  reading: Int?,
  setpoint: Tenths,
  heater: Bool,
  cooler: Bool,
  alarm: Alarm?,
  approach: Approach?,
}

// Returns what each tick read and asked for, and the alarm that it raised.
pub fn alarms_come_when_due(
  settings: Settings,
  steps: [Step],
  start: MonotonicTime,
  resumed_at: Span,
  events: [Event],
) -> List<AlarmTick> {
  // The band's alarm is on just when every tick has found the beer outside its band, going back to
  // one that's at least `alarm_after` ago.
  claim if succeeds {
    every at in 0..result.size {
      has_band_alarm(result[at]) == is_overdue(settings, result, at)
    }
  }

  // Beer that never gets there has its alarm put off by no more than the travel time, and a dead
  // probe's isn't put off at all.
  claim if succeeds {
    every at in 0..result.size {
      every since in 0..=at {
        if result[at].time - result[since].time >= settings.alarm_after
            and every between in since..=at { has_no_excuse(settings, result[between]) } {
          has_band_alarm(result[at])
        }
      }
    }
  }

  // No relay stays on for the set time, with no change in the reading, and raises no alarm. Nothing
  // else raises the alarm for no change.
  claim if succeeds {
    every at in 0..result.size {
      if is_stalled(settings, result, at) {
        result[at].alarm is not none
      } else {
        result[at].alarm is not some(:no_change)
      }
    }
  }

  claim if succeeds { result.size == events.count(event => event is :tick(_, _)) }

  var controller = Controller.new(settings, steps, start, resumed_at)
  var ticks = List<AlarmTick>()
  var running = profile.target_at(steps, resumed_at).step, approach: Approach? = none

  // The first of the latest ticks that are all outside the band.
  spec var first = 0

  // The first of the latest ticks that all have the same relay on, and the same reading.
  spec var steady = 0

  for event in events {
    invariant every at in 0..ticks.size { ticks[at].time <= controller.time }
    invariant 0 <= first <= ticks.size and (first == 0 or is_inside(settings, ticks[first - 1]))
    invariant every at in first..ticks.size {
      not is_inside(settings, ticks[at]) and ticks[first].time <= ticks[at].time
    }

    invariant controller.settings == settings and running == controller.target.step
    invariant if approach is not none {
      running is some(index) and controller.steps[index] is :soak(_, _, _)
    }

    invariant if approach is some(way) and controller.time - way.since < way.travel_time {
      controller.band_watch.trip is some(trip)
        and trip.from == way.from
        and trip.since == way.since
        and trip.travel_time == way.travel_time
    } else {
      controller.band_watch.trip is none
    }

    invariant controller.band_watch.outside_since
      == if first < ticks.size { some(ticks[first].time) } else { none }

    invariant every tick in ticks { not (tick.heater and tick.cooler) }
    invariant is_plateau(ticks, steady, controller.plateau)

    match event {
      :tick(now, reading) => {
        status = controller.step(now, reading)
        if status.step != running {
          approach = approach_to(controller.steps, status.step, controller.time)
        }

        if is_at(settings, reading, status.setpoint) { approach = none }
        running = status.step
        spec earlier = ticks
        ticks.push(AlarmTick {
          time: controller.time,
          reading,
          setpoint: status.setpoint,
          heater: status.heater,
          cooler: status.cooler,
          alarm: status.alarm,
          approach,
        })

        spec first = if is_inside(settings, ticks[ticks.size - 1]) { ticks.size } else { first }
        spec latest = ticks.size - 1
        spec steady = if latest > 0 and is_unchanged(ticks[latest - 1], ticks[latest]) {
          steady
        } else {
          latest
        }

        // This links the plateau that the controller keeps to the ticks that the claim is about.
        proof stall_is_a_long_plateau(settings, ticks, steady, controller.plateau)
        prove every at in 0..latest {
          is_stalled(settings, ticks, at) == is_stalled(settings, earlier, at)
        }
      }
      :load(next, now, elapsed) => {
        controller.load(next, now, elapsed) catch _ { continue }
        running = profile.target_at(next, elapsed).step
        approach = none
      }
    }
  }

  ticks
}

fn approach_to(steps: [Step], step: Size?, since: MonotonicTime) -> Approach? {
  proved require if step is some(index) { 0 < index < steps.size }

  claim never panics

  index = try step
  :soak(_, _, travel_time) = steps[index] else return none
  Approach { from: steps[index - 1].end_temperature(), since, travel_time }
}

spec fn is_inside(settings: Settings, tick: AlarmTick) -> Bool {
  tick.reading is some(tenths)
    and settings.sensor_min <= tenths <= settings.sensor_max
    and if tick.approach is some(way) and tick.time - way.since < way.travel_time {
      min(way.from, tick.setpoint) - settings.band <= tenths
        and tenths <= max(way.from, tick.setpoint) + settings.band
    } else {
      (tenths - tick.setpoint).abs() <= settings.band
    }
}

// Whether the beer is unmeasured, or isn't at the setpoint and has no travel time left.
spec fn has_no_excuse(settings: Settings, tick: AlarmTick) -> Bool {
  tenths = tick.reading else return true
  if tenths < settings.sensor_min or tenths > settings.sensor_max { return true }
  (tenths - tick.setpoint).abs() > settings.band
    and if tick.approach is some(way) { tick.time - way.since >= way.travel_time }
}

spec fn is_overdue(settings: Settings, ticks: [AlarmTick], at: Int) -> Bool {
  0 <= at < ticks.size and any since in 0..=at {
    ticks[at].time - ticks[since].time >= settings.alarm_after
      and every between in since..=at { not is_inside(settings, ticks[between]) }
  }
}

spec fn has_band_alarm(tick: AlarmTick) -> Bool {
  tick.alarm is some(:too_warm | :too_cold | :no_reading)
}

spec fn is_stalled(settings: Settings, ticks: [AlarmTick], at: Int) -> Bool {
  settings.no_change_after > 0s and 0 <= at < ticks.size and any since in 0..=at {
    ticks[at].time - ticks[since].time >= settings.no_change_after
      and every between in since..=at { is_unchanged(ticks[between], ticks[at]) }
  }
}

// Whether two ticks have the same relay on, and the same reading.
spec fn is_unchanged(a: AlarmTick, b: AlarmTick) -> Bool {
  ((a.heater and b.heater) or (a.cooler and b.cooler)) and a.reading == b.reading
}

// Whether the controller's plateau is the latest ticks, from `first` on.
spec fn is_plateau(ticks: [AlarmTick], first: Int, plateau: Plateau?) -> Bool {
  current = plateau
    else return if ticks.last() is some(latest) {
      not latest.heater and not latest.cooler
    } else {
      true
    }

  0 <= first < ticks.size
    and ticks[first].time == current.since
    and (first == 0 or not is_on(ticks[first - 1], current))
    and every at in first..ticks.size {
      is_on(ticks[at], current) and current.since <= ticks[at].time
    }
}

spec fn is_on(tick: AlarmTick, plateau: Plateau) -> Bool {
  tick.reading == plateau.temperature
    and if plateau.relay is :heater { tick.heater } else { tick.cooler }
}

proof fn stall_is_a_long_plateau(
  settings: Settings,
  ticks: [AlarmTick],
  first: Int,
  plateau: Plateau?,
) {
  require ticks.size > 0, is_plateau(ticks, first, plateau)
  require not (ticks[ticks.size - 1].heater and ticks[ticks.size - 1].cooler)

  claim is_stalled(settings, ticks, ticks.size - 1)
    == (plateau is some(current)
      and 0s < settings.no_change_after <= ticks[ticks.size - 1].time - current.since)
}
