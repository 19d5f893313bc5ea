// The terms of the Controller's claims. They say again what the code does, and mustn't share its
// helpers or constants, or one slip would change both. Those that they do call have claims of their
// own. `before` and `after` are the Controller on either side of a call.
part of fermenter

// In tenths. It's how far the beer may fall at one time before the clock counts as stuck.
const one_degree = 10

// Whether a controller is `elapsed` into this profile at `now`, and remembers no tick. It leaves
// out the compressor, which a Rig starts differently.
spec fn is_fresh(
  controller: Controller,
  settings: Settings,
  steps: [Step],
  now: MonotonicTime,
  elapsed: Span,
) -> Bool {
  controller.settings == settings
    and controller.steps == steps
    and controller.time == now
    and controller.elapsed == elapsed
    and not controller.is_heating
    and not controller.was_there
    and controller.band_watch.outside_since is none
    and controller.band_watch.trip is none
    and controller.plateau is none
    and controller.first_reading is none
}

// Whether two controllers are the same, apart from the profile and their place in it.
spec fn differs_only_in_profile(a: Controller, b: Controller) -> Bool {
  a.band_watch.outside_since == b.band_watch.outside_since and identical(a, Controller {
    ..b,
    steps: a.steps,
    elapsed: a.elapsed,
    target: a.target,
    time: a.time,
    was_there: a.was_there,
    band_watch: a.band_watch,
  })
}

// The relays.

spec fn has_rested(before: Compressor, now: MonotonicTime, min_off_time: Span) -> Bool {
  match before {
    :running_since(_) => true
    :stopping => false
    :stopped_at(stop) => now - stop >= min_off_time
  }
}

// The minimum run applies at a tick with a usable reading, unless the clock has gone back, or has
// stood still while the beer fell by more than a degree.
spec fn is_in_min_run(before: Controller, now: MonotonicTime, status: Status) -> Bool {
  before.compressor is :running_since(start)
    and now - start < before.settings.min_run_time
    and now >= before.time
    and status.temperature is some(tenths)
    and not (before.first_reading is some(first)
      and first.time == now
      and first.temperature - tenths > one_degree)
}

// Beer that strays is driven back, and only the compressor's two minimum times can delay that.
spec fn sets_relays(
  before: Controller,
  after: Controller,
  now: MonotonicTime,
  status: Status,
) -> Bool {
  hysteresis = before.settings.hysteresis
  needs_heat = status.temperature is some(tenths)
    and status.setpoint - tenths > if before.is_heating { 0 } else { hysteresis }
  needs_cooling = status.temperature is some(tenths)
    and tenths - status.setpoint
      > if before.compressor is :running_since(_) { 0 } else { hysteresis }
  must_run = is_in_min_run(before, now, status)
  may_run = has_rested(before.compressor, now, before.settings.min_off_time)

  status.heater == (needs_heat and not must_run)
    and status.cooler == (must_run or (needs_cooling and may_run))
    and (status.cooling_wait is not none) == (needs_cooling and not status.cooler)
    and after.is_heating == status.heater
}

// Each start and stop is recorded. The wait is what's left of the off-time, which is all of it
// until the stop has been confirmed.
spec fn times_compressor(
  before: Controller,
  after: Controller,
  now: MonotonicTime,
  status: Status,
) -> Bool {
  recorded: Compressor = if status.cooler == (before.compressor is :running_since(_)) {
    before.compressor
  } else if status.cooler {
    :running_since(now)
  } else {
    :stopped_at(after.time)
  }

  rested = if after.compressor is :stopped_at(stop) { now - stop } else { 0s }
  after.compressor == recorded
    and if status.cooling_wait is some(wait) { wait == after.settings.min_off_time - rested }
}

// The first usable reading is kept for as long as the ticks have the same time.
spec fn keeps_first_reading(
  before: Controller,
  after: Controller,
  now: MonotonicTime,
  status: Status,
) -> Bool {
  if before.first_reading is some(first) and first.time == now {
    after.first_reading == first
  } else if status.temperature is some(temperature) {
    after.first_reading == FirstReading { time: now, temperature }
  } else {
    after.first_reading is none
  }
}

// The profile.

spec fn is_near(temperature: Tenths?, setpoint: Int, margin: Int) -> Bool {
  temperature is some(tenths) and (tenths - setpoint).abs() <= margin
}

// Time never runs backward, and only counts in a soak if the beer was there at this tick and at the
// one before.
spec fn counts_time(
  before: Controller,
  after: Controller,
  now: MonotonicTime,
  status: Status,
) -> Bool {
  counts = if before.target.step is some(i) and before.steps[i] is :soak(temperature, _, _) {
    before.was_there and is_near(status.temperature, temperature, before.settings.band)
  } else {
    true
  }

  after.time == max(now, before.time)
    and if counts {
      profile.advances_to(after.steps, before.elapsed, after.time - before.time, after.elapsed)
    } else {
      after.elapsed == before.elapsed
    }
}

// The step and the setpoint are the profile's for the time that's been counted. The profile is
// waiting just when a soak is running and the beer isn't there.
spec fn reports_place(after: Controller, status: Status) -> Bool {
  target = profile.target_at(after.steps, after.elapsed)
  status.elapsed == after.elapsed
    and status.step == target.step
    and status.setpoint == target.setpoint
    and status.left_in_step == target.left
    and if status.step is some(i) and after.steps[i] is :soak(temperature, _, _) {
      after.was_there == is_near(status.temperature, temperature, after.settings.band)
        and status.is_waiting == not after.was_there
    } else {
      not after.was_there and not status.is_waiting
    }
}

// The alarms.

// The beer is on its way from the tick that runs into a soak, until it's there or out of time.
spec fn tracks_trip(before: Controller, after: Controller, status: Status) -> Bool {
  trip = after.band_watch.trip
  if not status.is_waiting {
    trip is none
  } else if status.step == before.target.step {
    if before.band_watch.trip is some(earlier)
        and after.time - earlier.since < earlier.travel_time {
      trip == earlier
    } else {
      trip is none
    }
  } else {
    status.step is some(i)
      and i > 0
      and after.steps[i] is :soak(_, _, travel_time)
      and if travel_time > 0s {
        trip == Trip { from: profile.ends_at(after.steps[i - 1]), since: after.time, travel_time }
      } else {
        trip is none
      }
  }
}

// A plateau goes on for as long as the same relay is on with the same reading.
spec fn tracks_plateau(before: Controller, after: Controller, status: Status) -> Bool {
  plateau = after.plateau else return not status.heater and not status.cooler
  is_on_plateau(status, plateau)
    and if before.plateau is some(earlier) and is_on_plateau(status, earlier) {
      plateau == earlier
    } else {
      plateau.since == after.time
    }
}

spec fn is_on_plateau(status: Status, plateau: Plateau) -> Bool {
  status.is_on(plateau.relay) and status.temperature == plateau.temperature
}

// The alarm is on just when the beer has been outside its band, or on a plateau, for long enough.
// The band is stretched during a trip.
spec fn raises_alarm(before: Controller, after: Controller, status: Status) -> Bool {
  settings = after.settings
  from = if after.band_watch.trip is some(trip) { trip.from } else { status.setpoint }
  excursion = band.excursion(status.temperature, from, status.setpoint, settings.band)
  since = before.band_watch.outside_since else after.time

  after.band_watch.outside_since == (if excursion is none { none } else { some(since) })
    and if excursion is some(outside) and after.time - since >= settings.alarm_after {
      status.alarm == alarm_for(outside)
    } else if after.plateau is some(plateau)
        and 0s < settings.no_change_after <= after.time - plateau.since {
          status.alarm == :no_change
        } else {
          status.alarm is none
        }
}

spec fn alarm_for(excursion: Excursion) -> Alarm {
  match excursion {
    :too_warm => :too_warm
    :too_cold => :too_cold
    :no_reading => :no_reading
  }
}
