// Follows a profile, and decides at each tick how the relays should be set.
part of fermenter

// It's unique because a copy wouldn't know about the stops that the original went on to make.
pub unique type Controller {
  pub readonly settings: Settings,
  pub readonly steps: List<Step>,
  pub readonly elapsed: Span,
  // What the profile asks for at `elapsed`. It's kept so that a tick only searches the steps once.
  internal readonly target: profile.Target,
  // The latest time that the controller has been given.
  pub readonly time: MonotonicTime,
  is_heating: Bool = false,
  internal readonly compressor: Compressor,
  // Whether the latest tick reported a soak and found the beer there, with no load since.
  internal readonly was_there: Bool = false,
  internal readonly band_watch: band.Watch,
  internal readonly plateau: Plateau? = none,
  internal readonly first_reading: FirstReading? = none,
}
  claim @steps.size > 0 and @target == profile.target_at(@steps, @elapsed)
  claim not (@is_heating and @compressor is :running_since(_))
  claim if @compressor is :running_since(start) { start <= @time }

// Starts a profile at `now`, with both relays off. That counts as a stop of the compressor, which
// may have been running until a moment ago, as it would after a power cut. To carry on partway
// through the profile, pass `elapsed`.
pub fn Controller.new(
  settings: Settings,
  steps: [Step],
  now: MonotonicTime,
  elapsed: Span = 0s,
) -> Controller fails BadProfile {
  claim succeeds == can_follow(settings, steps)
  claim if succeeds { result.settings == settings and result.steps == steps }
  claim if succeeds {
    result.elapsed == elapsed and result.time == now and not result.is_heating
  }

  claim if succeeds {
    result.compressor == :stopped_at(now) and result.band_watch.outside_since is none
  }

  claim if succeeds {
    not result.was_there and result.band_watch.trip is none and result.plateau is none
  }

  claim if succeeds { result.first_reading is none }

  check_profile(settings, steps)
  target = profile.target_at(steps, elapsed)
  Controller {
    settings,
    steps: copy steps,
    elapsed,
    target,
    time: now,
    compressor: :stopped_at(now),
    band_watch: band.Watch.new(),
  }
}

// Replaces the profile with one that's `elapsed` in at `now`. The relays stay as they are until the
// next tick, and the compressor's minimum run or off-time and the alarms' delays keep running.
// `now` is the present, and not a time to begin at. A soak that `elapsed` falls in gets no travel
// time.
pub fn Controller.load(edit self, steps: [Step], now: MonotonicTime, elapsed: Span = 0s)
    fails BadProfile {
  claim succeeds == can_follow(@settings, steps)
  claim if succeeds {
    @steps == steps and @elapsed == elapsed and @time == max(now, old @time)
  } else {
    identical(self, old self)
  }

  claim if succeeds { not @was_there and @band_watch.trip is none }
  claim differs_only_in_profile(self, old self)

  check_profile(@settings, steps)
  @steps = copy steps
  @elapsed = elapsed
  @target = profile.target_at(steps, elapsed)
  @time = max(now, @time)
  @was_there = false
  @band_watch.end_trip()
}

// Runs one tick. `reading` is in tenths of a degree, or none if the probe didn't answer. A time
// that's earlier than one given before counts as that one, so the profile never runs backward.
// But the cooler only starts once `now` itself is past the off-time, and its minimum run doesn't
// keep it on at such a tick, or once the beer has fallen by more than a degree at the same `now`.
pub fn Controller.step(edit self, now: MonotonicTime, reading: Int?) -> Status {
  // The heater and the cooler are never on together.
  claim not (result.heater and result.cooler)

  // A reading that's missing or outside the sensor's range turns both relays off.
  claim if reading is some(tenths) and @settings.sensor_min <= tenths <= @settings.sensor_max {
    result.temperature is some(temperature) and temperature == tenths
  } else {
    result.temperature is none and not result.heater and not result.cooler
  }

  // The cooler never starts within the off-time of its last stop, and each change is recorded.
  claim if result.cooler { has_rested(old @compressor, now, @settings.min_off_time) }
  claim @compressor
    == if result.cooler == (old @compressor is :running_since(_)) {
      old @compressor
    } else if result.cooler {
      :running_since(now)
    } else {
      :stopped_at(@time)
    }

  // The first usable reading is kept for as long as the ticks have the same time.
  claim @first_reading
    == if old @first_reading is some(first) and first.time == now {
      old @first_reading
    } else if result.temperature is some(temperature) {
      some(FirstReading { time: now, temperature })
    } else {
      none
    }

  // The minimum run applies at a tick with a usable reading, unless the clock has gone back, or has
  // stood still while the beer fell by more than a degree.
  spec is_in_min_run = old @compressor is :running_since(start)
    and now - start < old @settings.min_run_time
    and now >= old @time
    and result.temperature is some(tenths)
    and not (old @first_reading is some(first)
      and first.time == now
      and first.temperature - tenths > 10)

  // The beer is never driven away from the setpoint, except by a minimum run.
  claim if result.heater { reading is some(tenths) and tenths < result.setpoint }
  claim if result.cooler and (not is_in_min_run or @settings.min_run_time == 0s) {
    reading is some(tenths) and tenths > result.setpoint
  }

  // It's driven back when it strays, and only the compressor's two minimum times can delay that.
  spec needs_heat = result.temperature is some(tenths)
    and result.setpoint - tenths > if old @is_heating { 0 } else { old @settings.hysteresis }
  spec needs_cooling = result.temperature is some(tenths)
    and tenths - result.setpoint
      > if old @compressor is :running_since(_) { 0 } else { old @settings.hysteresis }

  claim result.heater == (needs_heat and not is_in_min_run) and @is_heating == result.heater
  claim result.cooler
    == (is_in_min_run
      or (needs_cooling and has_rested(old @compressor, now, @settings.min_off_time)))
  claim (result.cooling_wait is not none) == (needs_cooling and not result.cooler)

  // The wait is what's left of the off-time, which is all of it until the stop has been confirmed.
  claim if result.cooling_wait is some(wait) {
    wait == @settings.min_off_time - if @compressor is :stopped_at(stop) { now - stop } else { 0s }
  }

  // Time only counts in a soak if the beer was there at this tick and at the one before.
  spec counts = if (old @target).step is some(i) and (old @steps)[i] is :soak(temperature, _, _) {
    old @was_there and is_near(result.temperature, temperature, old @settings.band)
  } else {
    true
  }

  claim @time == max(now, old @time)
  claim if counts {
    profile.advances_to(@steps, old @elapsed, @time - old @time, @elapsed)
  } else {
    @elapsed == old @elapsed
  }

  // The profile is waiting just when a soak is running and the beer isn't there.
  claim if result.step is some(i) and @steps[i] is :soak(temperature, _, _) {
    @was_there == is_near(result.temperature, temperature, @settings.band)
      and result.is_waiting == not @was_there
  } else {
    not @was_there and not result.is_waiting
  }

  // The beer is on its way from the tick that runs into a soak, until it's there or out of time.
  claim if not result.is_waiting {
    @band_watch.trip is none
  } else if result.step == (old @target).step {
    @band_watch.trip
      == if old @band_watch.trip is some(trip) and @time - trip.since < trip.travel_time {
        old @band_watch.trip
      } else {
        none
      }
  } else {
    result.step is some(i)
      and i > 0
      and @steps[i] is :soak(_, _, travel_time)
      and @band_watch.trip
        == if travel_time > 0s {
          some(Trip { from: profile.ends_at(@steps[i - 1]), since: @time, travel_time })
        } else {
          none
        }
  }

  // A plateau goes on for as long as the same relay is on with the same reading.
  claim if @plateau is some(plateau) {
    result.is_on(plateau.relay) and result.temperature == plateau.temperature
  } else {
    not result.heater and not result.cooler
  }

  claim if old @plateau is some(before)
      and result.is_on(before.relay)
      and result.temperature == before.temperature {
    @plateau == old @plateau
  } else if @plateau is some(plateau) {
    plateau.since == @time
  }

  // The alarm is on just when the beer has been outside its band, or on a plateau, for long enough.
  claim @band_watch.outside_since
    == if @excursion_in(result) is none {
      none
    } else {
      some((old @band_watch.outside_since) else @time)
    }

  claim if @band_watch.outside_since is some(since) and @time - since >= @settings.alarm_after {
    result.alarm == @excursion_in(result).map(outside => alarm_for(outside))
  } else if @plateau is some(plateau) and 0s < @settings.no_change_after <= @time - plateau.since {
    result.alarm == :no_change
  } else {
    result.alarm is none
  }

  // The step and the setpoint are the profile's for the time that's been counted.
  claim result.elapsed == @elapsed
  claim result.step == profile.target_at(@steps, @elapsed).step
  claim result.setpoint == profile.target_at(@steps, @elapsed).setpoint
  claim result.left_in_step == profile.target_at(@steps, @elapsed).left
  claim if result.step is some(i) {
    i < @steps.size and profile.stays_within(@steps[i], result.setpoint)
  }

  claim @settings == old @settings and @steps == old @steps

  temperature = @settings.usable_temperature(reading)
  if now > @time {
    passed = now - @time
    @time = now
    if not @is_soaking() or (@was_there and @is_there(temperature)) { @count(passed) }
  }

  target = @target
  @was_there = @is_there(temperature)
  is_waiting = @is_soaking() and not @was_there
  if not is_waiting { @band_watch.end_trip() }

  @first_reading = min_run.first_reading(@first_reading, now, temperature)
  demand = @demand(now, temperature)
  @is_heating = demand is :heat
  @compressor.switch(demand is :cool, now, @time, @settings.min_off_time)
  wait = @compressor.wait_left(now, @settings.min_off_time)
  excursion =
    @band_watch.check(@time, temperature, target.setpoint, @settings.band, @settings.alarm_after)
  @plateau = no_change.plateau(@plateau, @time, @running(), temperature)
  is_unchanged = no_change.is_due(@plateau, @time, @settings.no_change_after)

  Status {
    heater: @is_heating,
    cooler: @compressor.is_running(),
    cooling_wait: if demand is :cool and not @compressor.is_running() { wait } else { none },
    temperature,
    setpoint: target.setpoint,
    step: target.step,
    left_in_step: target.left,
    is_waiting,
    elapsed: @elapsed,
    alarm: alarm.most_urgent(excursion, is_unchanged),
  }
}

// Moves the profile on. If it runs into a soak from an earlier step, the beer sets off.
fn Controller.count(edit self, time: Span) {
  earlier = @target.step
  @elapsed = profile.advance(@steps, @elapsed, @target, time)
  @target = profile.target_at(@steps, @elapsed)
  if earlier is some(before)
      and @target.step is some(index)
      and before < index
      and @steps[index] is :soak(_, _, travel_time) {
    @band_watch.begin_trip(Trip {
      from: @steps[index - 1].end_temperature(),
      since: @time,
      travel_time,
    })
  }
}

fn Controller.is_soaking(self) -> Bool {
  @target.step is some(index) and @steps[index] is :soak(_, _, _)
}

// Whether a soak is running, and the beer is within the band of its temperature.
fn Controller.is_there(self, temperature: Tenths?) -> Bool {
  setpoint = @target.setpoint
  @is_soaking() and band.excursion(temperature, setpoint, setpoint, @settings.band) is none
}

// A minimum run outranks the thermostat, but nothing is on without a usable reading.
fn Controller.demand(self, now: MonotonicTime, temperature: Tenths?) -> thermostat.Demand {
  tenths = temperature else return :idle
  run_time = @settings.min_run_time
  if min_run.keeps_cooler_on(@compressor, run_time, now, @time, @first_reading, tenths) {
    return :cool
  }

  thermostat.demand(tenths, @target.setpoint, @settings.hysteresis, @running())
}

fn Controller.running(self) -> Relay? {
  if @is_heating { :heater } else if @compressor.is_running() { :cooler } else { none }
}

// How a status's reading is outside the alarm's band, which is stretched during a trip.
spec fn Controller.excursion_in(self, status: Status) -> Excursion? {
  from = if @band_watch.trip is some(trip) { trip.from } else { status.setpoint }
  band.excursion(status.temperature, from, status.setpoint, @settings.band)
}

spec fn alarm_for(excursion: Excursion) -> Alarm {
  match excursion {
    :too_warm => :too_warm
    :too_cold => :too_cold
    :no_reading => :no_reading
  }
}

spec fn is_near(temperature: Tenths?, setpoint: Int, margin: Int) -> Bool {
  temperature is some(tenths) and (tenths - setpoint).abs() <= margin
}

// Whether two controllers are the same, apart from the profile and their place in it.
spec fn differs_only_in_profile(a: Controller, b: Controller) -> Bool {
  identical(a, Controller {
    ..b,
    steps: a.steps,
    elapsed: a.elapsed,
    target: a.target,
    time: a.time,
    was_there: a.was_there,
    band_watch: a.band_watch,
  }) and a.band_watch.outside_since == b.band_watch.outside_since
}

spec fn has_rested(before: Compressor, now: MonotonicTime, min_off_time: Span) -> Bool {
  match before {
    :running_since(_) => true
    :stopping => false
    :stopped_at(stop) => now - stop >= min_off_time
  }
}
