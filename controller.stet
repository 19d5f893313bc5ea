// Follows a profile, and decides at each tick how the relays should be set.
part of fermenter

// It's unique because a copy wouldn't know about the stops that the original went on to make.
pub unique type Controller {
  pub readonly settings: Settings,
  pub readonly steps: List<Step>,
  pub readonly elapsed: Span,
  // What the profile asks for at `elapsed`. It's kept so that a tick only searches the steps once.
  internal readonly target: profile.Target,
  // The latest time that the controller has been given.
  pub readonly time: MonotonicTime,
  is_heating: Bool = false,
  internal readonly compressor: Compressor,
  // Whether the latest tick reported a soak and found the beer there, with no load since.
  internal readonly was_there: Bool = false,
  internal readonly band_watch: band.Watch,
  internal readonly plateau: Plateau? = none,
  internal readonly first_reading: FirstReading? = none,
}
  claim @steps.size > 0 and @target == profile.target_at(@steps, @elapsed)
  claim not (@is_heating and @compressor is :running_since(_))
  claim if @compressor is :running_since(start) { start <= @time }

// Starts a profile at `now`, with both relays off. That counts as a stop of the compressor, which
// may have been running until a moment ago, as it would after a power cut. To carry on partway
// through the profile, pass `elapsed`.
pub fn Controller.new(
  settings: Settings,
  steps: [Step],
  now: MonotonicTime,
  elapsed: Span = 0s,
) -> Controller fails BadProfile {
  claim succeeds == can_follow(settings, steps)
  claim if succeeds {
    is_fresh(result, settings, steps, now, elapsed) and result.compressor == :stopped_at(now)
  }

  check_profile(settings, steps)
  target = profile.target_at(steps, elapsed)
  Controller {
    settings,
    steps: copy steps,
    elapsed,
    target,
    time: now,
    compressor: :stopped_at(now),
    band_watch: band.Watch.new(),
  }
}

// Replaces the profile with one that's `elapsed` in at `now`. The relays stay as they are until the
// next tick, and the compressor's minimum run or off-time and the alarms' delays keep running.
// `now` is the present, and not a time to begin at. A soak that `elapsed` falls in gets no travel
// time.
pub fn Controller.load(edit self, steps: [Step], now: MonotonicTime, elapsed: Span = 0s)
    fails BadProfile {
  claim succeeds == can_follow(@settings, steps)
  claim if succeeds {
    @steps == steps and @elapsed == elapsed and @time == max(now, old @time)
  } else {
    identical(self, old self)
  }

  claim if succeeds { not @was_there and @band_watch.trip is none }
  claim differs_only_in_profile(self, old self)

  check_profile(@settings, steps)
  @steps = copy steps
  @elapsed = elapsed
  @target = profile.target_at(steps, elapsed)
  @time = max(now, @time)
  @was_there = false
  @band_watch.end_trip()
}

// Runs one tick. `reading` is in tenths of a degree, or none if the probe didn't answer. A time
// that's earlier than one given before counts as that one, so the profile never runs backward.
// But the cooler only starts once `now` itself is past the off-time, and its minimum run doesn't
// keep it on at such a tick, or once the beer has fallen by more than a degree at the same `now`.
pub fn Controller.step(edit self, now: MonotonicTime, reading: Int?) -> Status {
  // These are the four rules of SPEC.md. First, the heater and the cooler are never on together.
  claim not (result.heater and result.cooler)

  // The cooler never starts within the off-time of its last stop.
  claim if result.cooler { has_rested(old @compressor, now, @settings.min_off_time) }

  // The setpoint is between the running step's start and end temperatures.
  claim if result.step is some(i) {
    i < @steps.size and profile.stays_within(@steps[i], result.setpoint)
  }

  // A reading that's missing or outside the sensor's range turns both relays off.
  claim if reading is some(tenths) and @settings.sensor_min <= tenths <= @settings.sensor_max {
    result.temperature is some(temperature) and temperature == tenths
  } else {
    result.temperature is none and not result.heater and not result.cooler
  }

  // The beer is never driven away from the setpoint, except by a minimum run. The last claim makes
  // sure that this exception can't apply to someone who set no minimum, whatever their clock does.
  spec is_above_setpoint = reading is some(tenths) and tenths > result.setpoint

  claim if result.heater { reading is some(tenths) and tenths < result.setpoint }
  claim if result.cooler { is_above_setpoint or is_in_min_run(old self, now, result) }
  claim if result.cooler and @settings.min_run_time == 0s { is_above_setpoint }

  // The rest say exactly what a tick reports and remembers. They're in controller_rules.stet.
  claim sets_relays(old self, self, now, result)
  claim times_compressor(old self, self, now, result)
  claim keeps_first_reading(old self, self, now, result)
  claim counts_time(old self, self, now, result)
  claim reports_place(self, result)
  claim tracks_trip(old self, self, result)
  claim tracks_plateau(old self, self, result)
  claim raises_alarm(old self, self, result)
  claim @settings == old @settings and @steps == old @steps

  temperature = @settings.usable_temperature(reading)
  @follow_profile(now, temperature)
  is_waiting = @is_soaking() and not @was_there
  if not is_waiting { @band_watch.end_trip() }

  @first_reading = min_run.first_reading(@first_reading, now, temperature)
  demand = @demand(now, temperature)
  @is_heating = demand is :heat
  @compressor.switch(demand is :cool, now, @time, @settings.min_off_time)
  wait = @compressor.wait_left(now, @settings.min_off_time)

  excursion =
    @band_watch.check(@time, temperature, @target.setpoint, @settings.band, @settings.alarm_after)
  @plateau = no_change.plateau(@plateau, @time, @running(), temperature)
  is_unchanged = no_change.is_due(@plateau, @time, @settings.no_change_after)

  Status {
    heater: @is_heating,
    cooler: @compressor.is_running(),
    cooling_wait: if demand is :cool and not @compressor.is_running() { wait } else { none },
    temperature,
    setpoint: @target.setpoint,
    step: @target.step,
    left_in_step: @target.left,
    is_waiting,
    elapsed: @elapsed,
    alarm: alarm.most_urgent(excursion, is_unchanged),
  }
}

// Time only counts in a soak if the beer was there at this tick and at the one before.
fn Controller.follow_profile(edit self, now: MonotonicTime, temperature: Tenths?) {
  if now > @time {
    passed = now - @time
    @time = now
    if not @is_soaking() or (@was_there and @is_there(temperature)) { @count(passed) }
  }

  @was_there = @is_there(temperature)
}

// Moves the profile on. If it runs into a soak from an earlier step, the beer sets off.
fn Controller.count(edit self, time: Span) {
  earlier = @target.step
  @elapsed = profile.advance(@steps, @elapsed, @target, time)
  @target = profile.target_at(@steps, @elapsed)
  if earlier is some(before)
      and @target.step is some(index)
      and before < index
      and @steps[index] is :soak(_, _, travel_time) {
    @band_watch.begin_trip(Trip {
      from: @steps[index - 1].end_temperature(),
      since: @time,
      travel_time,
    })
  }
}

fn Controller.is_soaking(self) -> Bool {
  @target.step is some(index) and @steps[index] is :soak(_, _, _)
}

// Whether a soak is running, and the beer is within the band of its temperature.
fn Controller.is_there(self, temperature: Tenths?) -> Bool {
  setpoint = @target.setpoint
  @is_soaking() and band.excursion(temperature, setpoint, setpoint, @settings.band) is none
}

// A minimum run outranks the thermostat, but nothing is on without a usable reading.
fn Controller.demand(self, now: MonotonicTime, temperature: Tenths?) -> thermostat.Demand {
  tenths = temperature else return :idle
  run_time = @settings.min_run_time
  if min_run.keeps_cooler_on(@compressor, run_time, now, @time, @first_reading, tenths) {
    return :cool
  }

  thermostat.demand(tenths, @target.setpoint, @settings.hysteresis, @running())
}

fn Controller.running(self) -> Relay? {
  if @is_heating { :heater } else if @compressor.is_running() { :cooler } else { none }
}
