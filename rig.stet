// Runs a Controller against a real probe and relay board.
part of fermenter

// How long the probe or the board gets to answer. A device that hangs would otherwise hold up the
// tick, and leave a relay on. It's several times the 750 ms that a DS18B20 probe takes. It only
// interrupts a wait, so a provider has to make its calls on files inside `cores.without_blocking`.
pub const device_timeout = 5s

pub port Probe {
  read() within device_timeout -> tenths(Int) | failed
}

// A provider returns `:done` only once the relay is in the state that was asked for. A command
// that has timed out may still take effect, but until it can't, no other for that relay may be
// confirmed, or the rig could switch the other relay on. If its board has reset, it must fail the
// next command, so that the compressor gets its off-time.
pub port Relays {
  set(relay: Relay, is_on: Bool) within device_timeout -> done | failed
}

// The board didn't confirm a command. Both relays were then told to switch off, and this says
// whether it confirmed that.
pub type RelayFault = both_off | may_be_on

RelayFault is Shown {
  fn text(self) -> Text {
    match self {
      :both_off => "the relay board missed a command, and both relays are now off"
      :may_be_on => "the relay board isn't answering, and a relay may still be on"
    }
  }
}

// The rules about the relays are claimed on these two methods, so nothing else may set one.
claim never uses Relays.set except [Rig.tick, Rig.switch_off]

pub unique type Rig {
  controller: Controller,
  // The relay that was last told to switch on. The board had confirmed that the other was off.
  last_on: Relay = :heater,
  // What the latest tick decided, even if it then failed. Its `heater` and `cooler` are what that
  // tick asked for, so they needn't be how the relays are now.
  pub readonly last_status: Status? = none,
}
  // A method that sets no relay goes in this list, and claims that it leaves the compressor alone.
  claim every pub method except [load] {
    tracks_cooler(old @controller.compressor, @controller.compressor)
  }

// Starts a profile now, or `elapsed` into it. The relays aren't touched until the first tick, and
// an earlier program may have left one on, so the off-time counts from then.
pub fn Rig.new(settings: Settings, steps: [Step], elapsed: Span = 0s) -> Rig fails BadProfile
    uses Clock {
  claim succeeds == can_follow(settings, steps)
  claim if succeeds {
    last Clock.monotonic returned now
      and is_fresh(result.controller, settings, steps, now, elapsed)
      and result.controller.compressor is :stopping
      and result.last_status is none
  }

  var controller = Controller.new(settings, steps, Clock.monotonic(), elapsed)
  controller.compressor.await_stop()
  Rig { controller }
}

// Replaces the profile, as `Controller.load` does.
pub fn Rig.load(edit self, steps: [Step], elapsed: Span = 0s) fails BadProfile uses Clock {
  claim succeeds == can_follow(@controller.settings, steps)

  // The new profile is `elapsed` in as of this call, and one that's refused changes nothing.
  claim if succeeds {
    last Clock.monotonic returned now
      and @controller.time == max(now, old @controller.time)
      and @controller.steps == steps
      and @controller.elapsed == elapsed
      and not @controller.was_there
      and @controller.band_watch.trip is none
  } else {
    identical(self, old self)
  }

  // The settings, the heating, the compressor's times and the alarms' delays all carry on.
  claim differs_only_in_profile(@controller, old @controller)

  claim @last_status == old @last_status

  @controller.load(steps, Clock.monotonic(), elapsed)
}

// Reads the probe, runs one step and sets both relays. It's safe to go on ticking after a failure,
// and `last_status` still has the alarm.
pub fn Rig.tick(edit self) -> Status fails RelayFault uses Probe, Relays, Clock {
  // A relay is only switched on right after the board has confirmed that the other is off.
  claim before Relays.set(relay, is_on) {
    if is_on {
      last Relays.set(other, was_on) returned :done and other != relay and not was_on
    }
  }

  // Nothing is switched on without a reading in the sensor's range.
  claim before Relays.set(_, is_on) {
    if is_on {
      last Probe.read returned :tenths(tenths)
        and old @controller.settings.sensor_min <= tenths <= old @controller.settings.sensor_max
    }
  }

  // The cooler is only switched on if it's running already, or has rested since a confirmed stop.
  claim before Relays.set(relay, is_on) {
    if relay is :cooler and is_on {
      last Clock.monotonic returned now
        and has_rested(old @controller.compressor, now, old @controller.settings.min_off_time)
    }
  }

  // The controller takes one step, with what the probe answered and the time after that.
  claim Probe.read.calls.size == 1 and Controller.step.calls.size == 1
  claim before Controller.step(controller, now, reading) {
    identical(controller, old @controller)
      and after Probe.read returned _ { last Clock.monotonic returned now }
      and last Probe.read returned answer
      and reading == if answer is :tenths(tenths) { some(tenths) } else { none }
  }

  // The status is that step's, and a relay is only switched on if the step asked for it.
  claim if succeeds { last Controller.step returned status and status == result }
  claim before Relays.set(relay, is_on) {
    if is_on { last Controller.step returned status and status.is_on(relay) }
  }

  // No fault of the board hides the alarm, or the place in the profile.
  claim last Controller.step returned status and @last_status == status

  // The profile, its time and the band's delay are as the step left them, even after a failure.
  // So is a plateau, unless the board has confirmed that its relay is off.
  claim every Controller.step(stepped) returned status {
    identical(@controller, Controller {
      ..stepped,
      is_heating: succeeds and status.heater,
      compressor: @controller.compressor,
      plateau: plateau_after_commands(stepped.plateau),
    })
  }

  // The rig doesn't hold cooling up. A cooler that's on is still running at the next tick, and one
  // that's left off keeps the time of its stop, unless the board misses a command.
  claim if succeeds {
    result.cooler == (@controller.compressor is :running_since(_))
  }

  claim if succeeds and old @controller.compressor is :stopped_at(_) {
    last Controller.step returned status
      and (status.cooler or @controller.compressor == old @controller.compressor)
  }

  // A minimum run counts from the step that started it, and a missed command ends it.
  claim every Controller.step(stepped) returned status {
    if succeeds and status.cooler { @controller.compressor == stepped.compressor }
  }

  claim if fails { @controller.compressor is not :running_since(_) }

  // The status is what the board confirmed, and nothing else was sent.
  claim if succeeds {
    Relays.set(:heater, result.heater) returned :done
      and Relays.set(:cooler, result.cooler) returned :done
      and Relays.set.calls.size == 2
  }

  // It fails just when the board misses a command. It then switches off, and says whether it could.
  claim succeeds == every Relays.set returned answer { answer is :done }
  claim if fails { Rig.switch_off called }
  claim (fails :both_off) == (Rig.switch_off returned _)
  claim before Relays.set(_, is_on) {
    if is_on { Rig.switch_off never called }
  }

  claim @controller.settings == old @controller.settings

  reading = if Probe.read() is :tenths(tenths) { some(tenths) } else { none }
  was_running = @controller.compressor.is_running()
  status = @controller.step(Clock.monotonic(), reading)
  @last_status = status

  // The step dates a stop from the tick, but the compressor runs on until the board acts. Keeping
  // that time would let a slow board shorten the off-time.
  if was_running and not status.cooler { @controller.compressor.await_stop() }

  is_confirmed = if status.heater {
    @stop(:cooler) and @start(:heater)
  } else if status.cooler {
    @stop(:heater) and @start(:cooler)
  } else {
    @stop(:heater) and @stop(:cooler)
  }

  if is_confirmed { return status }
  @switch_off()
  fail :both_off
}

// Switches both relays off until the next tick, even during a minimum run. Call it before the
// program ends. In a task that has been canceled, as by Ctrl-C, it works until 5 seconds after the
// cancel.
pub fn Rig.switch_off(edit self) fails RelayFault uses Relays, Clock {
  claim Relays.set(:heater, false) called and Relays.set(:cooler, false) called
  claim before Relays.set(_, is_on) { not is_on }
  claim succeeds
    == (Relays.set(:heater, false) returned :done and Relays.set(:cooler, false) returned :done)

  // Heating has stopped. The settings, the profile, its time and the band's delay all carry on.
  // So does a plateau, unless the board has confirmed that its relay is off.
  claim identical(@controller, Controller {
    ..old @controller,
    is_heating: false,
    compressor: @controller.compressor,
    plateau: plateau_after_commands(old @controller.plateau),
  })

  // A minimum run is over, and only a missed command restarts an off-time that's under way.
  claim @controller.compressor is not :running_since(_)
  claim if succeeds and old @controller.compressor is :stopped_at(_) {
    @controller.compressor == old @controller.compressor
  }

  claim @last_status == old @last_status

  @controller.is_heating = false

  // After a cancel, one command that hangs uses up the time for both. So the relay that may be on
  // goes first.
  first = @last_on
  is_first_off = as_cleanup(() => @stop(first))
  is_second_off = as_cleanup(() => @stop(if first is :heater { :cooler } else { :heater }))
  if not (is_first_off and is_second_off) { fail :may_be_on }
}

fn Rig.start(edit self, relay: Relay) -> Bool {
  @last_on = relay
  @send(relay, true)
}

// This is the only way that a relay is switched off. One that doesn't confirm may be stuck on, so
// its count toward `:no_change` carries on. It's inline since each tick's call names its relay.
inline fn Rig.stop(edit self, relay: Relay) -> Bool {
  // The compressor may run until the board answers, so its off-time is counted from then.
  claim before Clock.monotonic { Relays.set(:cooler, false) returned :done }
  claim if not result {
    @controller.compressor is :stopping
  } else if relay is :heater or old @controller.compressor is :stopped_at(_) {
    @controller.compressor == old @controller.compressor
  } else {
    last Clock.monotonic returned now and @controller.compressor == :stopped_at(now)
  }

  if not @send(relay, false) { return false }
  if @controller.plateau?.relay == relay { @controller.plateau = none }
  if relay is :cooler and @controller.compressor is not :stopped_at(_) {
    @controller.compressor = :stopped_at(Clock.monotonic())
  }

  true
}

// A board that misses a command may have reset with the cooler on, however long it had been off.
fn Rig.send(edit self, relay: Relay, is_on: Bool) -> Bool {
  if Relays.set(relay, is_on) is :done { return true }
  @controller.compressor.await_stop()
  false
}

spec fn plateau_after_commands(before: Plateau?) -> Plateau? {
  if before is some(plateau) and Relays.set(plateau.relay, false) returned :done {
    none
  } else {
    before
  }
}

// Whether a call that took the compressor's record from `was` to `now` kept it true to the commands
// that it sent. The off-time is only as good as that record. A board that misses a command may have
// reset, and so started or stopped the cooler.
spec fn tracks_cooler(was: Compressor, now: Compressor) -> Bool {
  match now {
    // No stop goes unrecorded.
    :running_since(_) => Relays.set(:cooler, false) never called
      and (was is :running_since(_) or Relays.set(:cooler, true) returned :done)
      and not has_missed_a_command()
    // Only a later missed command undoes a stop that the board has confirmed.
    :stopping => after Relays.set(relay, is_on) returned :done {
      if relay is :cooler and not is_on { has_missed_a_command() }
    }
    // A stop is timed after the board has confirmed it, and after any command to start or that was
    // missed.
    :stopped_at(stop) => (now == was or follows_confirmed_stop(stop))
      and after Relays.set(relay, is_on) returned answer {
        if (relay is :cooler and is_on) or answer is not :done { follows_confirmed_stop(stop) }
      }
  }
}

spec fn has_missed_a_command() -> Bool {
  any Relays.set returned answer { answer is not :done }
}

// Whether the board confirmed that the cooler was off, and the clock read `time` after each such
// answer.
spec fn follows_confirmed_stop(time: MonotonicTime) -> Bool {
  Relays.set(:cooler, false) returned :done
    and after Relays.set(relay, is_on) returned :done {
      if relay is :cooler and not is_on { Clock.monotonic returned time }
    }
}
