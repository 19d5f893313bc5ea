// Takes a fermenter through a temperature profile, by switching a heater and a cooler.
//
// A Controller only computes. Give it the time and a probe reading at each tick, and it says how
// the relays should be set.

pub module

must be proved
must not panic

import ./profile
import ./thermostat
import ./units

pub type Tenths = units.Tenths
pub type Margin = units.Margin
pub type Span = units.Span
pub type Step = profile.Step

pub data Settings {
  // The lowest and highest readings that the probe can really measure.
  sensor_min: Tenths,
  sensor_max: Tenths,
  // How far the beer may drift from the setpoint before heating or cooling starts.
  hysteresis: Margin = 3,
}

pub fn Settings.is_in_sensor_range(self, tenths: Int) -> Bool {
  claim result == (@sensor_min <= tenths <= @sensor_max)

  @sensor_min <= tenths <= @sensor_max
}

// Why a profile was refused. `outside_sensor_range` has the index of the first step at fault.
pub type BadProfile = no_steps | outside_sensor_range(Size)

BadProfile is Shown {
  fn text(self) -> Text {
    match self {
      :no_steps => "the profile has no steps"
      :outside_sensor_range(index) =>
        "the step at index {index} has a temperature outside the sensor's range"
    }
  }
}

// What the controller decided at one tick.
pub data Status {
  // Whether each relay should be on.
  heater: Bool,
  cooler: Bool,
  // The reading, or none if it was missing or outside the sensor's range.
  temperature: Tenths?,
  setpoint: Tenths,
  // The index of the running step, or none once the last one has ended.
  step: Size?,
  // How far into the profile this tick is.
  elapsed: Span,
}

pub type Controller {
  pub readonly settings: Settings,
  pub readonly steps: List<Step>,
  pub readonly elapsed: Span,
  // The latest time that the controller has been given.
  pub readonly time: MonotonicTime,
  running: thermostat.Demand = :idle,
}
  claim @steps.size > 0

// Starts a profile at `now`, with both relays off.
pub fn Controller.new(settings: Settings, steps: [Step], now: MonotonicTime) -> Controller
    fails BadProfile {
  claim succeeds == can_follow(settings, steps)
  claim if succeeds { result.settings == settings and result.steps == steps }
  claim if succeeds {
    result.elapsed == 0s and result.time == now and result.running is :idle
  }

  check_profile(settings, steps)
  Controller { settings, steps: copy steps, elapsed: 0s, time: now }
}

// Runs one tick. `reading` is in tenths of a degree, or none if the probe didn't answer. A time
// that's earlier than one given before counts as that one, so the profile never runs backward.
pub fn Controller.step(edit self, now: MonotonicTime, reading: Int?) -> Status {
  // The heater and the cooler are never on together.
  claim not (result.heater and result.cooler)

  // A reading that's missing or outside the sensor's range turns both relays off.
  claim if reading is some(tenths) and @settings.sensor_min <= tenths <= @settings.sensor_max {
    result.temperature is some(temperature) and temperature == tenths
  } else {
    result.temperature is none and not result.heater and not result.cooler
  }

  // The beer is never driven away from the setpoint, and is driven back when it strays.
  claim if reading is some(tenths) and result.temperature is not none {
    result.heater
        == (tenths < result.setpoint - @settings.hysteresis
          or (old @running is :heat and tenths < result.setpoint))
      and result.cooler
        == (tenths > result.setpoint + @settings.hysteresis
          or (old @running is :cool and tenths > result.setpoint))
  }

  claim if result.heater { reading is some(tenths) and tenths < result.setpoint }
  claim if result.cooler { reading is some(tenths) and tenths > result.setpoint }
  claim result.heater == (@running is :heat) and result.cooler == (@running is :cool)

  // The step and the setpoint are the profile's for this time.
  claim @time == max(now, old @time) and @elapsed == old @elapsed + (@time - old @time)
  claim result.elapsed == @elapsed
  claim result.step == profile.target_at(@steps, @elapsed).step
  claim result.setpoint == profile.target_at(@steps, @elapsed).setpoint
  claim if result.step is some(i) {
    i < @steps.size and profile.stays_within(@steps[i], result.setpoint)
  }

  claim @settings == old @settings and @steps == old @steps

  if now > @time {
    @elapsed += now - @time
    @time = now
  }

  target = profile.target_at(@steps, @elapsed)
  temperature = usable_temperature(@settings, reading)
  @running = match temperature {
    some(tenths) => thermostat.demand(tenths, target.setpoint, @settings.hysteresis, @running)
    none => :idle
  }

  Status {
    heater: @running is :heat,
    cooler: @running is :cool,
    temperature,
    setpoint: target.setpoint,
    step: target.step,
    elapsed: @elapsed,
  }
}

fn usable_temperature(settings: Settings, reading: Int?) -> Tenths? {
  tenths = try reading
  if settings.is_in_sensor_range(tenths) { tenths } else { none }
}

// A setpoint that the probe can't measure would drive the beer until the probe stopped working.
fn check_profile(settings: Settings, steps: [Step]) fails BadProfile {
  if steps.is_empty() { fail :no_steps }
  for index, step in steps {
    if not settings.is_in_sensor_range(step.start_temperature())
        or not settings.is_in_sensor_range(step.end_temperature()) {
      fail :outside_sensor_range(index)
    }
  }
}

spec fn can_follow(settings: Settings, steps: [Step]) -> Bool {
  steps.size > 0 and every step in steps {
    settings.sensor_min <= step.start_temperature() <= settings.sensor_max
      and settings.sensor_min <= step.end_temperature() <= settings.sensor_max
  }
}
