// Takes a fermenter through a temperature profile, by switching a heater and a cooler.
//
// A Controller, in controller.stet, only computes. Give it the time and a probe reading at each
// tick, and it says how the relays should be set. A Rig, in rig.stet, also reads the probe and sets
// the relays. This file has the types that they share.

pub module

must be proved
must not panic

import ./alarm
import ./band { Excursion, Trip }
import ./compressor { Compressor }
import ./min_run { FirstReading }
import ./no_change { Plateau }
import ./profile
import ./thermostat
import ./units

part controller, controller_rules, refusal, rig

pub type Tenths = units.Tenths
pub type Margin = units.Margin
pub type Span = units.Span
pub type Step = profile.Step
pub type Alarm = alarm.Alarm
pub type Relay = thermostat.Relay

pub data Settings {
  // The lowest and highest readings that the probe can really measure.
  sensor_min: Tenths,
  sensor_max: Tenths,
  // How long the compressor has to stay off after it stops.
  min_off_time: Span,
  // How long it stays on after it starts, even if that cools the beer past the setpoint.
  min_run_time: Span = 0s,
  // How far the beer may drift from the setpoint before heating or cooling starts.
  hysteresis: Margin = 3,
  // The alarm is raised once the beer has been more than `band` from the setpoint for
  // `alarm_after`.
  band: Margin = 10,
  alarm_after: Span = 30m,
  // `:no_change` is raised once a relay has been on for this long with exactly the same reading.
  // Zero turns that alarm off.
  no_change_after: Span = 2h,
}

pub fn Settings.is_in_sensor_range(self, tenths: Int) -> Bool {
  claim result == (@sensor_min <= tenths <= @sensor_max)

  @sensor_min <= tenths <= @sensor_max
}

fn Settings.usable_temperature(self, reading: Int?) -> Tenths? {
  tenths = try reading
  if @is_in_sensor_range(tenths) { tenths } else { none }
}

// What the controller decided at one tick.
pub data Status {
  // Whether each relay should be on.
  heater: Bool,
  cooler: Bool,
  // If the beer needs cooling and the compressor can't start yet, the time until it can.
  cooling_wait: Span?,
  // The reading, or none if it was missing or outside the sensor's range.
  temperature: Tenths?,
  setpoint: Tenths,
  // The index of the running step, or none once the last one has ended.
  step: Size?,
  // The time that the running step still has to count, or none once the last one has ended.
  left_in_step: Span?,
  // Whether a soak is running, and the beer isn't within the band of its temperature.
  is_waiting: Bool,
  // How far into the profile this tick is. It leaves out the time that wasn't counted.
  elapsed: Span,
  // What's wrong now, if the beer has been outside its band for too long. Failing that, it's
  // `:no_change` if a relay has been on for too long with the same reading.
  alarm: Alarm?,
}

spec fn Status.is_on(self, relay: Relay) -> Bool {
  if relay is :heater { @heater } else { @cooler }
}
