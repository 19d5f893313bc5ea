const settings = Settings { sensor_min: -550, sensor_max: 1250 }

// The time this long after the controllers in these tests start.
fn at(offset: Duration) -> MonotonicTime { MonotonicTime.distant_past() + 24h + offset }

fn holding_at_180() -> Controller { Controller.new(settings, [:hold(180, 100h)], at(0s)) }

// Feeds in one reading a minute, and returns H, C or a dot for what's on after each.
fn relays_for(edit controller: Controller, readings: [Int?]) -> Text {
  var out = ""
  for reading in readings {
    status = controller.step(controller.time + 1m, reading)
    if status.heater { out.add("H") }
    if status.cooler { out.add("C") }
    if not status.heater and not status.cooler { out.add(".") }
  }

  out
}

test "heating starts beyond the hysteresis, and stops at the setpoint" {
  var controller = holding_at_180()
  expect relays_for(edit controller, [180, 177, 176, 179, 180, 179]) == "..HH.."
}

test "cooling starts beyond the hysteresis, and stops at the setpoint" {
  var controller = holding_at_180()
  expect relays_for(edit controller, [180, 183, 184, 181, 180, 181]) == "..CC.."
}

test "a missing or impossible reading turns off whichever relay was on" {
  bad: Int? = each(none, -551, 1251, Int.min_value(), Int.max_value())
  var controller = holding_at_180()
  expect relays_for(edit controller, [100, bad, 100, 300, bad]) == "H.HC."
  expect controller.step(at(1h), bad).temperature is none
}

test "the ends of the sensor's range are usable readings" {
  var controller = holding_at_180()
  expect relays_for(edit controller, [-550, 1250]) == "HC"
}

test "the status follows the profile" {
  var controller = Controller.new(settings, [:hold(180, 2h), :ramp(180, 200, 10h)], at(0s))
  holding = controller.step(at(1h), 180)
  expect holding.step == 0 and holding.setpoint == 180 and not holding.heater
  ramping = controller.step(at(7h), 180)
  expect ramping.step == 1 and ramping.setpoint == 190 and ramping.heater
  ended = controller.step(at(12h), 180)
  expect ended.step is none and ended.setpoint == 200 and ended.heater
}

test "an earlier time doesn't move the profile back, or get counted twice" {
  var controller = holding_at_180()
  expect controller.step(at(2h), 180).elapsed == 2h
  expect controller.step(at(1h), 180).elapsed == 2h
  expect controller.step(at(3h), 180).elapsed == 3h
}

test "a profile is refused if it's empty, or the probe couldn't follow it" {
  expect Controller.new(settings, [], at(0s)) fails :no_steps
  bad: Step = each(:hold(1251, 1h), :ramp(-551, 0, 1h), :ramp(0, 1251, 1h))
  expect Controller.new(settings, [:hold(180, 1h), bad], at(0s)) fails :outside_sensor_range(1)
  expect Controller.new(settings, [:ramp(-550, 1250, 1h)], at(0s)) succeeds
}
