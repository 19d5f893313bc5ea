import ./tests/helpers { at }

const settings = Settings { sensor_min: -550, sensor_max: 1250, min_off_time: 3m }

fn holding_at_180() -> Controller { Controller.new(settings, [:hold(180, 100h)], at(0s)) }

// Feeds in one reading a minute, and returns H, C or a dot for what's on after each.
fn relays_for(edit controller: Controller, readings: [Int?]) -> Text {
  var out = ""
  for reading in readings {
    status = controller.step(controller.time + 1m, reading)
    if status.heater { out.add("H") }
    if status.cooler { out.add("C") }
    if not status.heater and not status.cooler { out.add(".") }
  }

  out
}

test "heating starts beyond the hysteresis, and stops at the setpoint" {
  var controller = holding_at_180()
  expect relays_for(edit controller, [180, 177, 176, 179, 180, 179]) == "..HH.."
}

test "cooling starts beyond the hysteresis, and stops at the setpoint" {
  var controller = holding_at_180()
  expect relays_for(edit controller, [180, 183, 184, 181, 180, 181]) == "..CC.."
}

test "a missing or impossible reading turns off whichever relay was on" {
  bad: Int? = each(none, -551, 1251, Int.min_value(), Int.max_value())
  var controller = holding_at_180()
  expect relays_for(edit controller, [100, bad, 100, 300, bad]) == "H.HC."
  expect controller.step(at(1h), bad).temperature is none
}

test "the ends of the sensor's range are usable readings" {
  var controller = holding_at_180()
  expect relays_for(edit controller, [-550, 180, 1250]) == "H.C"
}

test "the status follows the profile" {
  var controller = Controller.new(settings, [:hold(180, 2h), :ramp(180, 200, 10h)], at(0s))
  holding = controller.step(at(1h), 180)
  expect holding.step == 0 and holding.setpoint == 180 and not holding.heater
  ramping = controller.step(at(7h), 180)
  expect ramping.step == 1 and ramping.setpoint == 190 and ramping.heater
  ended = controller.step(at(12h), 180)
  expect ended.step is none and ended.setpoint == 200 and ended.heater
}

test "the status gives the time that the running step has left" {
  var controller = Controller.new(settings, [:hold(180, 2h), :ramp(180, 200, 10h)], at(0s))
  expect controller.step(at(0s), 180).left_in_step == 2h
  expect controller.step(at(2h - 1us), 180).left_in_step == 1us
  expect controller.step(at(5h), none).left_in_step == 7h
  expect controller.step(at(12h), 180).left_in_step is none
}

test "an earlier time doesn't move the profile back, or get counted twice" {
  var controller = holding_at_180()
  expect controller.step(at(2h), 180).elapsed == 2h
  expect controller.step(at(1h), 180).elapsed == 2h
  expect controller.step(at(3h), 180).elapsed == 3h
}

test "a profile is refused if it's empty, or the probe couldn't follow it" {
  expect Controller.new(settings, [], at(0s)) fails :no_steps
  bad: Step = each(:hold(1251, 1h), :ramp(-551, 0, 1h), :ramp(0, 1251, 1h))
  expect Controller.new(settings, [:hold(180, 1h), bad], at(0s)) fails :outside_sensor_range(1)
  expect Controller.new(settings, [:ramp(-550, 1250, 1h)], at(0s)) succeeds
}

test "a refusal names the first step at fault" {
  steps: List<Step> = [:hold(180, 1h), :hold(180, 1h), :hold(9999, 0s), :hold(-999, 1h)]
  expect Controller.new(settings, steps, at(0s)) fails :outside_sensor_range(2)
  expect "{BadProfile.outside_sensor_range(2)}"
    == "the step at index 2 has a temperature outside the sensor's range"
  expect "{BadProfile.no_steps}" == "the profile has no steps"
}

test "a call for cooling waits out the off-time, to the microsecond" {
  var controller = holding_at_180()
  expect controller.step(at(10m), 200).cooler
  expect controller.step(at(20m), 180).cooling_wait is none
  expect controller.step(at(21m), 200).cooling_wait == 2m
  almost = controller.step(at(23m - 1us), 200)
  expect not almost.cooler and almost.cooling_wait == 1us
  ready = controller.step(at(23m), 200)
  expect ready.cooler and ready.cooling_wait is none
}

test "start-up counts as a stop" {
  var controller = holding_at_180()
  expect relays_for(edit controller, [200, 200, 200]) == "..C"
}

test "a stop for a bad reading starts the off-time too" {
  var controller = holding_at_180()
  expect relays_for(edit controller, [200, 200, 200, 9999, 200, 200, 200]) == "..C...C"
}

test "heating doesn't wait for the compressor, or lengthen its wait" {
  var controller = holding_at_180()
  expect relays_for(edit controller, [200, 200, 200, 100, 100, 100, 200]) == "..CHHHC"
}

test "a stop that's given an earlier time doesn't shorten the off-time" {
  var controller = holding_at_180()
  expect controller.step(at(1h), 200).cooler
  expect not controller.step(at(0s), 180).cooler
  expect controller.step(at(1h + 1m), 200).cooling_wait == 2m
}

test "a profile that's loaded with a time still to come doesn't shorten the off-time" {
  var controller = holding_at_180()
  expect controller.step(at(10m), 200).cooler
  expect not controller.step(at(20m), 180).cooler
  controller.load([:hold(180, 1h)], at(12h))
  early = controller.step(at(21m), 200)
  expect not early.cooler and early.cooling_wait == 2m
  expect controller.step(at(23m), 200).cooler
}

test "the alarm comes after a whole delay outside the band, and clears on the way back in" {
  (reading, alarm) = each((191, Alarm.too_warm), (169, Alarm.too_cold), (9999, Alarm.no_reading))
  var controller = holding_at_180()
  expect controller.step(at(1h), reading).alarm is none
  expect controller.step(at(90m - 1us), reading).alarm is none
  expect controller.step(at(90m), reading).alarm == alarm
  expect controller.step(at(9h), reading).alarm == alarm
  expect controller.step(at(10h), 180).alarm is none
}

test "a reading at the edge of the band starts the delay again" {
  var controller = holding_at_180()
  expect controller.step(at(0m), 200).alarm is none
  expect controller.step(at(29m), each(170, 190)).alarm is none
  expect controller.step(at(30m), 200).alarm is none
  expect controller.step(at(59m), 200).alarm is none
  expect controller.step(at(60m), 200).alarm == :too_warm
}

test "a probe that comes and goes can't put the alarm off" {
  var controller = holding_at_180()
  expect controller.step(at(0m), 200).alarm is none
  expect controller.step(at(15m), none).alarm is none
  expect controller.step(at(30m), 200).alarm == :too_warm
  expect controller.step(at(31m), none).alarm == :no_reading
}

test "the band moves with a ramp" {
  var controller = Controller.new(settings, [:ramp(180, 220, 40h)], at(0s))
  expect controller.step(at(10h), 180).alarm is none
  expect controller.step(at(11h), 180).alarm is none
  expect controller.step(at(12h), 180).alarm == :too_cold
}

test "a profile can be taken up partway through" {
  var controller = Controller.new(settings, [:ramp(180, 220, 40h)], at(0s), elapsed: 10h)
  expect controller.step(at(1h), 180).setpoint == 191
  controller.load([:hold(200, 1h), :ramp(200, 100, 10h)], at(2h), elapsed: 5h)
  status = controller.step(at(3h), 180)
  expect status.step == 1 and status.setpoint == 150 and status.elapsed == 6h
}

test "loading a profile keeps the off-time and the alarm's delay" {
  var controller = holding_at_180()
  expect controller.step(at(1h), 200).cooler
  expect not controller.step(at(89m), none).cooler
  controller.load([:hold(20, 1h)], at(89m))
  status = controller.step(at(90m), 200)
  expect status.elapsed == 1m and status.cooling_wait == 2m and status.alarm == :too_warm
}

test "a profile that's refused leaves the old one running" {
  var controller = holding_at_180()
  expect controller.load([], at(1h)) fails :no_steps
  expect controller.load([:hold(9999, 1h)], at(1h)) fails :outside_sensor_range(0)
  status = controller.step(at(2h), 180)
  expect status.setpoint == 180 and status.elapsed == 2h
}
