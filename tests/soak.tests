// Takes a controller through profiles that have soaks.
import fermenter { BadProfile, Controller, Settings, Status, Step }
import ./helpers { at }

const settings = Settings { sensor_min: -550, sensor_max: 1250, min_off_time: 5m }
const crash: List<Step> = [:hold(200, 1h), :soak(20, 4h, 10h), :ramp(20, 60, 4h)]

// The step, the setpoint, the elapsed time, the time left and whether the profile is waiting.
fn place(status: Status) -> (Int?, Int, Duration, Duration?, Bool) {
  (status.step, status.setpoint, status.elapsed, status.left_in_step, status.is_waiting)
}

// Runs a tick that should have no alarm.
fn quietly(edit controller: Controller, time: Duration, reading: Int?) -> Status {
  status = controller.step(at(time), reading)
  expect status.alarm is none
  status
}

// A controller whose tick at 2h was the first to report the crash's soak.
fn crashing() -> Controller {
  var controller = Controller.new(settings, crash, at(0s))
  expect place(quietly(edit controller, 0h, 200)) == (0, 200, 0h, 1h, false)
  expect place(quietly(edit controller, 2h, 200)) == (1, 20, 1h, 4h, true)
  controller
}

// The same, once the beer has got there at 9h.
fn arrived() -> Controller {
  var controller = crashing()
  expect place(quietly(edit controller, 8h, 31)) == (1, 20, 1h, 4h, true)
  expect place(quietly(edit controller, 9h, 30)) == (1, 20, 1h, 4h, false)
  controller
}

test "a soak counts from when the beer gets there, whether or not a load is refused meanwhile" {
  var controller = arrived()
  if each(false, true) {
    expect controller.load([:soak(20, 0s, 1h)], at(10h)) fails :soak_takes_no_time(0)
  }

  expect place(quietly(edit controller, 12h, 20)) == (1, 20, 4h, 1h, false)

  // This reading is at the soak's temperature, though not at the ramp's.
  expect place(quietly(edit controller, 14h, 10)) == (2, 30, 6h, 3h, false)
}

test "a soak stands still while the beer strays or is unmeasured, and keeps what it has counted" {
  var controller = arrived()
  expect place(quietly(edit controller, 10h, 20)) == (1, 20, 2h, 3h, false)
  expect place(quietly(edit controller, 11h, 31)) == (1, 20, 2h, 3h, true)
  strayed = controller.step(at(11h + 30m), 31)
  expect place(strayed) == (1, 20, 2h, 3h, true) and strayed.alarm == :too_warm
  expect place(quietly(edit controller, 12h, 20)) == (1, 20, 2h, 3h, false)
  expect place(quietly(edit controller, 13h, none)) == (1, 20, 2h, 3h, true)
  expect place(quietly(edit controller, 14h, 20)) == (1, 20, 2h, 3h, false)
  expect place(quietly(edit controller, 15h, 20)) == (1, 20, 3h, 2h, false)
}

test "with a dead cooler, the alarm follows the travel time and the soak waits without limit" {
  var controller = crashing()

  // The band's alarm isn't due until 30 minutes after the travel time. Until then the alarm is for
  // no change, since the cooler has been on with one reading for over 2 hours.
  for time in [11h + 59m, 12h, 12h + 29m] {
    expect controller.step(at(time), 200).alarm == :no_change
  }

  expect controller.step(at(12h + 30m), 200).alarm == :too_warm
  status = controller.step(at(500h), 200)
  expect place(status) == (1, 20, 1h, 4h, true) and status.alarm == :too_warm and status.cooler
}

test "a reading outside the sensor's range isn't there, even if it's within the band" {
  var controller = Controller.new(settings, [:soak(-550, 1h, 0s)], at(0s))
  expect not controller.step(at(0h), -550).is_waiting
  expect place(controller.step(at(2h), -551)) == (0, -550, 0h, 1h, true)
}

test "a soak that's resumed counts from its first tick" {
  var controller = Controller.new(settings, crash, at(0s), elapsed: 3h)
  expect controller.step(at(1h), 20).elapsed == 3h
  expect controller.step(at(2h), 20).elapsed == 4h
}

test "a soak doesn't count the time between two ticks that have a load between them" {
  var controller = arrived()
  controller.load(crash, at(10h), elapsed: 1h)
  expect controller.step(at(11h), 20).elapsed == 1h
  expect controller.step(at(12h), 20).elapsed == 2h
}

test "time that's left over carries through a hold, and stops at the next soak" {
  steps: List<Step> = [:soak(180, 1h, 0s), :hold(180, 1h), :soak(180, 1h, 0s)]
  var controller = Controller.new(settings, steps, at(0s))
  expect place(controller.step(at(0h), 180)) == (0, 180, 0h, 1h, false)
  expect place(controller.step(at(100h), 180)) == (2, 180, 2h, 1h, false)
  expect place(controller.step(at(101h), 180)) == (none, 180, 3h, none, false)
  expect place(controller.step(at(102h), 180)) == (none, 180, 4h, none, false)
}

test "being at one soak's temperature doesn't count toward the next" {
  var controller = Controller.new(settings, [:soak(180, 1h, 0s), :soak(20, 1h, 0s)], at(0s))
  expect not controller.step(at(0h), 180).is_waiting
  expect place(controller.step(at(5h), 180)) == (1, 20, 1h, 1h, true)
  expect place(controller.step(at(6h), 20)) == (1, 20, 1h, 1h, false)
  expect controller.step(at(7h - 1us), 20).left_in_step == 1us
  expect place(controller.step(at(7h), 20)) == (none, 20, 2h, none, false)
  expect not controller.step(at(8h), 180).is_waiting
}

test "an earlier time isn't counted toward a soak twice, but its reading can break the count" {
  var controller = arrived()
  expect controller.step(at(10h), 20).elapsed == 2h
  expect controller.step(at(9h), 20).elapsed == 2h
  expect controller.step(at(11h), 20).elapsed == 3h
  expect controller.step(at(10h), 200).is_waiting
  expect controller.step(at(12h), 20).elapsed == 3h
}

test "a soak isn't reached through steps that are too long to add up" {
  longest = (1 << 60) * 1us
  steps: List<Step> = [:hold(200, 1h), :hold(100, longest), :soak(20, longest, longest)]
  var controller = Controller.new(settings, steps, at(0s), elapsed: longest - 1h)
  expect place(controller.step(at(5h), 20)) == (1, 100, longest, 1h, false)
}

test "a soak is refused if it takes no time, but its temperature is checked first" {
  first = Step.hold(200, 1h)
  too_hot = Step.hold(1251, 1h)
  expect Controller.new(
    settings,
    [first, :soak(20, 0s, 1h), too_hot],
    at(0s),
  ) fails :soak_takes_no_time(1)
  expect Controller.new(
    settings,
    [first, :soak(each(-551, 1251), each(0s, 1h), 1h), too_hot],
    at(0s),
  ) fails :outside_sensor_range(1)
  expect Controller.new(settings, [too_hot, :soak(20, 0s, 1h)], at(0s)) fails :outside_sensor_range(
    0
  )
  expect Controller.new(settings, [:soak(-550, 1us, 0s), :soak(1250, 1us, 0s)], at(0s)) succeeds
  expect "{BadProfile.soak_takes_no_time(1)}" == "the soak at index 1 takes no time"
}

test "beer that's on its way still raises the alarm outside the stretched band, or unmeasured" {
  var controller = crashing()
  expect controller.step(at(3h), 210).alarm is none
  expect controller.step(at(4h), 210).alarm is none
  expect controller.step(at(5h), 211).alarm is none
  expect controller.step(at(5h + 30m), 211).alarm == :too_warm
  expect controller.step(at(6h), 150).alarm is none
  expect controller.step(at(7h), none).alarm is none
  expect controller.step(at(7h + 30m), none).alarm == :no_reading
  expect controller.step(at(8h), 9).alarm == :too_cold
}

test "a probe that died before a soak gets its alarm on time" {
  dead: Int? = each(none, -1270)
  var controller = Controller.new(settings, crash, at(0s))
  expect controller.step(at(50m), dead).alarm is none
  expect controller.step(at(70m), dead).alarm is none
  expect controller.step(at(80m), dead).alarm == :no_reading
}

test "a soak that's loaded gets no travel time, but a load that's refused leaves it" {
  is_refused = each(false, true)
  var controller = crashing()
  if is_refused {
    expect controller.load([], at(3h)) fails :no_steps
  } else {
    controller.load(crash, at(3h), elapsed: 1h)
  }

  expect controller.step(at(3h), 150).alarm is none
  expect controller.step(at(3h + 30m), 150).alarm == if is_refused { none } else { :too_warm }
}

test "a profile that starts in a soak gets no travel time for it" {
  first = each(Step.hold(200, 0s), Step.hold(200, 1h))
  var controller = Controller.new(settings, [first, :soak(20, 4h, 10h)], at(0s), first.duration())
  expect controller.step(at(1m), 150).alarm is none
  expect controller.step(at(31m), 150).alarm == :too_warm
}

test "a profile that starts just before a soak gets its travel time, from the first tick" {
  var controller = Controller.new(settings, crash, at(0s), elapsed: 1h - 1us)
  _ = quietly(edit controller, 5h, 150)

  // The cooler has been on with one reading since 5h. The band's alarm would outrank the one for no
  // change, so getting that shows that the band's isn't due yet.
  for time in [15h - 1us, 15h, 15h + 30m - 1us] {
    expect controller.step(at(time), 150).alarm == :no_change
  }

  expect controller.step(at(15h + 30m), 150).alarm == :too_warm
}

test "a travel time of zero doesn't put the alarm off" {
  var controller = Controller.new(settings, [:hold(200, 1h), :soak(20, 4h, 0s)], at(0s))
  expect controller.step(at(1h), 200).alarm is none
  expect controller.step(at(90m), 200).alarm == :too_warm
}

test "the band stretches from where the step before ends, even one that's passed over" {
  before = each(Step.ramp(0, 100, 1h), Step.hold(100, 0s))
  (reading, is_inside) = each((89, false), (90, true), (150, true))
  steps: List<Step> = [:hold(0, 1h), before, :soak(200, 4h, 10h)]
  var controller = Controller.new(settings, steps, at(0s))
  expect controller.step(at(2h), reading).heater
  expect controller.step(at(3h), reading).alarm == if is_inside { none } else { :too_cold }
}

test "each soak gets its own travel time" {
  steps: List<Step> = [:soak(200, 1h, 9h), :soak(20, 1h, 2h)]
  var controller = Controller.new(settings, steps, at(0s))
  for time in [0h, 1h, 2h] { _ = quietly(edit controller, time, 200) }

  // The second soak began at 1h, so its travel time ends at 3h. By then the cooler has been on with
  // one reading for 2 hours, and that's the only alarm until the band's delay is over.
  expect controller.step(at(3h), 200).alarm == :no_change
  expect controller.step(at(3h + 30m), 200).alarm == :too_warm
}
