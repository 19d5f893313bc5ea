// Runs a controller and a rig whose probe keeps giving the same reading.
import fermenter { Controller, Probe, Relays, Rig, Settings, Step }
import sim
import ./helpers { at, wait }

const settings = Settings { sensor_min: -550, sensor_max: 1250, min_off_time: 5m, min_run_time: 3m }
const hold: List<Step> = [:hold(180, 96h)]

test "a frozen probe raises an alarm before the beer is 5 degrees out" with fermenter {
  sim.set_max_delay(0ms)
  Probe.temperature = 180
  Probe.probe = :reads(each(175, 185))
  var rig = Rig.new(settings, hold)
  while rig.tick().alarm is none {
    expect 130 < Probe.temperature < 230
    wait(1m)
  }
}

test "two hours of heating with one reading raise the alarm, and only another reading clears it" {
  var controller = Controller.new(settings, hold, at(0s))
  expect controller.step(at(0s), 175).alarm is none
  controller.load(hold, at(60m))
  for (time, reading, is_due) in [
    (119m + 59s, 175, false),
    (120m, 175, true),
    (180m, 176, false),
    (299m + 59s, 176, false),
    (300m, 176, true),
  ] {
    status = controller.step(at(time), reading)
    expect status.heater and status.alarm == if is_due { :no_change } else { none }
  }
}

test "the cooler's count begins when it starts, and the alarm leaves it on" {
  var controller = Controller.new(settings, hold, at(0s))
  expect controller.step(at(0s), 185).cooling_wait == 5m
  expect controller.step(at(5m), 185).cooler
  expect controller.step(at(124m + 59s), 185).alarm is none
  status = controller.step(at(125m), 185)
  expect status.alarm == :no_change and status.cooler
}

test "the band's alarm outranks the one for no change" {
  var controller = Controller.new(settings, hold, at(0s))
  expect controller.step(at(5m), 850).cooler
  expect controller.step(at(125m), 850).alarm == :too_warm
}

test "a steady reading raises no alarm with both relays off, or with the setting at zero" {
  (reading, no_change_after) = each((180, 2h), (175, 0s))
  var controller = Controller.new(Settings { ..settings, no_change_after }, hold, at(0s))
  for time in [0s, 24h] {
    status = controller.step(at(time), reading)
    expect status.alarm is none and status.heater == (reading == 175) and not status.cooler
  }
}

test "a new step only restarts the count if it changes the relay" {
  (next, is_due) = each((182, true), (170, false))
  var controller = Controller.new(settings, [:hold(180, 1h), :hold(next, 96h)], at(0s))
  expect controller.step(at(0s), 175).heater
  expect controller.step(at(1h), 175).heater == is_due
  expect controller.step(at(2h), 175).alarm == if is_due { :no_change } else { none }
}

test "switching off restarts the count, and so does a missed command" with fermenter {
  sim.set_max_delay(0ms)
  Probe.probe = :reads(175)
  var rig = Rig.new(settings, hold)
  expect rig.tick().heater
  wait(60m)
  if each(true, false) {
    rig.switch_off()
  } else {
    Relays.set.answer_next(:failed)
    expect rig.tick() fails :both_off
  }

  wait(1m)
  expect rig.tick().heater
  wait(119m + 59s)
  expect rig.tick().alarm is none
  wait(1s)
  expect rig.tick().alarm == :no_change
}

test "a heater that's stuck on doesn't restart the count" with fermenter {
  Probe.probe = :reads(175)
  var rig = Rig.new(settings, hold)
  expect rig.tick().heater
  Relays.stuck = :heater
  for _ in 0..2 {
    wait(1h)
    expect rig.tick() fails :may_be_on
  }

  expect rig.last_status?.alarm == :no_change
}

test "the count runs within a minimum run, from the latest change in the reading" {
  var controller = Controller.new(Settings { ..settings, no_change_after: 2m }, hold, at(0s))
  for (time, reading, cooler, is_due) in [
    (5m, 184, true, false),
    (5m + 30s, 180, true, false),
    (7m + 29s, 180, true, false),
    (7m + 30s, 180, true, true),
    (8m, 180, false, false),
  ] {
    status = controller.step(at(time), reading)
    expect not status.heater and status.cooler == cooler
    expect status.alarm == if is_due { :no_change } else { none }
  }
}

test "one missing reading restarts the count" {
  var controller = Controller.new(settings, hold, at(0s))
  expect controller.step(at(0s), 175).heater
  expect not controller.step(at(119m), none).heater
  expect controller.step(at(120m), 175).heater
  expect controller.step(at(239m + 59s), 175).alarm is none
  expect controller.step(at(240m), 175).alarm == :no_change
}

// The count goes by the relay that each tick asks for. After a missed command, no tick asks for the
// cooler until the board has confirmed that it's off.
test "a cooler that's stuck on fails every tick, and raises no alarm" with fermenter {
  sim.set_max_delay(0ms)
  Probe.probe = :reads(185)
  var rig = Rig.new(settings, hold)
  expect not rig.tick().cooler
  wait(5m)
  expect rig.tick().cooler
  Relays.stuck = :cooler
  for gap in [5m, 120m, 120m] {
    wait(gap)
    expect rig.tick() fails :may_be_on
    expect Relays.cooler and not Relays.heater
    expect rig.last_status is some(status) and status.alarm is none
  }
}
