// Shows limits that README.md warns of, so that a change to one of them doesn't go unnoticed.
import fermenter { Controller, Probe, Relays, Rig, Settings, Step }
import sim
import ./helpers { at, wait }

const settings = Settings { sensor_min: -550, sensor_max: 1250, min_off_time: 5m, min_run_time: 3m }
const hold: List<Step> = [:hold(180, 96h)]

test "a restart begins the off-time and the alarm's delay again" {
  var controller = Controller.new(settings, hold, at(0s))
  _ = controller.step(at(0s), 300)
  saved = controller.step(at(25m), 300)
  expect saved.cooler and saved.alarm is none

  var restarted = Controller.new(settings, hold, at(25m), saved.elapsed)
  first = restarted.step(at(25m), 300)
  expect not first.cooler and first.cooling_wait == 5m
  almost = restarted.step(at(54m + 59s), 300)
  expect almost.cooler and almost.alarm is none
  due = restarted.step(at(55m), 300)
  expect due.alarm == :too_warm and due.elapsed == 55m
}

test "a restart, or one stray reading at its temperature, ends a soak's travel time" {
  crash: List<Step> = [:hold(200, 1h), :soak(20, 48h, 30h)]
  var controller = Controller.new(settings, crash, at(0s))
  saved = controller.step(at(1h), 200)
  mishap = each("none", "restart", "stray reading")
  if mishap == "restart" {
    controller = Controller.new(settings, crash, at(2h), saved.elapsed)
  }

  if mishap == "stray reading" { _ = controller.step(at(2h), 20) }

  expect controller.step(at(3h), 190).alarm is none
  expect controller.step(at(20h), 70).alarm == if mishap == "none" { none } else { :too_warm }
}

test "loading the profile after every tick stalls a soak, with no alarm" {
  soak: List<Step> = [:soak(20, 48h, 30h)]
  var controller = Controller.new(settings, soak, at(0s))
  for hour in 0..96 {
    status = controller.step(at(hour * 1h), 20)
    expect status.left_in_step == 48h and status.alarm is none and not status.is_waiting
    controller.load(soak, at(hour * 1h), status.elapsed)
  }
}

test "after a load, a rig's last status is the old profile's until the next tick" with fermenter {
  sim.set_max_delay(0ms)
  Probe.probe = :reads(180)
  var rig = Rig.new(settings, hold)
  wait(50h)
  _ = rig.tick()
  rig.load([:hold(200, 24h)])
  expect rig.last_status?.elapsed == 50h and rig.last_status?.setpoint == 180

  wait(1m)
  status = rig.tick()
  expect status.elapsed == 1m and status.setpoint == 200 and status.heater and Relays.heater
}

test "a hysteresis that's wider than the band stalls a soak" {
  wide = Settings { ..settings, hysteresis: 20 }
  var controller = Controller.new(wide, [:soak(20, 48h, 30h)], at(0s))
  for time in [0h, 96h] {
    status = controller.step(at(time), 35)
    expect not status.heater and not status.cooler
    expect status.is_waiting and status.left_in_step == 48h
    expect status.alarm == if time == 0h { none } else { :too_warm }
  }
}

test "a setpoint within the hysteresis of the sensor's lowest reading never starts the heater" {
  setpoint = each(-550, -547, -546)
  var controller = Controller.new(settings, [:hold(setpoint, 96h)], at(0s))
  expect not controller.step(at(0s), -551).heater
  expect controller.step(at(1m), -550).heater == (setpoint == -546)
}

test "a DS18B20's power-on value of 85.0 starts the cooler, unless the range leaves it out" {
  sensor_max = each(1250, 849)
  var controller = Controller.new(Settings { ..settings, sensor_max }, hold, at(0s))
  expect controller.step(at(5m), 850).cooler == (sensor_max == 1250)
}
