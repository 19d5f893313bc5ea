import fermenter { Probe, Relay, RelayFault, Relays, Rig, Settings }
import sim
import tasks
import ./helpers { rig_running, wait }

with fermenter

const settings = Settings { sensor_min: -550, sensor_max: 1250, min_off_time: 3m }

fn holding_at_180() -> Rig { Rig.new(settings, [:hold(180, 100h)]) }

test "the cooler goes off before the heater goes on" {
  var rig = rig_running(:cooler, settings)
  Probe.temperature = 100
  expect rig.tick().heater
  expect Relays.switches.map(switch => (switch.relay, switch.is_on))
    == [(:cooler, true), (:cooler, false), (:heater, true)]
}

test "a probe that's silent, late or out of range switches the cooler off" {
  var rig = rig_running(:cooler, settings)
  Probe.read.answer_next(
    each(:failed, :timed_out, :malformed, :cut_short(:tenths(200)), :tenths(-1270))
  )
  expect rig.tick().temperature is none and not Relays.cooler and not Relays.heater
}

test "a cooler that an earlier program left on is stopped, and then rested" {
  Relays.cooler = true
  var rig = holding_at_180()
  wait(10m)
  expect rig.tick().cooling_wait == 3m and not Relays.cooler
}

test "a stuck cooler keeps the heater off, and its off-time counts from when it's freed" {
  var rig = rig_running(:cooler, settings)
  Relays.stuck = :cooler
  Probe.temperature = 100
  expect rig.tick() fails :may_be_on
  expect Relays.cooler and not Relays.heater

  wait(10m)
  Relays.stuck = none
  Probe.temperature = 300
  expect not rig.tick().cooler and not Relays.cooler
  wait(2m + 59s)
  expect not rig.tick().cooler
  wait(1s)
  expect rig.tick().cooler
}

test "a stuck heater doesn't keep the cooler from being switched off" {
  var rig = rig_running(:cooler, settings)
  Relays.stuck = :heater
  expect rig.tick() fails :may_be_on
  expect not Relays.cooler
}

test "one missed command switches both relays off, and the rig carries on" {
  var rig = rig_running(:cooler, settings)
  Relays.set.answer_next(each(:failed, :timed_out))
  expect rig.tick() fails :both_off
  expect not Relays.cooler and not rig.tick().cooler
  wait(3m)
  expect rig.tick().cooler
}

test "a board that resets, and then fails its next command, gives the compressor its off-time" {
  var rig = rig_running(:cooler, settings)
  wait(10m)
  Relays.cooler = false
  Relays.set.answer_next(:failed)
  expect rig.tick() fails :both_off
  wait(2m + 59s)
  expect not rig.tick().cooler and not Relays.cooler
  wait(1s)
  expect rig.tick().cooler
}

test "a reset that switches a rested cooler on restarts the off-time" {
  sim.set_max_delay(0ms)
  Probe.probe = :reads(180)
  var rig = Rig.new(Settings { ..settings, min_off_time: 5m, min_run_time: 3m }, [:hold(180, 96h)])
  expect not rig.tick().cooler
  wait(60m)
  Relays.cooler = true
  Relays.set.answer_next(:failed)
  if each("at a tick", "while switching off") == "at a tick" {
    Relays.heater = true
    expect rig.tick() fails :both_off
  } else {
    expect rig.switch_off() fails :may_be_on
  }

  expect not Relays.heater and not Relays.cooler
  Probe.probe = :reads(184)
  wait(10s)
  expect rig.tick().cooling_wait == 4m + 50s and not Relays.cooler
  wait(4m + 50s)
  expect rig.tick().cooler and Relays.cooler
}

test "a command that's missed after the cooler's restarts the off-time from the next confirmation" {
  sim.set_max_delay(0ms)
  var rig = rig_running(:cooler, settings)
  Relays.stuck = :heater
  expect rig.switch_off() fails :may_be_on
  Relays.stuck = none
  wait(1h)
  expect rig.tick().cooling_wait == 3m
  wait(3m)
  expect rig.tick().cooler
}

test "a fault's message says whether a relay may still be on" {
  expect "{RelayFault.both_off}" == "the relay board missed a command, and both relays are now off"
  expect "{RelayFault.may_be_on}" == "the relay board isn't answering, and a relay may still be on"
}

test "switching off and loading a profile don't skip the off-time" {
  var rig = rig_running(:cooler, settings)
  rig.switch_off()
  expect not Relays.cooler
  rig.load([:hold(20, 2h)], elapsed: 1h)
  status = rig.tick()
  expect status.setpoint == 20 and status.elapsed >= 1h and not status.cooler
}

test "a canceled task can still switch off" {
  var rig = rig_running(:cooler, settings)
  _ = tasks.race(
    () => {
      expect tasks.sleep(1h) is :canceled
      rig.switch_off()
    },
    () => tasks.sleep(1s),
  )

  expect not Relays.cooler
}

test "a rig takes up its profile where a power cut left it" {
  var rig = Rig.new(settings, [:hold(180, 96h), :ramp(180, 210, 30h)], elapsed: 100h)
  wait(2h)
  status = rig.tick()
  expect status.step == 1 and status.setpoint == 186 and status.elapsed / 1m == 102 * 60
}

test "a rig's new profile starts when it's loaded, and not at the last tick" {
  var rig = rig_running(:cooler, settings)
  wait(5h)
  rig.load([:hold(150, 2h), :hold(20, 1h)])
  wait(1h)
  status = rig.tick()
  expect status.step == 0 and status.setpoint == 150 and status.elapsed / 1m == 60
}

test "a rig refuses a bad profile, and goes on with its old one" {
  expect Rig.new(settings, []) fails :no_steps
  Probe.probe = :reads(200)
  var rig = rig_running(:cooler, settings)
  wait(1h)
  expect rig.load([:hold(9999, 1h)]) fails :outside_sensor_range(0)
  status = rig.tick()
  expect status.cooler and status.setpoint == 180 and status.elapsed / 1m == 63
}

test "the profile goes on while a rig is switched off" {
  var rig = rig_running(:cooler, settings)
  rig.switch_off()
  wait(1h)
  expect rig.tick().elapsed / 1m == 63
}

test "neither loading nor switching off puts the alarm off" {
  Probe.probe = :reads(300)
  var rig = holding_at_180()
  expect rig.tick().alarm is none
  wait(29m)
  if each(true, false) { rig.load([:hold(170, 1h)]) } else { rig.switch_off() }
  expect rig.tick().alarm is none
  wait(1m)
  expect rig.tick().alarm == :too_warm
}

test "heating goes on inside the hysteresis after a load, but not after switching off" {
  Probe.probe = :reads(176)
  var rig = holding_at_180()
  expect rig.tick().heater
  Probe.probe = :reads(179)
  rig.load([:hold(180, 1h)])
  expect rig.tick().heater
  rig.switch_off()
  expect not rig.tick().heater and not Relays.heater
}

test "a probe that doesn't answer raises the alarm, until it's back" {
  Probe.temperature = 180
  Probe.probe = each(:silent, :reads(-1270))
  var rig = holding_at_180()
  expect rig.tick().alarm is none
  wait(29m)
  expect rig.tick().alarm is none
  wait(1m)
  expect rig.tick().alarm == :no_reading
  Probe.probe = :working
  expect rig.tick().alarm is none
}

test "the profile and the alarm's delay go on while the board is failing" {
  Relays.stuck = each(Relay.all)
  var rig = holding_at_180()
  expect rig.tick() fails :may_be_on
  wait(30m)
  Relays.stuck = none
  status = rig.tick()
  expect status.alarm == :too_warm and status.elapsed / 1m == 30
}

test "a soak counts while the board is failing, and while the rig is switched off" {
  Probe.probe = :reads(20)
  Relays.stuck = each(Relay.all)
  var rig = Rig.new(settings, [:soak(20, 4h, 0s)])
  expect rig.tick() fails :may_be_on
  wait(1h)
  expect rig.tick() fails :may_be_on
  expect rig.last_status is some(status) and status.elapsed / 1m == 60

  Relays.stuck = none
  rig.switch_off()
  wait(1h)
  expect rig.tick().elapsed / 1m == 120
}

test "beer that strays at a tick when the board fails stops a soak's count" {
  Probe.probe = :reads(20)
  var rig = Rig.new(settings, [:soak(20, 4h, 0s)])
  expect not rig.tick().is_waiting
  wait(1h)
  Probe.probe = :reads(31)
  Relays.set.answer_next(:failed)
  expect rig.tick() fails :both_off
  expect rig.last_status?.is_waiting == true
  wait(1h)
  Probe.probe = :reads(20)
  expect rig.tick().elapsed == 0s
}

test "a cold crash raises no alarm, and is cold for all of its soak" {
  var rig = Rig.new(Settings { ..settings, min_off_time: 5m }, [
    :hold(200, 1h),
    :soak(20, 4h, 10h),
    :ramp(20, 60, 4h),
  ])

  var cold_since: MonotonicTime? = none
  for _ in 0..24h / 5m {
    status = rig.tick()
    expect status.alarm is none
    if cold_since is none and status.temperature is some(tenths) and tenths <= 30 {
      cold_since = Clock.monotonic()
    }

    if status.step == 2 { break }
    wait(5m)
  }

  expect rig.last_status?.step == 2
  expect cold_since is some(since) and 4h <= Clock.monotonic() - since <= 4h + 5m
}
