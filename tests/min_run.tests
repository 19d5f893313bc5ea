// Runs a controller and a rig whose compressor has a minimum run time.
import fermenter { Controller, Probe, Relays, Rig, Settings, Span, Status, Step }
import random
import sim
import ./helpers { at, wait }

const settings = Settings { sensor_min: -550, sensor_max: 1250, min_off_time: 5m, min_run_time: 3m }

type Doing = idle | heating | cooling | waiting(Duration)

fn doing(status: Status) -> Doing {
  match (status.heater, status.cooler, status.cooling_wait) {
    (false, false, none) => :idle
    (true, false, none) => :heating
    (false, true, none) => :cooling
    (false, false, some(wait)) => :waiting(wait)
    else => panic("the status does two things at once")
  }
}

fn tick(edit controller: Controller, time: Duration, reading: Int?) -> Doing {
  doing(controller.step(at(time), reading))
}

fn cooling_since(start: Duration) -> Controller {
  var controller = Controller.new(settings, [:hold(180, 96h)], at(0s))
  expect tick(edit controller, start, 184) == :cooling
  controller
}

test "each run lasts its minimum time, and the off-time counts from the real stop" {
  var controller = cooling_since(5m)
  expect tick(edit controller, 5m + 10s, 180) == :cooling
  expect tick(edit controller, 7m + 59s, 179) == :cooling
  expect tick(edit controller, 8m, 180) == :idle
  expect tick(edit controller, 10m, 184) == :waiting(3m)
  expect tick(edit controller, 12m + 59s, 184) == :waiting(1s)
  expect tick(edit controller, 13m, 184) == :cooling
  expect tick(edit controller, 13m + 10s, 180) == :cooling
}

test "a minimum run includes its first instant and not its last" {
  var controller = cooling_since(5m)
  expect tick(edit controller, 5m, 180) == :cooling
  expect tick(edit controller, 8m - 1us, 180) == :cooling
  expect tick(edit controller, 8m, 180) == :idle
}

test "after its minimum run, the cooler goes on until the setpoint" {
  var controller = cooling_since(5m)
  expect tick(edit controller, 6m, 180) == :cooling
  expect tick(edit controller, 8m, 181) == :cooling
  expect tick(edit controller, 20m, 181) == :cooling
  expect tick(edit controller, 21m, 180) == :idle
}

test "heating waits for the minimum run, and then only starts beyond the hysteresis" {
  (reading, expected) = each((170, Doing.heating), (177, Doing.idle))
  var controller = cooling_since(5m)
  expect tick(edit controller, 6m, 170) == :cooling
  expect tick(edit controller, 8m, reading) == expected
}

test "a new profile neither ends a minimum run nor restarts it" {
  var controller = Controller.new(settings, [:hold(180, 96h)], at(0s))
  expect tick(edit controller, 1m, 184) == :waiting(4m)
  expect tick(edit controller, 5m, 184) == :cooling
  controller.load([:hold(210, 1h)], at(6m))
  status = controller.step(at(7m), 184)
  expect status.setpoint == 210 and doing(status) == :cooling
  expect tick(edit controller, 8m, 184) == :heating
}

test "a new step neither ends a minimum run nor restarts it" {
  var controller = Controller.new(settings, [:hold(180, 6m), :hold(210, 1h)], at(0s))
  expect tick(edit controller, 5m, 184) == :cooling
  status = controller.step(at(7m), 184)
  expect status.step == 1 and doing(status) == :cooling
  expect tick(edit controller, 8m, 184) == :heating
}

test "there's no minimum run unless it's given" {
  plain = Settings { sensor_min: -550, sensor_max: 1250, min_off_time: 5m }
  var controller = Controller.new(plain, [:hold(180, 96h)], at(0s))
  expect plain.min_run_time == 0s
  expect tick(edit controller, 5m, 184) == :cooling
  expect tick(edit controller, 5m + 10s, 180) == :idle
  expect tick(edit controller, 10m, 184) == :waiting(10s)
}

test "a missing or impossible reading ends a minimum run" {
  var controller = cooling_since(5m)
  expect tick(edit controller, 6m, each(none, -551, 1251)) == :idle
  expect tick(edit controller, 7m, 180) == :idle
  expect tick(edit controller, 7m, 184) == :waiting(4m)
}

test "a start that's wrongly dated far ahead doesn't keep the cooler on" {
  var controller = cooling_since(600m)
  expect tick(edit controller, 6m, 181) == :cooling
  expect tick(edit controller, 7m, 180) == :idle
}

test "a minimum run lets go at a tick that's earlier than any tick or load before it" {
  var controller = cooling_since(5m)
  if each(true, false) {
    expect tick(edit controller, 7m, 180) == :cooling
  } else {
    controller.load([:hold(180, 1h)], at(7m))
  }

  expect tick(edit controller, 7m - 1us, 170) == :heating
}

test "a minimum run still applies after an early tick that left the cooler on" {
  var controller = cooling_since(5m)
  expect tick(edit controller, 1m, 181) == :cooling
  expect tick(edit controller, 7m, 180) == :cooling
  expect tick(edit controller, 8m, 180) == :idle
}

test "a run that starts while the clock is catching up counts from its own tick" {
  var controller = Controller.new(settings, [:hold(180, 96h)], at(0s))
  expect tick(edit controller, 600m, 180) == :idle
  expect tick(edit controller, 598m, 184) == :cooling
  expect tick(edit controller, 600m, 180) == :cooling
  expect tick(edit controller, 601m, 180) == :idle
}

test "a minimum run lets go of beer that falls by more than a degree while the clock is stuck" {
  var controller = cooling_since(5m)
  expect tick(edit controller, 6m, 180) == :cooling
  expect tick(edit controller, 6m, 170) == :cooling
  expect tick(edit controller, 6m, 169) == :heating
}

test "the fall counts from the first usable reading at that time, even across a load" {
  var controller =
    Controller.new(Settings { ..settings, min_off_time: 0s }, [:hold(180, 96h)], at(0s))
  expect tick(edit controller, 5m, each(none, 1251)) == :idle
  expect tick(edit controller, 5m, 184) == :cooling
  expect tick(edit controller, 5m, 190) == :cooling
  controller.load([:hold(180, 1h)], at(5m))
  expect tick(edit controller, 5m, 174) == :cooling
  expect tick(edit controller, 5m, 173) == :heating
}

test "beer that falls while the clock is stuck is still cooled to the setpoint, and the run goes on" {
  var controller = cooling_since(5m)
  expect tick(edit controller, 6m, 250) == :cooling
  expect tick(edit controller, 6m, 181) == :cooling
  expect tick(edit controller, 7m, 180) == :cooling
}

test "a clock that's only coarse doesn't end a minimum run" {
  var controller = cooling_since(5m)
  for (time, reading) in [(5m, 180), (6m, 172), (6m, 165), (7m, 160)] {
    expect tick(edit controller, time, reading) == :cooling
  }

  expect tick(edit controller, 8m, 160) == :heating
}

test "beer that a minimum run overcools still raises the alarm" {
  var controller =
    Controller.new(Settings { ..settings, min_run_time: 2h }, [:hold(180, 96h)], at(0s))
  expect tick(edit controller, 5m, 184) == :cooling
  expect controller.step(at(10m), 169).alarm is none
  status = controller.step(at(40m), 160)
  expect status.alarm == :too_cold and status.cooler
}

test "switching off or a missed command ends a minimum run, and the next is whole" with fermenter {
  sim.set_max_delay(0ms)
  Probe.probe = :reads(184)
  var rig = Rig.new(settings, [:hold(180, 96h)])
  expect doing(rig.tick()) == :waiting(5m)
  wait(5m)
  expect doing(rig.tick()) == :cooling and Relays.cooler

  wait(1m)
  if each(true, false) {
    rig.switch_off()
  } else {
    Relays.set.answer_next(:failed)
    expect rig.tick() fails :both_off
  }

  expect not Relays.cooler
  wait(1m)
  expect doing(rig.tick()) == :waiting(4m) and not Relays.cooler

  wait(4m)
  expect doing(rig.tick()) == :cooling and Relays.cooler
  Probe.probe = :reads(180)
  wait(2m + 59s)
  expect doing(rig.tick()) == :cooling and Relays.cooler
  wait(1s)
  expect doing(rig.tick()) == :idle and not Relays.cooler
  expect Relays.switches.all(switch => switch.relay is :cooler)
}

// How long each of the compressor's runs lasts in a week's ale, with a tick every 10 seconds and a
// probe that's out by up to three tenths.
fn runs_in_a_week(min_run_time: Span) -> List<Duration> {
  ale: List<Step> = [:hold(180, 96h), :ramp(180, 210, 24h), :hold(210, 48h)]
  var controller = Controller.new(Settings { ..settings, min_run_time }, ale, at(0s))
  var noise = random.new(1), beer_thousandths = 18_000
  var runs = List<Duration>(), run = 0s
  for ticks in 0..168h / 10s {
    status = controller.step(at(ticks * 10s), beer_thousandths / 100 + noise.below(7) - 3)
    expect status.alarm is none

    beer_thousandths += 1
    if status.heater { beer_thousandths += 6 }
    if status.cooler {
      beer_thousandths -= 10
      run += 10s
    } else if run > 0s {
      runs.push(replace(edit run, 0s))
    }
  }

  runs
}

test "a noisy probe runs the compressor in short bursts, unless it has a minimum run time" {
  without_minimum = runs_in_a_week(0s)
  with_minimum = runs_in_a_week(3m)
  expect without_minimum.count(run => run < 2m) > without_minimum.size / 2
  expect with_minimum.min() == 3m and with_minimum.size < without_minimum.size
}
