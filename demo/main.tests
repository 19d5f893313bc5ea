import fermenter { Probe, Rig }
import system { FakeLog, FakeStdout }
import tasks

// This is how to try a profile of your own. Time is simulated in a test, so the days pass at once.
test "the fermenter can keep up with the ale's profile" with fermenter {
  Probe.temperature = 180
  Probe.drift_rate = 3
  var rig = Rig.new(settings, ale)
  loop {
    status = rig.tick()
    expect status.alarm is none
    if status.step is none { break }
    _ = tasks.sleep(5m)
  }

  expect 17 <= Probe.temperature <= 23
}

test "a weak cooler falls behind in the cold crash" with fermenter {
  Probe.temperature = 180
  Probe.cooling_rate = 5
  var rig = Rig.new(settings, ale)
  loop {
    status = rig.tick()
    if status.alarm is not none or status.step is none {
      expect status.alarm == :too_warm and status.step == 3
      break
    }

    _ = tasks.sleep(5m)
  }
}

test "the demo reports the loose probe, and finishes the profile" {
  var stdout = FakeStdout.new()
  code = with Console = edit stdout, Log = FakeLog.new() { main() }
  printed = stdout.out.utf8_lossy()
  expect code == 0
  expect printed.contains("day 2 06:30  step 1  setpoint  18.0°  beer     ?  ALARM: no_reading\n")
  expect printed.ends_with("day 9 00:00  ended   setpoint   2.0°  beer   2.4°\n")
}
