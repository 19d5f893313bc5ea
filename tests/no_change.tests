// Runs a controller and a rig whose probe keeps giving the same reading.
import fermenter { Probe, Rig, Settings }
import sim
import tasks

const settings = Settings { sensor_min: -550, sensor_max: 1250, min_off_time: 5m, min_run_time: 3m }

fn wait(time: Duration) { expect tasks.sleep(time) is :woke }

test "a frozen probe raises an alarm before the beer is 5 degrees out" with fermenter {
  sim.set_max_delay(0ms)
  Probe.temperature = 180
  Probe.probe = :reads(each(175, 185))
  var rig = Rig.new(settings, [:hold(180, 96h)])
  while rig.tick().alarm is none {
    expect 130 < Probe.temperature < 230
    wait(1m)
  }
}
