// What the other test files share.
import fermenter { Probe, Relay, Relays, Rig, Settings }
import tasks

with fermenter

// The time this long after the controllers in the tests start.
pub fn at(offset: Duration) -> MonotonicTime { MonotonicTime.distant_past() + 24h + offset }

pub fn wait(time: Duration) { expect tasks.sleep(time) is :woke }

// A rig that holds the fake's beer at 18.0. It has waited out its first off-time, and has just
// ticked with this relay on.
pub fn rig_running(relay: Relay, settings: Settings) -> Rig {
  Probe.temperature = if relay is :heater { 100 } else { 200 }
  var rig = Rig.new(settings, [:hold(180, 100h)])
  expect not rig.tick().cooler
  wait(settings.min_off_time)
  status = rig.tick()
  expect status.heater == (relay is :heater) and status.cooler == (relay is :cooler)
  expect Relays.heater == status.heater and Relays.cooler == status.cooler
  rig
}
