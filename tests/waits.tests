// Runs a rig with devices that are slow to answer, and in tasks that have been canceled.
import fermenter { Probe, Relay, Relays, Rig, Settings }
import sim
import tasks
import ./helpers { rig_running }

with fermenter

const settings = Settings { sensor_min: -550, sensor_max: 1250, min_off_time: 3m }

type SlowProbe { delay: Duration }

SlowProbe is Probe {
  fn read(self) -> Probe.read {
    if tasks.sleep(@delay) is not :woke { return :failed }
    Probe.read()
  }
}

// A board that takes this long to act on each command for one of its relays.
type SlowBoard { relay: Relay, delay: Duration }

SlowBoard is Relays {
  fn set(self, relay: Relay, is_on: Bool) -> Relays.set {
    if relay == @relay and tasks.sleep(@delay) is not :woke { return :failed }
    Relays.set(relay, is_on)
  }
}

test "a relay that hangs doesn't keep a canceled task from switching the other off" {
  (running, hung) = each((Relay.cooler, Relay.heater), (Relay.heater, Relay.cooler))
  is_ticking = each(false, true)
  var rig = rig_running(running, settings)
  with Relays = (SlowBoard { relay: hung, delay: 1h }) {
    _ = tasks.race(
      () => {
        if is_ticking {
          expect rig.tick() fails :may_be_on
        } else {
          expect tasks.sleep(1h) is :canceled
          expect rig.switch_off() fails :may_be_on
        }
      },
      () => tasks.sleep(1s),
    )
  }

  expect not Relays.heater and not Relays.cooler
}

// A new rig can't tell which relay is on, so the one that hangs may use up the time for both.
test "a canceled task that can't reach a relay left on by an earlier program says so" {
  Relays.cooler = true
  var rig = Rig.new(settings, [:hold(180, 100h)])
  with Relays = (SlowBoard { relay: :heater, delay: 1h }) {
    _ = tasks.race(
      () => {
        expect rig.tick() fails :may_be_on
        expect tasks.uncanceled(15s, () => rig.switch_off()) fails :may_be_on
      },
      () => tasks.sleep(1s),
    )
  }

  expect not Relays.cooler
}

test "long after a cancel, switching off needs time of its own, and says so if it has none" {
  var rig = rig_running(:cooler, settings)
  _ = tasks.race(
    () => {
      expect tasks.sleep(1h) is :canceled
      _ = tasks.uncanceled(1m, () => tasks.sleep(6s))
      expect rig.switch_off() fails :may_be_on
      tasks.uncanceled(10s, () => rig.switch_off())
    },
    () => tasks.sleep(1s),
  )

  expect not Relays.cooler
}

test "the probe gets 5 seconds to answer" {
  sim.set_max_delay(0ms)
  var rig = rig_running(:cooler, settings)
  with Probe = (SlowProbe { delay: 4999ms }) { expect rig.tick().cooler }
  with Probe = (SlowProbe { delay: 5001ms }) { expect rig.tick().temperature is none }
  expect not Relays.cooler
}

test "the board gets 5 seconds to answer" {
  sim.set_max_delay(0ms)
  relay = each(Relay.all)
  var rig = rig_running(:cooler, settings)
  with Relays = (SlowBoard { relay, delay: 4999ms }) { expect rig.tick().cooler }
  with Relays = (SlowBoard { relay, delay: 5001ms }) { expect rig.tick() fails :may_be_on }
}

test "a tick goes by the time when the probe answered" {
  var rig = Rig.new(settings, [:hold(180, 3s), :hold(200, 1h)])
  with Probe = (SlowProbe { delay: 4s }) { expect rig.tick().step == 1 }
}
