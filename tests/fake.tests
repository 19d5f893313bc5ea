// Tests the fake that the package ships. Its users' tests rely on it, as the rig's do.
import fermenter { Probe, Relay, Relays }
import ./helpers { wait }

with fermenter

test "the fake's beer warms and cools at its rates, however often it's read" {
  Probe.drift_rate = 2
  expect Relays.set(:heater, true) is :done
  for _ in 0..60 {
    wait(1m)
    _ = Probe.read()
  }

  expect Probe.temperature == 222
  expect Relays.set(:heater, false) is :done and Relays.set(:cooler, true) is :done
  wait(2h + 1m)
  expect Probe.read() == :tenths(186)
}

test "the fake's beer keeps its temperature until a relay is on" {
  wait(10h)
  expect Probe.read() == :tenths(200)
}

test "the fake's rates are separate, and less than a tenth isn't lost on the way down" {
  Probe.heating_rate = 7
  Probe.cooling_rate = 3
  Probe.drift_rate = -1
  expect Relays.set(:cooler, true) is :done
  for _ in 0..120 {
    wait(1m)
    _ = Probe.read()
  }

  expect Probe.temperature == 192
  expect Relays.set(:cooler, false) is :done and Relays.set(:heater, true) is :done
  wait(1h + 1m)

  // The time since the last call counts as heated, though the heater is off by the next reading.
  expect Relays.set(:heater, false) is :done
  expect Probe.read() == :tenths(198)
}

test "the fake's probe can be silent or wrong, while the beer goes on changing" {
  Probe.drift_rate = 10
  Probe.probe = :silent
  expect Probe.read() is :failed
  wait(1h)
  Probe.probe = :reads(-1270)
  expect Probe.read() == :tenths(-1270)
  Probe.probe = :working
  expect Probe.read() == :tenths(210)
}

test "the fake's stuck relay stays as it is and fails every command, and the other works" {
  (stuck, other) = each((Relay.heater, Relay.cooler), (Relay.cooler, Relay.heater))
  was_on = each(false, true)
  expect Relays.set(stuck, was_on) is :done
  Relays.stuck = stuck
  expect Relays.set(stuck, each(false, true)) is :failed
  expect Relays.set(other, true) is :done
  expect (Relays.heater, Relays.cooler)
    == if stuck is :heater { (was_on, true) } else { (true, was_on) }
}

// A fake with an interlock of its own would hide a program that has none.
test "the fake lists each change with its time, and lets both relays be on" {
  start = Clock.monotonic()
  commands: List<(Relay, Bool)> = [
    (:heater, false),
    (:heater, true),
    (:heater, true),
    (:cooler, true),
    (:heater, false),
  ]
  for (relay, is_on) in commands {
    expect Relays.set(relay, is_on) is :done
    wait(1m)
  }

  expect Relays.switches.map(switch => ((switch.time - start) / 1m, switch.relay, switch.is_on))
    == [(1, :heater, true), (3, :cooler, true), (4, :heater, false)]
}
