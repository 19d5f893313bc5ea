// Runs a rig against a slow and unreliable board, and judges it by what the relays really did.
import fermenter { Controller, Probe, Relay, Relays, Rig, Settings, Step }
import sim
import tasks

with fermenter

const settings = Settings { sensor_min: -550, sensor_max: 1250, min_off_time: 10s }

type Outcome = prompt | slow | too_slow | lost | unconfirmed | hung
type Seconds = Int where 0 <= it <= 12

table Action | usable_reading: Int? {
  cold       | 100
  right      | 180
  warm       | 184
  very_warm  | 300
  unplugged  | none
  switch_off | none
  reload     | none
}

// Gives each command the next of its outcomes, and works properly once those have run out. A
// command that has hung takes effect just before the next prompt one, and its relay fails until
// then.
type UnreliableBoard { outcomes: List<Outcome>, hung: List<(Relay, Bool)> = [] }

UnreliableBoard is Relays {
  fn set(edit self, relay: Relay, is_on: Bool) -> Relays.set {
    outcome = @outcomes.pop() else Outcome.prompt
    if outcome is :prompt {
      while @hung.pop() is some((late, state)) { _ = Relays.set(late, state) }
    }

    if @hung.any(command => command.0 == relay) { return :failed }
    match outcome {
      :prompt => Relays.set(relay, is_on)
      :slow => {
        _ = tasks.sleep(4s)
        Relays.set(relay, is_on)
      }
      :too_slow => {
        answer = Relays.set(relay, is_on)
        _ = tasks.sleep(1m)
        answer
      }
      :lost => :failed
      :unconfirmed => {
        _ = Relays.set(relay, is_on)
        :failed
      }
      :hung => {
        @hung.push((relay, is_on))
        :failed
      }
    }
  }
}

fn act(edit rig: Rig, action: Action) {
  Probe.probe = match action {
    :switch_off => return rig.switch_off()
    :reload => return rig.load([:hold(180, 1h)])
    else => :reads(action.usable_reading else -1270)
  }

  status = rig.tick()

  // The fake is reached through Probe, since Relays may be the UnreliableBoard.
  expect status.heater == Probe.heater and status.cooler == Probe.cooler
}

test "no fault of the board gets both relays on, or restarts the compressor early" (
  actions: List<(Seconds, Action)>,
  outcomes: List<Outcome>,
  run_seconds: Seconds,
) {
  var rig = Rig.new(Settings { ..settings, min_run_time: run_seconds * 1s }, [:hold(180, 1h)])
  var last_stop = Clock.monotonic()

  // Faults begin with the cooler running, since few runs would get that far otherwise.
  act(edit rig, :warm)
  _ = tasks.sleep(10s)
  act(edit rig, :warm)
  expect Relays.cooler

  with Relays = (UnreliableBoard { outcomes }) {
    for (seconds, action) in actions {
      _ = tasks.sleep(seconds * 1s)
      act(edit rig, action) catch _ {}
    }
  }

  // Once the board works again, so does the rig.
  act(edit rig, :warm)
  _ = tasks.sleep(10s)
  act(edit rig, :warm)
  expect Relays.cooler

  var relays_on = 0
  for switch in Relays.switches {
    relays_on += if switch.is_on { 1 } else { -1 }
    expect relays_on <= 1
    if switch.relay is :heater { continue }
    if switch.is_on { expect switch.time - last_stop >= 10s } else { last_stop = switch.time }
  }
}

test "only switching off or a fault cuts a run short, and none drags on" (
  actions: List<(Seconds, Action)>,
  outcomes: List<Outcome>,
) {
  sim.set_max_delay(0ms)
  var rig = Rig.new(Settings { ..settings, min_run_time: 20s }, [:hold(180, 1h)])
  act(edit rig, :warm)
  _ = tasks.sleep(10s)
  act(edit rig, :warm)

  // The time of the tick that started the cooler, if nothing has told it to stop since.
  var started: MonotonicTime? = Clock.monotonic()
  var readings: List<(MonotonicTime, Int)> = [(Clock.monotonic(), 184)]

  with Relays = (UnreliableBoard { outcomes }) {
    for (seconds, action) in actions {
      _ = tasks.sleep(seconds * 1s)
      now = Clock.monotonic()
      if action.usable_reading is some(tenths) { readings.push((now, tenths)) }
      act(edit rig, action) catch _ {
        started = none
        continue
      }

      // Ticks that are no seconds apart look like a clock that has stuck.
      at_once = readings.filter(reading => reading.0 == now)
      has_fallen = at_once is [(_, first), .., (_, latest)] and first - latest > 10
      is_due = started is some(start) and now - start < 20s and not has_fallen
      match action {
        :cold | :right => expect Probe.cooler == is_due
        :warm | :very_warm => if started is not none { expect Probe.cooler }
        :unplugged | :switch_off => expect not Probe.cooler
        :reload => continue
      }

      started = if Probe.cooler { started else now } else { none }
    }
  }
}

data Reset { heater: Bool, cooler: Bool }

// Resets before a command whenever the next of its `resets` says so, and then fails that command.
// `off_since` is when it confirmed the cooler's latest stop, unless it has reset since.
type ResettingBoard { resets: List<Reset?>, off_since: MonotonicTime? }

ResettingBoard is Relays {
  fn set(edit self, relay: Relay, is_on: Bool) -> Relays.set {
    if @resets.pop() is some(some(reset)) {
      Probe.heater = reset.heater
      Probe.cooler = reset.cooler
      @off_since = none
      return :failed
    }

    now = Clock.monotonic()
    if relay is :cooler and is_on {
      expect @off_since is some(since) and now - since >= 10s
    } else if relay is :cooler and (Probe.cooler or @off_since is none) {
      @off_since = now
    }

    Relays.set(relay, is_on)
  }
}

test "whenever the board resets, the cooler waits until it's been confirmed off for the off-time" (
  actions: List<(Seconds, Action)>,
  resets: List<Reset?>,
) {
  var rig = Rig.new(settings, [:hold(180, 1h)])
  off_since = Clock.monotonic()
  act(edit rig, :right)
  _ = tasks.sleep(10s)

  with Relays = (ResettingBoard { resets, off_since }) {
    for (seconds, action) in actions {
      _ = tasks.sleep(seconds * 1s)
      act(edit rig, action) catch _ {}
    }
  }

  // Once the board works again, so does the rig.
  act(edit rig, :warm)
  _ = tasks.sleep(10s)
  act(edit rig, :warm)
  expect Relays.cooler
}

test "beer that a stuck heater overheats raises the alarm, and the profile can still be followed" {
  Probe.temperature = 170
  var rig = Rig.new(settings, [:hold(180, 2h), :hold(180, 96h)])
  expect rig.tick().heater
  Relays.stuck = :heater
  _ = tasks.sleep(2h)
  expect rig.tick() fails :may_be_on
  _ = tasks.sleep(1h)
  expect rig.tick() fails :may_be_on

  status = rig.last_status
  expect status?.alarm == :too_warm
  expect status?.temperature == 230 and status?.step == 1
}

type Reading = Int where 150 <= it <= 210

test "no fault of the board hides or changes what's reported about the beer and the profile" (
  has_soak: Bool,
  ticks: List<(Seconds, Reading?)>,
  outcomes: List<Outcome>,
) {
  sim.set_max_delay(0ms)
  impatient = Settings { ..settings, alarm_after: 15s }
  var steps: List<Step> = [:hold(180, 20s), :ramp(180, 190, 40s)]
  if has_soak { steps.insert(1, :soak(165, 10s, 20s)) }
  var rig = Rig.new(impatient, steps)
  var controller = Controller.new(impatient, steps, Clock.monotonic())

  with Relays = (UnreliableBoard { outcomes }) {
    for (seconds, reading) in ticks {
      _ = tasks.sleep(seconds * 1s)
      Probe.probe = if reading is some(tenths) { :reads(tenths) } else { :silent }
      expected = controller.step(Clock.monotonic(), reading)
      _ = rig.tick() catch _ {}
      status = rig.last_status
      expect status?.elapsed == expected.elapsed and status?.step == expected.step
      expect status?.setpoint == expected.setpoint and status?.temperature == expected.temperature
      expect status?.alarm == expected.alarm and status?.is_waiting == expected.is_waiting
      expect status?.left_in_step == expected.left_in_step
    }
  }
}
