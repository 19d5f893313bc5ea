# fermenter
A Stet package that takes a fermenter through a schedule of holds, ramps and soaks, by switching a heater and a cooler. It keeps the compressor off for a minimum time after each stop, can keep it on for one after each start, and reports the running step and any beer that stays outside its band.

Add it to your program with `stet add FOLDER brew/fermenter`, where FOLDER is this one. demo/main.stet is a whole program to start from, which `stet run demo/main.stet` builds and runs.

## Stepping a controller
A `Controller` only computes. Give it the present time and a reading, and set your relays as it says. Temperatures are in tenths of a degree, in whichever scale your probe uses.

```stet file=src/stepping.tests
import brew/fermenter { Controller, Settings, Step }

const settings = Settings { sensor_min: -550, sensor_max: 1250, min_off_time: 5m }
const ale: List<Step> = [:hold(180, 96h), :ramp(180, 210, 24h), :hold(210, 48h)]

test "warm beer is cooled once the compressor has rested" {
  start = Clock.monotonic()
  var controller = Controller.new(settings, ale, start)
  expect controller.step(start + 1m, 195).cooling_wait == 4m
  expect controller.step(start + 5m, 195).cooler
}
```

| Setting | What it is |
|-|-|
| `sensor_min`, `sensor_max` | The sensor's range, including both ends. Any other reading, or `none`, turns both relays off. |
| `min_off_time` | How long the compressor stays off after a stop. Start-up counts as one. |
| `min_run_time` (0s) | How long the compressor stays on after a start, even if that overcools the beer. See below. |
| `hysteresis` (3) | Heating or cooling starts further than this from the setpoint, and ends at the setpoint, unless a minimum run is still going. |
| `band` (10), `alarm_after` (30m) | The alarm is on once the beer has been further than `band` from the setpoint, or unmeasured, for this long. A soak's travel time stretches the band, as below. |
| `no_change_after` (2h) | The alarm is `:no_change` once a relay has been on for this long with exactly the same reading. Zero turns that off. See below. |

| Status | What it is |
|-|-|
| `heater`, `cooler` | Whether each relay should be on. |
| `cooling_wait` | The time until the compressor can start, if a call for cooling is waiting. |
| `temperature`, `setpoint` | The reading, if it was usable, and what the profile asks for. |
| `step` | The running step's index, from 0. After the last step it's `none`, and the last temperature is held. |
| `left_in_step` | The time that the running step still has to count, or `none` after the last step. |
| `is_waiting` | Whether a soak is running and the beer isn't at its temperature. |
| `elapsed` | How far into the profile this tick is. It leaves out the time that a soak didn't count. |
| `alarm` | `:too_warm`, `:too_cold`, `:no_reading`, `:no_change` or `none`. |

`load` replaces the profile, and keeps the off-time, a minimum run and the alarms' delays running. To carry on after a restart, save `status.elapsed` and pass it to `new` or `load` as `elapsed`. Both refuse a profile that's empty, or has a temperature outside the sensor's range or a soak of no duration.

## A frozen probe
A probe that sticks just off the setpoint keeps a relay on for good, while the beer seems to be inside its band. So the alarm is `:no_change` once every tick for `no_change_after` has had the same relay on and exactly the same reading. Another reading, or that relay going off, restarts the count, even if a Rig only switched it off for a missed command. A new step or profile doesn't. The other alarms outrank it, and **it switches nothing,** so someone has to act on it.

**A probe that jitters isn't noticed,** even if that's only by a tenth. **A weak heater or cooler can raise it too,** with a sound probe, if it can't move the beer by a tenth in that time. So can one that just keeps pace with the room or the yeast. The count goes by the relay that each tick asks for, so one that's stuck on and no longer asked for is only reported by the Rig's failures.

## A minimum run time
Short bursts wear a compressor out, and a noisy probe can cause hundreds in a week. With `min_run_time: 3m`, the cooler stays on for 3 minutes from the tick that started it, even if the beer reaches the setpoint or goes below it. Once that time is up, it stops at or below the setpoint as usual, and the off-time counts from that stop. A new step or a new profile neither ends the run nor restarts it.

**The price is overcooling.** The beer can end up below the setpoint by as much as your cooler takes off in that time, plus a tick. Heating waits until the cooler stops, even if a new step wants the beer warmer. If the beer is then beyond the hysteresis, the heater comes on to undo the cooling. If it's outside the band, that counts toward the alarm and pauses a soak. Nothing limits how cold a minimum run can get it, short of the sensor's range, so keep the time short for a small batch or a strong cooler.

**What cuts it short.** A reading that's missing or outside the sensor's range stops the cooler at once. So does switching a Rig off, or a missed command. The next start gets a whole new minimum run.

**A wrong clock.** The minimum run doesn't keep the cooler on at a tick that's dated earlier than a time already given, to a tick or a load. And when successive ticks have the same time, it doesn't keep the cooler on at one that reads more than 1.0 below the first usable reading among them, since beer can't cool that fast. A repeated time alone doesn't end a run, so a coarse clock will do.

## Soaks
Holds and ramps go by the clock. `:soak(temperature, duration, travel_time)` sets the relays as a hold does, but its time only counts while the beer is *there*, which means that the reading is usable and within `band` of that temperature. This cold crash is cold for a full 48 hours, and the beer gets 30 hours to cool:

```stet file=src/soaks.tests
import brew/fermenter { Controller, Settings, Step }

const settings = Settings { sensor_min: -550, sensor_max: 1250, min_off_time: 5m }
const crash: List<Step> = [:hold(200, 48h), :soak(20, 48h, 30h), :hold(60, 24h)]

test "a cold crash counts from when the beer is cold" {
  start = Clock.monotonic()
  var controller = Controller.new(settings, crash, start)
  expect controller.step(start + 48h, 200).is_waiting
  expect controller.step(start + 60h, 110).alarm is none
  expect controller.step(start + 73h, 30).left_in_step == 48h
  expect controller.step(start + 74h, 25).left_in_step == 47h
}

test "a brewer moves on from a soak that the beer can't reach" {
  start = Clock.monotonic()
  var controller = Controller.new(settings, crash, start)
  now = start + 100h
  status = controller.step(now, 55)
  if status.is_waiting and status.left_in_step is some(left) {
    controller.load(crash, now, elapsed: status.elapsed + left)
  }

  expect controller.step(now, 55).step == 2
}
```

**Counting.** The time between two ticks counts if the first reported the soak, the beer was there at both, and no profile was loaded between them. Otherwise the profile stands still, without limit, and keeps what it has counted. Time that's left over when a step ends carries into the following ones, but stops at the start of the next soak.

**The alarm.** When the profile runs into a soak from an earlier step, the beer is *on its way*, from the first tick that reports the soak. That ends for good at the first tick that finds the beer there, or that's at least the travel time later. Until then, the alarm's band covers everything from the end temperature of the step before to the soak's, plus `band` on each side. Any other reading, or none, raises the alarm as usual. A profile that's started or loaded in a soak, even at its first instant, gets no travel time for it.

**Moving on.** To skip the rest of a soak, load the same profile with `elapsed` at the soak's end, as above. A Rig's `load` does the same. If the next step is a soak too, it gets no travel time. If there's no next step, the soak's temperature is still held, so load a profile with one that the beer can reach.

## Driving hardware
A `Rig` also does the reading and switching, through the ports `Probe` and `Relays`. It switches one relay off before the other goes on, and counts the off-time from when the board confirms the stop. A minimum run counts from the tick, so it includes the time that the board takes to start the cooler. If the board misses a command, `tick` tries to switch both relays off, and then fails. Each reading and each command gets 5 seconds, as [below](#what-the-5-seconds-cover).

Every missed command, at a tick or while switching off, restarts the off-time, since the board may have reset with the cooler on. It counts from when the board next confirms that the cooler is off. **So a board that often misses commands can hold cooling up,** and for good if it misses one in every off-time.

A stuck relay fails every tick, just when the beer is most at risk. So take the alarm, and the `elapsed` that you save, from `rig.last_status`, which every tick sets. After a failure, its `heater` and `cooler` are only what was asked for.

`switch_off` also works in a task that has been canceled, but both commands then have to be done within 5 seconds of the cancel, or it fails with `:may_be_on`. They're sent one after the other, so a relay that hangs can use up the time for both. To give each its full time, write `tasks.uncanceled(15s, () => rig.switch_off())`, or call it outside that task, as below.

A Rig reads the clock, so the package's entry in your package.stet needs `may use Clock`. You provide the ports. Here they're files in a folder, in the formats that Linux uses for a DS18B20's temperature and a GPIO pin's value. This program needs `may edit hardware` in its limits:

```stet file=src/main.stet
import brew/fermenter { Probe, Relay, Relays, Rig, Settings, Step }
import cores
import error
import exec { Exec }
import io
import net { Net }
import sockets { SignalQueue }
import tasks

const settings = Settings { sensor_min: -550, sensor_max: 1250, min_off_time: 5m }
const ale: List<Step> = [:hold(180, 96h), :ramp(180, 210, 24h), :hold(210, 48h)]

fn main() {
  var rig = Rig.new(settings, ale)
  log = DroppingLog.open()
  with Probe, Relays = (Hardware {}) { run_and_switch_off(edit rig, log) }
}

// Ctrl-Z would suspend the program with a relay on, and `until_signal` can't catch it. So it goes
// to a queue instead, from before the first tick until the relays are off.
fn run_and_switch_off(edit rig: Rig, log: DroppingLog) {
  sockets.receive_signals([:tstp], ctrl_z => {
    tick_until_signal(edit rig, log, ctrl_z)
    rig.switch_off()
  })
}

// These four signals cancel the race, and Ctrl-Z wins it. Either way, the ticks are canceled.
fn tick_until_signal(edit rig: Rig, log: DroppingLog, ctrl_z: SignalQueue) {
  _ = sockets.until_signal([:int, :quit, :term, :hup], grace: 10s, () => {
    tasks.race(() => tick_until_canceled(edit rig, log), () => ctrl_z.next())
  })
}

fn tick_until_canceled(edit rig: Rig, log: DroppingLog) {
  while not tasks.is_canceled() {
    with Log = log { tick_and_report(edit rig) }
    _ = tasks.sleep(10s)
  }
}

// A tick that fails still sets `last_status`, so a stuck relay doesn't hide the alarm.
fn tick_and_report(edit rig: Rig) {
  _ = rig.tick() catch fault { Log.line("{fault}") }
  if rig.last_status?.alarm is some(alarm) { Log.line("alarm: {alarm}") }
}

// A call on a file that hangs would stop the whole program, so each is in `without_blocking`.
type Hardware {}

Hardware is Probe {
  fn read(self) -> Probe.read {
    contents = cores.without_blocking(() => io.read("hardware/probe")) catch _ { return :failed }
    thousandths = contents.trim().to_int() else return :failed
    :tenths(thousandths / 100)
  }
}

Hardware is Relays {
  fn set(self, relay: Relay, is_on: Bool) -> Relays.set {
    cores.without_blocking(() => write_pin(relay, is_on)) catch _ { return :failed }
    :done
  }
}

// A write that hangs keeps its lock, so no later command can overtake it.
fn write_pin(relay: Relay, is_on: Bool) {
  pin = io.open_to_write("hardware/{relay.name}", durable: false)
  pin.lock()
  pin.write_at(0, if is_on { "1" } else { "0" })
}

// The usual log waits for its reader, which would hold up the ticks. This one never does.
type DroppingLog { stream: net.ConnId }

fn DroppingLog.open() -> DroppingLog {
  :ok(stream) = Exec.standard_stream(:error) else fail error.other("can't open the log")
  DroppingLog { stream }
}

DroppingLog is Log {
  forward record, is_enabled

  fn line(self, line: LogLine) { _ = Net.write_some(@stream, "{line}\n") }
}
```

For real devices, put their own paths under /sys in the code and in the limits. Links to them from the folder are refused.

Ctrl-C, Ctrl-\\, Ctrl-Z, SIGTERM and SIGHUP each end this program with both relays off. While nobody is reading its log, as after Ctrl-S, lines are dropped or cut short, and it goes on ticking. An alarm that's still on is logged again at the next tick. Only print with `Log.line`, since other ways still wait for their reader. So does a log that goes to a file, if its disk hangs.

A Rig never reads the relays back, so it only knows what your provider answers. A provider whose board has reset must fail its next command, so that the compressor gets its off-time.

Nothing makes a program call `switch_off`. The relays stay as they are between ticks, and if the program ends without it, is killed, as by a second Ctrl-C, or is stopped by a signal that it can't catch, such as SIGSTOP. Only a cutout in the hardware can cover that.

### What the 5 seconds cover
They cover the Rig's wait for one answer from a provider. After that, a reading counts as missing and both relays are told to go off, and a command counts as missed. They're for each call and not the whole tick, which makes up to five.

- **They only interrupt a provider that's waiting,** as in a sleep or on a socket. A plain call on a file that hangs in the operating system stops the whole program, with the relays as they are, and signals go unanswered. So make such calls inside `cores.without_blocking`, in the provider itself, as above. Write a relay's file in place, since the rename in `io.save` can block even there. Each call that hangs keeps a thread until it ends, so the process may linger after it has switched off.
- **They don't call a write back.** One that has timed out may still switch its relay, at any time. Until it's over, a provider must not confirm any other command for that relay, or both relays could end up on. The lock above sees to that.
- **They can't switch off a relay whose own write hangs.** The other one is switched off and stays off, and every tick fails with `:may_be_on`. Once the write ends, the next command puts the relay right. If the program has ended by then, nothing does.

## Testing a profile without hardware
A test that says `with fermenter` gets a fake probe and relay board, on beer that warms and cools. Time is simulated, so days pass at once. Put this in the .tests file beside the program above:

```stet file=src/main.tests
test "the fermenter can keep up with the ale" with fermenter {
  Probe.temperature = 180
  Probe.heating_rate = 10  // tenths an hour
  var rig = Rig.new(settings, ale)
  for _ in 0..168h / 5m {
    expect rig.tick().alarm is none
    _ = tasks.sleep(5m)
  }
}
```

The fake can also have a faulty probe or a stuck relay, and it lists each switch. fermenter.fakes has its fields. Its beer only moves when a port is called, so read or set its temperature and rates right after a tick, and not after a sleep.

## What's proved
### A Controller
These hold for any settings, profile and readings, over any run of ticks and loads. A tick is a call of `step`, and a reading is usable if it's within the sensor's range.

The relays:
- The heater and the cooler are never on together.
- A tick with no usable reading turns both off.
- Each comes on when the beer is beyond the hysteresis. Only the off-time delays the cooler, and only a minimum run delays the heater.
- The heater is only on below the setpoint.
- The cooler is only on above the setpoint, except within the minimum run time of the tick that started it.
- The cooler never stops within that time, unless a tick has no usable reading, is dated earlier than a time already given, or reads more than 1.0 below the first usable reading among successive ticks with its time. At such a tick, the minimum run doesn't keep it on.
- The cooler never starts within the minimum off-time of a stop or of start-up. A wrong time in some other call can't shorten that. `cooling_wait` is the time that's left.

The profile:
- A profile is refused just when it's empty, or has a temperature outside the sensor's range or a soak of no duration. A refusal changes nothing.
- The step that's reported is the one that `elapsed` falls in, and `left_in_step` is the time to its end. After the last step, its end temperature is held.
- During a ramp, the setpoint is between its start and end temperatures, and on the straight line or less than a tenth behind it.
- `elapsed` follows the clock, but stops at the start of each soak. In a soak, it only counts the time between two successive ticks that both find the beer there, with no load between them.
- A soak never ends until all of its time has been counted that way, apart from any that you skip with `new` or `load`. The beer isn't measured between ticks, however far apart they are.
- `is_waiting` is true just when a soak is running and the beer isn't there.

The alarm:
- It's `:too_warm`, `:too_cold` or `:no_reading` just when every tick for at least `alarm_after` has found the beer outside its band or unmeasured. One reading inside restarts the delay, so a probe that misses every other reading can stall a soak and raise no alarm.
- The band is stretched just while the beer is on its way to a soak. If the beer never gets there, the delay starts by the first tick after the travel time. A dead probe's alarm isn't put off at all.
- Otherwise it's `:no_change` just when every tick for at least `no_change_after` has had the same relay on and the same reading, unless that setting is zero.

**These rules go by the times that you give, and a wrong clock raises no alarm.** A clock that stands still holds up the profile, a soak's count and travel time, the delays of all the alarms, and the off-time, so a cooler that stops stays off. It also holds up a minimum run, and the heating that waits for it, until the reading has fallen by more than 1.0. If the probe has frozen too, that never happens. One time that's far ahead moves the profile on, and can end a soak. Then, until the clock catches up, the profile and the alarms' delays stand still, and a cooler that stops stays off. So take your times from `Clock.monotonic()`, as a Rig does.

### A Rig
These hold for each call, whatever the probe and the board answer. That the calls add up over a whole run is only tested.
- `new` and `load` start the profile at `elapsed`, as of that call. If that's in a soak, it gets no travel time.
- `tick` gives its Controller the probe's answer and the time just after it. It only returns that status once the board has confirmed both relays' states. `last_status` has it even if the tick fails.
- `tick` fails just when the board misses a command. It then tries to switch both relays off, and only reports `:both_off` if the board confirmed that.
- A relay is only switched on if the Controller asked for it, after a usable reading, and right after the board has confirmed that the other is off.
- The off-time counts from after the board has confirmed the stop, and the cooler isn't switched on until it's over. Every missed command restarts it, from the next stop that the board confirms. Nothing else does, until the Controller has asked for the cooler again.
- A minimum run counts from the tick that started it, and carries on through a `load`. `switch_off` or a tick that fails ends it.
- `switch_off` and a failing board don't affect the profile, a soak's count or travel time, or the delay of `alarm_after`. `load` doesn't restart that delay either.
- The count toward `:no_change` restarts when the board confirms that its relay is off. Nothing else in a call does that, apart from the Controller's own step.
- After `switch_off`, heating only starts again beyond the hysteresis.

**These rules are about the commands that a Rig sends, and not what the relays do or how long they take.** They rely on a board that confirms truthfully, confirms nothing for a relay while an earlier command could still switch it, fails its next command after a reset, and isn't switched by anything else, such as your own code.

### Panics
Nothing in a Controller or a Rig can panic. Your own call can, if it passes a negative duration or a number outside its type, so check outside input with `Span.of`, `Tenths.of` and `Margin.of`. That's the only thing that's checked at run time.

## What's only tested
- That the Rig's calls add up over a whole run. It's compared with a bare Controller on generated runs, as the Controller is with a separate model.
- What the relays really do. The Rig is run against a board that's slow, loses commands, acts on them late and fails to confirm them, and never gets both relays on or restarts the compressor early. On that board, only switching off, a missed command, a bad reading or a fall of over 1.0 in no time cuts a minimum run short.
- That the compressor gets its off-time on a board that resets before any command, with its relays in any state.
- That each call gets 5 seconds, and that a canceled task can still switch off a relay that the Rig switched on, even if the other one hangs.
- That the program above switches off when its probe or its other relay hangs in the operating system, and that a late write doesn't put both relays on. test/hangs.py uses strace for that, and is skipped without it.
- That the program above ends with both relays off at each of those keys and signals, and that output that nobody reads doesn't hold it up.
- The settings' defaults, the failures' messages, the fake, the demo and the examples above. Nothing has been run on real hardware.
