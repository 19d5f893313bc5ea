# fermenter
This Stet package takes a fermenter through a *profile*, which is a schedule of temperatures, by switching a heater and a cooler. It rests the compressor after each stop, reports the running step, and raises an alarm when the beer strays.

**Read the [limits](#limits) before you trust it with a batch.** Nothing here has been run on real hardware.

## Running a fermenter
Create a program, with `FOLDER` set to this package's full path, and let the package read the clock:

```sh name=setup
stet new brewery tool empty
cd brewery
stet add "$FOLDER" brew/fermenter
echo '  may use Clock' >> package.stet
```

Save this as src/main.stet. Every 10 seconds its `Rig` *ticks*, which means that it reads the probe and sets both relays. It does that through the ports `Probe` and `Relays`, which you provide. Here they're files, in the formats that Linux uses for a DS18B20 probe and a GPIO pin. Temperatures are in tenths of a degree, in your probe's scale.

```stet file=src/main.stet
import cores
import error
import exec { Exec }
import io
import net { Net }
import sockets { SignalQueue }
import tasks
import brew/fermenter { Probe, Relay, Relays, Rig, Settings, Step }

const settings = Settings { sensor_min: -550, sensor_max: 1250, min_off_time: 5m }
const ale: List<Step> = [:hold(180, 96h), :ramp(180, 210, 24h), :hold(210, 48h)]

fn main() {
  var rig = Rig.new(settings, ale)
  log = DroppingLog.open()
  with Probe, Relays = (Hardware {}) { run_and_switch_off(edit rig, log) }
}

// Ctrl-Z would suspend the program with a relay on, and `until_signal` can't catch it. So it goes
// to a queue instead, from before the first tick until the relays are off.
fn run_and_switch_off(edit rig: Rig, log: DroppingLog) {
  sockets.receive_signals([:tstp], ctrl_z => {
    tick_until_signal(edit rig, log, ctrl_z)
    rig.switch_off()
  })
}

// These four signals cancel the race, and Ctrl-Z wins it. Either way, the ticks are canceled.
fn tick_until_signal(edit rig: Rig, log: DroppingLog, ctrl_z: SignalQueue) {
  _ = sockets.until_signal([:int, :quit, :term, :hup], grace: 10s, () => {
    tasks.race(() => tick_until_canceled(edit rig, log), () => ctrl_z.next())
  })
}

fn tick_until_canceled(edit rig: Rig, log: DroppingLog) {
  while not tasks.is_canceled() {
    with Log = log { tick_and_report(edit rig) }
    _ = tasks.sleep(10s)
  }
}

// A tick that fails still sets `last_status`, so a stuck relay doesn't hide the alarm.
fn tick_and_report(edit rig: Rig) {
  _ = rig.tick() catch fault { Log.line("{fault}") }
  if rig.last_status?.alarm is some(alarm) { Log.line("alarm: {alarm}") }
}

// A call on a file that hangs would stop the whole program, so each is in `without_blocking`.
type Hardware {}

Hardware is Probe {
  fn read(self) -> Probe.read {
    contents = cores.without_blocking(() => io.read("hardware/probe")) catch _ { return :failed }
    thousandths = contents.trim().to_int() else return :failed
    :tenths(thousandths / 100)
  }
}

Hardware is Relays {
  fn set(self, relay: Relay, is_on: Bool) -> Relays.set {
    cores.without_blocking(() => write_pin(relay, is_on)) catch _ { return :failed }
    :done
  }
}

// A write that hangs keeps its lock, so no later command can overtake it.
fn write_pin(relay: Relay, is_on: Bool) {
  pin = io.open_to_write("hardware/{relay.name}", durable: false)
  pin.lock()
  pin.write_at(0, if is_on { "1" } else { "0" })
}

// The usual log waits for its reader, which would hold up the ticks. This one never does.
type DroppingLog { stream: net.ConnId }

fn DroppingLog.open() -> DroppingLog {
  :ok(stream) = Exec.standard_stream(:error) else fail error.other("can't open the log")
  DroppingLog { stream }
}

DroppingLog is Log {
  forward record, is_enabled

  fn line(self, line: LogLine) { _ = Net.write_some(@stream, "{line}\n") }
}
```

Let the program use those files, make up a reading of 17.0, and start it:

```sh name=start
stet needs --fix
stet build
mkdir hardware
echo 17000 > hardware/probe
tmp/main
```

The beer is cold, so hardware/heater now holds `1`. Ctrl-C, Ctrl-\\, Ctrl-Z, SIGTERM and SIGHUP each end the program with both relays off. For real devices, put their own paths under /sys in the code and in package.stet, since links to them are refused.

## Profiles
A profile is a list of steps. After the last one, its end temperature is held.

| Step | What it does |
|-|-|
| `:hold(temperature, duration)` | It stays at one temperature. |
| `:ramp(from, to, duration)` | It moves evenly from one temperature to another. |
| `:soak(temperature, duration, travel_time)` | It's a hold whose time only counts while the beer is *there*, which means measured within `band` of its temperature. |

Holds and ramps go by the clock alone, whatever the beer does. A soak waits without limit, and keeps what it has counted. Time that's left over when a step ends carries into the following ones, up to the start of the next soak.

When the profile runs into a soak, the beer is *on its way*, from the first tick that reports the soak until one finds it there or the travel time is up. Meanwhile, the alarm's band is stretched to cover everything from the end temperature of the step before to the soak's, plus `band` on each side.

`load` replaces the profile, and keeps the off-time, a minimum run and the alarms' delays running. To carry on after a restart, save a status's `elapsed` and pass it to `new` or `load`. The program above doesn't, so it always starts from the first step.

## Settings and status
| Setting (default) | What it is |
|-|-|
| `sensor_min`, `sensor_max` | A reading is *usable* if it's within this range, including both ends. |
| `min_off_time` | The compressor stays off for this long after a stop. Start-up counts as one. |
| `min_run_time` (0s) | It stays on for this long after a start, so that a noisy probe can't wear it out with short bursts. |
| `hysteresis` (3) | Heating or cooling starts further than this from the setpoint, and ends at the setpoint. |
| `band` (10), `alarm_after` (30m) | The alarm is on once the beer has been further than `band` from the setpoint, or unmeasured, for this long. |
| `no_change_after` (2h) | The alarm is `:no_change` once the ticks have kept one relay on for this long with exactly the same reading, as a frozen probe makes them do. Zero turns that off. |

Each tick returns a `Status`. If the board misses a command, a Rig's `tick` tries to switch both relays off, and then fails with `:both_off`, or with `:may_be_on` if it couldn't. So take the alarm, and the `elapsed` that you save, from `rig.last_status`, which every tick sets.

| Status | What it is |
|-|-|
| `heater`, `cooler` | Whether each relay should be on. After a failure, they're only what was asked for. |
| `cooling_wait` | The time until the compressor can start, if a call for cooling is waiting. |
| `temperature`, `setpoint` | The reading, if it was usable, and what the profile asks for. |
| `step`, `left_in_step` | The running step's index, from 0, and the time that it still has to count. Both are `none` after the last step. |
| `is_waiting` | Whether a soak is running and the beer isn't there. |
| `elapsed` | How far into the profile this tick is, without the time that a soak didn't count. |
| `alarm` | `:too_warm`, `:too_cold`, `:no_reading`, `:no_change` or `none`. The first three outrank `:no_change`. |

## Testing a profile without hardware
A test that says `with fermenter` gets a fake probe and relay board, on beer that warms and cools. Time is simulated, so days pass at once. Save this as src/main.tests, and run `stet test`:

```stet file=src/main.tests
test "the fermenter can keep up with the ale" with fermenter {
  Probe.temperature = 180
  Probe.heating_rate = 10  // tenths an hour
  var rig = Rig.new(settings, ale)
  for _ in 0..168h / 5m {
    expect rig.tick().alarm is none
    _ = tasks.sleep(5m)
  }
}
```

The fake can also have a faulty probe or a stuck relay, and it lists each switch. fermenter.fakes has its fields. Its beer only moves when a port is called, so read or set its temperature and rates right after a tick, and not after a sleep.

## Setting the relays yourself
A `Controller` is the part of a Rig that only computes. Its ticks are calls of `step`, which takes the time and a reading, or `none`. `stet run demo/main.stet` runs one on simulated beer.

```stet file=src/stepping.tests
import brew/fermenter { Controller, Settings, Step }

const settings = Settings { sensor_min: -550, sensor_max: 1250, min_off_time: 5m }
const ale: List<Step> = [:hold(180, 96h), :ramp(180, 210, 24h), :hold(210, 48h)]

test "warm beer is cooled once the compressor has rested" {
  start = Clock.monotonic()
  var controller = Controller.new(settings, ale, start)
  expect controller.step(start + 1m, 195).cooling_wait == 4m
  expect controller.step(start + 5m, 195).cooler
}
```

The cold crash below is cold for a full 48 hours, and the beer gets 30 hours to cool. To skip the rest of a soak, load the same profile with `elapsed` at the soak's end, on a Controller or a Rig.

```stet file=src/soaks.tests
import brew/fermenter { Controller, Settings, Step }

const settings = Settings { sensor_min: -550, sensor_max: 1250, min_off_time: 5m }
const crash: List<Step> = [:hold(200, 48h), :soak(20, 48h, 30h), :hold(60, 24h)]

test "a cold crash counts from when the beer is cold" {
  start = Clock.monotonic()
  var controller = Controller.new(settings, crash, start)
  expect controller.step(start + 48h, 200).is_waiting
  expect controller.step(start + 60h, 110).alarm is none
  expect controller.step(start + 73h, 30).left_in_step == 48h
  expect controller.step(start + 74h, 25).left_in_step == 47h
}

test "a brewer moves on from a soak that the beer can't reach" {
  start = Clock.monotonic()
  var controller = Controller.new(settings, crash, start)
  now = start + 100h
  status = controller.step(now, 55)
  if status.is_waiting and status.left_in_step is some(left) {
    controller.load(crash, now, elapsed: status.elapsed + left)
  }

  expect controller.step(now, 55).step == 2
}
```

## Limits
### Stopping and restarting
- **Only a cutout in the hardware protects you from a program that dies.** The relays stay as they are between ticks, and if the program ends without calling `switch_off`, is killed, as by a second Ctrl-C, or is stopped by a signal that it can't catch, such as SIGSTOP.
- **A restart begins the alarms' delays and the off-time again,** so a program that keeps restarting may never raise an alarm, or cool.
- After `Rig.load`, `last_status.elapsed` is the old profile's until the next tick, so it's the wrong one to save.

### The probe and the alarms
- **An alarm switches nothing,** so someone has to act on it.
- A probe that has frozen but jitters, even by a tenth, doesn't raise `:no_change`. A sound probe can raise it, if a weak heater or cooler can't move the beer by a tenth in that time, or just keeps pace with the room or the yeast.
- A DS18B20's power-on value of 85.0 is within the examples' sensor range, so it can start the cooler.
- A setpoint within the hysteresis of the sensor's lowest reading never starts the heater.

### Soaks
- **A soak can stall with no alarm.** That happens if you load the profile after every tick, or if the probe misses every other reading.
- A hysteresis that's wider than the band can stall a soak too, since the beer can rest outside the band with both relays off.
- **A restart, a load, or one stray reading at the soak's temperature ends its travel time,** and can give many hours of false alarm. A profile that's started or loaded in a soak, even at its first instant, gets no travel time for it, and so neither does a soak that you skip to.
- The beer isn't measured between ticks. A soak counts all the time between two that find it there, however far apart they are, and even if the Rig was switched off.
- If you skip a soak that's the last step, its temperature is still held, so load a profile with one that the beer can reach.

### A minimum run
- **Nothing limits how far it overcools the beer,** short of the sensor's range. The beer can lose as much as your cooler takes off in that time, plus a tick, so keep it short for a small batch or a strong cooler. Overcooling counts toward the alarm, pauses a soak and can bring the heater on.
- Heating waits until the run is over, even if a new step or profile wants the beer warmer.
- A tick with no usable reading cuts the run short, and so does `switch_off` or a missed command. The next start gets a whole new one.
- It counts from the tick, so it includes the time that the board takes to start the cooler.

### The relay board
- **A Rig never reads the relays back.** Your provider must confirm truthfully, and nothing else may switch them, including your own code. If the board has reset, the provider must fail its next command, so that the compressor gets its off-time.
- **A board that often misses commands can hold cooling up,** and for good if it misses one in every off-time. Each miss restarts the off-time, since the board may have reset with the cooler on.
- A relay that's stuck on fails every tick. It doesn't raise `:no_change` once the ticks stop asking for it, as they do for any stuck cooler.

### Devices that hang
A Rig waits 5 seconds for each answer from a provider, and a tick makes up to five calls. After that, a reading counts as missing, and a command as missed.
- **The 5 seconds only interrupt a provider that's waiting,** as in a sleep or on a socket. A plain call on a file that hangs stops the whole program, with the relays as they are, and signals go unanswered. So make such calls inside `cores.without_blocking`, in the provider itself. Write a relay's file in place, since the rename in `io.save` can block even there. Each call that hangs keeps a thread, so the process may linger after it has switched off.
- **A write that has timed out may still switch its relay,** at any time. Until it's over, a provider must not confirm any other command for that relay, or both could end up on. The lock in the program above sees to that.
- **A relay whose own write hangs can't be switched off.** The other one is switched off and stays off, and every tick fails with `:may_be_on`. Once the write ends, the next command puts the relay right. If the program has ended by then, nothing does.
- In a canceled task, both of `switch_off`'s commands must be done within 5 seconds of the cancel, or it fails with `:may_be_on`, and one relay that hangs can use up the time for both. To give each its full time, call it outside that task, as above, or write `tasks.uncanceled(15s, () => rig.switch_off())`.
- While nobody reads its log, as after Ctrl-S, the program above drops lines or cuts them short, and logs an alarm that's still on again at the next tick. Only print with `Log.line`, since other ways wait for their reader. So does a log that goes to a file, if its disk hangs.

### A wrong clock
**A Controller goes by the times that you give, and a wrong clock raises no alarm.** So take them from `Clock.monotonic()`, as a Rig does.
- A clock that stands still holds up the profile, a soak's count and travel time, the alarms' delays and the off-time, so a cooler that stops stays off. It also holds up a minimum run, and the heating that waits for it, until the reading has fallen by more than 1.0. If the probe has frozen too, that never happens.
- One time that's far ahead moves the profile on, and can end a soak. Then, until the clock catches up, the profile, a travel time and the alarms' delays stand still, and a cooler that stops stays off.

## What's proved
### A Controller
These hold for any settings, profile and readings, over any run of ticks and loads, by the times that you give.
- The heater and the cooler are never on together, and a tick with no usable reading turns both off.
- Each comes on when the beer is beyond the hysteresis. Only the off-time delays the cooler, and only a minimum run delays the heater.
- The heater is only on below the setpoint. The cooler is only on above it, except within the minimum run time of the tick that started it.
- The cooler never stops within that time, unless a tick has no usable reading, is dated earlier than a time already given, or reads more than 1.0 below the first usable reading among successive ticks with its time. At such a tick, the minimum run doesn't keep it on.
- The cooler never starts within the minimum off-time of a stop or of start-up. A wrong time in some other call can't shorten that. `cooling_wait` is the time that's left.
- A profile is refused just when it's empty, or has a temperature outside the sensor's range or a soak of no duration. A refusal changes nothing.
- The step that's reported is the one that `elapsed` falls in, and `left_in_step` is the time to its end. `is_waiting` is true just when a soak is running and the beer isn't there.
- The setpoint is the running step's, or the last one's end temperature once that's over. During a ramp, it's between its start and end temperatures, and on the straight line or less than a tenth behind it.
- `elapsed` follows the clock, but stops at the start of each soak. In a soak, it only counts the time between two successive ticks that both find the beer there, with no load between them. A soak never ends until all of its time has been counted that way, apart from any that you skip with `new` or `load`.
- The alarm is `:too_warm`, `:too_cold` or `:no_reading` just when every tick for at least `alarm_after` has found the beer outside its band or unmeasured. Otherwise it's `:no_change` just when every tick for at least `no_change_after` has asked for the same relay with the same reading, unless that setting is zero.
- The band is stretched just while the beer is on its way to a soak. If the beer never gets there, the delay starts by the first tick after the travel time. A dead probe's alarm isn't put off at all.

### A Rig
These hold for each call, whatever the probe and the board answer. They're about the commands that a Rig sends, and not what the relays do or how long they take, so they rely on a provider that keeps to the limits above.
- `new` and `load` start the profile at `elapsed`, as of that call.
- `tick` gives its Controller the probe's answer and the time just after it. It only returns that status once the board has confirmed both relays' states, and `last_status` has it either way.
- `tick` fails just when the board misses a command. It then tries to switch both relays off, and only reports `:both_off` if the board confirmed that.
- A relay is only switched on if the Controller asked for it, after a usable reading, and right after the board has confirmed that the other is off.
- The off-time counts from after the board has confirmed the stop, and the cooler isn't switched on until it's over. Every missed command restarts it, from the next stop that the board confirms. Nothing else does, until the Controller has asked for the cooler again.
- A minimum run counts from the tick that started it, and carries on through a `load`. `switch_off` or a tick that fails ends it, and heating then only starts again beyond the hysteresis.
- `switch_off` and a failing board don't affect the profile, a soak's count or travel time, or the delay of `alarm_after`. `load` doesn't restart that delay either.
- The count toward `:no_change` restarts when the board confirms that its relay is off. Nothing else in a call does that, apart from the Controller's own step.

Nothing in a Controller or a Rig can panic. Your own call can, if it passes a negative duration or a number outside its type, so check outside input with `Span.of`, `Tenths.of` and `Margin.of`. That's the only thing that's checked at run time.

## What's only tested
- A Rig's calls add up over a whole run. It's compared with a bare Controller on generated runs, as the Controller is with a separate model.
- On a board that's slow, loses commands, acts on them late or fails to confirm them, both relays are never really on and the compressor never restarts early. Only switching off, a missed command, a bad reading or a fall of over 1.0 in no time cuts a minimum run short there.
- The compressor gets its off-time on a board that resets before any command, with its relays in any state.
- Each call gets 5 seconds, and a canceled task can still switch off a relay that the Rig switched on, even if the other one hangs.
- The program above switches off at each of its keys and signals, and when its probe or its other relay hangs or that relay's file is locked. A late write doesn't put both relays on, and output that nobody reads doesn't hold it up. The tests of hangs need strace, and are skipped without it.
- The settings' defaults, the failures' messages, the fake, the demo and the examples above are only tested too.
