// Compares the controller with a model that counts whole minutes, and looks back through the whole
// history in place of keeping timers. The numbers are small so that edges and ties are common.
import fermenter { Controller, Settings, Step }

type Level = Int where 0 <= it <= 12
type Reading = Int where -2 <= it <= 14
type Few = Int where 0 <= it <= 4
type Minutes = Int where 0 <= it <= 12
type Offset = Int where -3 <= it <= 3
type Gap = Int where -1 <= it <= 4
type Fall = Int where 4 <= it <= 11
type Kind = hold | ramp_to(Level) | soak(Minutes)

// Readings that are `near` the setpoint, or `steady` on it, let soaks end. A `frozen` probe
// repeats its last answer, and one that `falls` is that far below it. A `reload` has the minutes
// elapsed, and is followed by a tick.
type Probe = silent | reads(Reading) | near(Offset) | frozen | falls(Fall)
type Action = tick(Probe) | steady | reload(Minutes, Probe)

data Leg { from: Level, kind: Kind, minutes: Few }

// A tick is dated from the latest time that's been given, so a negative gap is a wrong clock.
data Tick { minutes_later: Gap, action: Action }

data Knobs {
  off_minutes: Few,
  run_minutes: Minutes,
  hysteresis: Few,
  band: Few,
  alarm_minutes: Few,
  no_change_minutes: Few,
  // This leaves room for a reading to fall by more than a degree.
  has_deep_sensor: Bool,
}

// `dated` is this tick's own time, and `minute` is the latest so far. `loads` is how many loads
// came before it, and `soak` is the one that it reported.
data Past {
  dated: Int = 0,
  minute: Int,
  reading: Int? = none,
  is_usable: Bool = false,
  heater: Bool = false,
  cooler: Bool = false,
  is_outside: Bool = false,
  loads: Int = 0,
  soak: Int? = none,
  is_there: Bool = false,
}

fn Leg.to(self) -> Level {
  if @kind is :ramp_to(to) { to } else { @from }
}

// A soak of no duration is refused, which soak.tests covers.
fn Leg.length(self) -> Int {
  if @kind is :soak(_) { @minutes + 1 } else { @minutes }
}

// The step and the setpoint for each minute of a profile.
fn timetable(legs: [Leg]) -> List<(Int, Int)> {
  var rows = List<(Int, Int)>()
  for index, leg in legs {
    rise = leg.to() - leg.from
    for minute in 0..leg.length() { rows.push((index, leg.from + rise * minute / leg.length())) }
  }

  rows
}

fn as_step(leg: Leg) -> Step {
  length = leg.length() * 1m
  match leg.kind {
    :hold => :hold(leg.from, length)
    :ramp_to(to) => :ramp(leg.from, to, length)
    :soak(travel) => :soak(leg.from, length, travel * 1m)
  }
}

// The index of the soak that this minute of the profile is in.
fn soak_at(legs: [Leg], rows: [(Int, Int)], elapsed: Int) -> Int? {
  index = try rows.get(elapsed)?.0
  if legs[index].kind is :soak(_) { index } else { none }
}

// The tick after the latest one that matches, or the first tick if none does.
fn tick_after_last(history: [Past], matches: fn(Past) -> Bool) -> Past? {
  history.get((history.find_last_where(matches) else -1) + 1)
}

test "the controller agrees with the model" (
  knobs: Knobs,
  first: Leg,
  rest: List<Leg>,
  ticks: List<Tick>,
) {
  legs = [first] + rest
  rows = timetable(legs)
  last_temperature = legs[legs.size - 1].to()
  settings = Settings {
    sensor_min: if knobs.has_deep_sensor { -30 } else { 0 },
    sensor_max: 12,
    min_off_time: knobs.off_minutes * 1m,
    min_run_time: knobs.run_minutes * 1m,
    hysteresis: knobs.hysteresis,
    band: knobs.band,
    alarm_after: knobs.alarm_minutes * 1m,
    no_change_after: knobs.no_change_minutes * 1m,
  }

  start = Clock.monotonic()
  var controller = Controller.new(settings, legs.map(as_step), start)

  // The compressor is taken to have run until start-up.
  var history: List<Past> = [Past { minute: 0, cooler: true }, Past { minute: 0 }]
  var elapsed = 0, loaded_at = 0, loads = 0

  for tick in ticks {
    before = history[history.size - 1]
    dated = before.minute + tick.minutes_later
    minute = max(dated, before.minute)
    if tick.action is :reload(resumed, _) {
      controller.load(legs.map(as_step), start + before.minute * 1m, resumed * 1m)
      elapsed = resumed
      loaded_at = resumed
      loads += 1
    }

    aim = rows.get(elapsed)?.1 else last_temperature
    given: Int? = match tick.action {
      :tick(probe) | :reload(_, probe) => match probe {
        :silent => none
        :reads(tenths) => tenths
        :near(offset) => aim + offset
        :frozen => before.reading
        :falls(tenths) => (before.reading else aim) - tenths
      }
      :steady => aim
    }

    status = controller.step(start + dated * 1m, given)
    reading = given else 99
    is_usable = settings.sensor_min <= reading <= 12

    // Each minute counts unless it's in a soak that these two ticks didn't both find the beer at.
    for _ in before.minute..minute {
      if soak_at(legs, rows, elapsed) is some(index) {
        was_there = before.soak == index and before.is_there and before.loads == loads
        if not (was_there and is_usable and (reading - legs[index].from).abs() <= knobs.band) {
          break
        }
      }

      elapsed += 1
    }

    setpoint = rows.get(elapsed)?.1 else last_temperature
    step = rows.get(elapsed)?.0
    expect status.setpoint == setpoint and status.step == step and status.elapsed == elapsed * 1m
    expect status.left_in_step
      == step.map(index => rows[elapsed..].count(row => row.0 == index) * 1m)

    error = reading - setpoint
    soak = soak_at(legs, rows, elapsed)
    is_there = is_usable and error.abs() <= knobs.band
    expect status.is_waiting == (soak is not none and not is_there)

    same_time = history[(history.find_last_where(past => past.dated != dated) else -1) + 1..]
    first_at_this_time = same_time.first_where(past => past.is_usable)?.reading else reading
    is_kept_on = is_usable
      and reading >= first_at_this_time - 10
      and dated >= before.minute
      and tick_after_last(history, past => not past.cooler) is some(started)
      and dated - started.dated < knobs.run_minutes

    is_cold = is_usable and (error < -knobs.hysteresis or (before.heater and error < 0))
    is_warm = is_usable and (error > knobs.hysteresis or (before.cooler and error > 0))
    wait = match tick_after_last(history, past => past.cooler) {
      some(stop) => stop.minute + knobs.off_minutes - dated
      none => 0
    }

    cooler = is_kept_on or (is_warm and wait <= 0)
    heater = is_cold and not cooler
    expect status.heater == heater and status.cooler == cooler
    expect status.cooling_wait == if is_warm and wait > 0 { some(wait * 1m) } else { none }

    var now = Past {
      dated,
      minute,
      reading: given,
      is_usable,
      heater,
      cooler,
      is_outside: not is_there,
      loads,
      soak,
      is_there,
    }

    if soak is some(index) and legs[index].kind is :soak(travel) and rows[loaded_at].0 != index {
      in_soak = history.filter(past => past.soak == soak and past.loads == loads) + [now]
      if minute - in_soak[0].minute < travel and not in_soak.any(past => past.is_there) {
        ends = [legs[index - 1].to(), setpoint].sorted()
        now.is_outside = not (is_usable and ends[0] - knobs.band <= reading <= ends[1] + knobs.band)
      }
    }

    history.push(now)
    left_at = tick_after_last(history, past => not past.is_outside)?.minute
    changed_at = tick_after_last(history, past => {
      past.reading != given or not ((past.heater and heater) or (past.cooler and cooler))
    })?.minute

    if left_at is some(since) and minute - since >= knobs.alarm_minutes {
      expect status.alarm
        == if not is_usable { :no_reading } else if error > 0 { :too_warm } else { :too_cold }
    } else if changed_at is some(since) and 0 < knobs.no_change_minutes <= minute - since {
      expect status.alarm == :no_change
    } else {
      expect status.alarm is none
    }
  }
}
