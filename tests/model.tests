// Compares the controller with a model that counts whole minutes, and looks back through the whole
// history in place of keeping timers. The numbers are small so that edges and ties are common.
import fermenter { Controller, Settings, Step }

type Level = Int where 0 <= it <= 12
type Reading = Int where -2 <= it <= 14
type Few = Int where 0 <= it <= 4

data Leg { from: Level, to: Level?, minutes: Few }
data Tick { minutes_later: Few, reading: Reading? }
data Knobs { off_minutes: Few, hysteresis: Few, band: Few, alarm_minutes: Few }
data Past { minute: Int, heater: Bool, cooler: Bool, is_outside: Bool }

// The step and the setpoint for each minute of a profile.
fn timetable(legs: [Leg]) -> List<(Int, Int)> {
  var rows = List<(Int, Int)>()
  for index, leg in legs {
    rise = (leg.to else leg.from) - leg.from
    for minute in 0..leg.minutes { rows.push((index, leg.from + rise * minute / leg.minutes)) }
  }

  rows
}

fn as_step(leg: Leg) -> Step {
  match leg.to {
    some(to) => :ramp(leg.from, to, leg.minutes * 1m)
    none => :hold(leg.from, leg.minutes * 1m)
  }
}

// The minute of the tick after the latest one that matches, or of the first tick if none does.
fn minute_after_last(history: [Past], matches: fn(Past) -> Bool) -> Int? {
  history.get((history.find_last_where(matches) else -1) + 1)?.minute
}

test "the controller agrees with the model" (
  knobs: Knobs,
  first: Leg,
  rest: List<Leg>,
  ticks: List<Tick>,
) {
  legs = [first] + rest
  rows = timetable(legs)
  last_leg = legs[legs.size - 1]
  settings = Settings {
    sensor_min: 0,
    sensor_max: 12,
    min_off_time: knobs.off_minutes * 1m,
    hysteresis: knobs.hysteresis,
    band: knobs.band,
    alarm_after: knobs.alarm_minutes * 1m,
  }

  start = Clock.monotonic()
  var controller = Controller.new(settings, legs.map(as_step), start)

  // The compressor is taken to have run until start-up.
  var history: List<Past> = [
    Past { minute: 0, heater: false, cooler: true, is_outside: false },
    Past { minute: 0, heater: false, cooler: false, is_outside: false },
  ]

  for tick in ticks {
    before = history[history.size - 1]
    minute = before.minute + tick.minutes_later
    status = controller.step(start + minute * 1m, tick.reading)

    setpoint = rows.get(minute)?.1 else (last_leg.to else last_leg.from)
    expect status.setpoint == setpoint and status.step == rows.get(minute)?.0

    reading = tick.reading else -1
    is_usable = 0 <= reading <= 12
    error = reading - setpoint
    heater = is_usable and (error < -knobs.hysteresis or (before.heater and error < 0))
    is_warm = is_usable and (error > knobs.hysteresis or (before.cooler and error > 0))
    wait = match minute_after_last(history, past => past.cooler) {
      some(stop) => stop + knobs.off_minutes - minute
      none => 0
    }

    cooler = is_warm and wait <= 0
    expect status.heater == heater and status.cooler == cooler
    expect status.cooling_wait == if is_warm and wait > 0 { some(wait * 1m) } else { none }

    is_outside = not is_usable or error.abs() > knobs.band
    history.push(Past { minute, heater, cooler, is_outside })
    left_at = minute_after_last(history, past => not past.is_outside)
    if left_at is some(since) and minute - since >= knobs.alarm_minutes {
      expect status.alarm
        == if not is_usable { :no_reading } else if error > 0 { :too_warm } else { :too_cold }
    } else {
      expect status.alarm is none
    }
  }
}
