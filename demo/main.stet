// Takes a simulated ale through its profile, one tick a minute, and prints a line whenever the step
// or the alarm changes. The probe comes loose for an hour on the second day.
import fermenter { Controller, Settings, Status, Step }

const settings = Settings { sensor_min: -550, sensor_max: 1250, min_off_time: 5m }

const ale: List<Step> = [
  :hold(180, 96h),  // fermentation
  :ramp(180, 210, 24h),
  :hold(210, 48h),      // the cleanup rest
  :ramp(210, 20, 24h),  // the cold crash
]

fn degrees(tenths: Int) -> Text { "{(F64(tenths) / 10.0).to_fixed(1)}°".pad_start(6) }

fn describe(status: Status) -> Text {
  hours = status.elapsed / 1h
  time = "day {hours / 24 + 1} {(hours % 24).zero_pad(2)}:{(status.elapsed / 1m % 60).zero_pad(2)}"
  step = if status.step is some(index) { "step {index + 1}" } else { "ended " }
  beer = if status.temperature is some(tenths) { degrees(tenths) } else { "    ?" }
  alarm = if status.alarm is some(reason) { "  ALARM: {reason.name}" } else { "" }
  "{time}  {step}  setpoint {degrees(status.setpoint)}  beer {beer}{alarm}"
}

fn main() {
  start = Clock.monotonic()
  var controller = Controller.new(settings, ale, start)
  var beer_thousandths = 22_000, previous: Status? = none

  for minute in 0..=192h / 1m {
    elapsed = minute * 1m
    reading = if 30h <= elapsed < 31h { -1270 } else { beer_thousandths / 100 }
    status = controller.step(start + elapsed, reading)

    // A real program would set its relays here. The beer also drifts toward a room at 20°.
    if status.heater { beer_thousandths += 40 }
    if status.cooler { beer_thousandths -= 60 }
    beer_thousandths += (20_000 - beer_thousandths) / 600

    is_same = previous is some(last) and last.step == status.step and last.alarm == status.alarm
    if not is_same { Console.print(describe(status)) }
    previous = status
  }
}
