// Gives a rig and a bare controller the same profiles and readings at the same times, and expects
// the same status from both. model.tests checks the controller itself.
import fermenter { Controller, Probe, Relays, Rig, Settings, Step }
import sim
import tasks

with fermenter

// The numbers are small so that edges and ties are common. The sensor's range is 0 to 8.
type Level = Int where 0 <= it <= 9
type Few = Int where 0 <= it <= 4
type Action = tick(Level) | silent_tick | load(Plan) | switch_off_and_tick

data Plan { from: Level, to: Level, minutes: Few, elapsed_minutes: Few, travel_minutes: Few? }

data Knobs {
  off_minutes: Few,
  run_minutes: Few,
  hysteresis: Few,
  band: Few,
  alarm_minutes: Few,
  no_change_minutes: Few,
}

fn Plan.steps(self) -> List<Step> {
  var steps: List<Step> = [:hold(@from, 2m), :ramp(@from, @to, @minutes * 1m)]
  if @travel_minutes is some(travel) { steps.push(:soak(@from, 3m, travel * 1m)) }
  steps
}

test "a rig with a working board agrees with a bare controller" (
  knobs: Knobs,
  resumed_minutes: Few,
  has_soak: Bool,
  actions: List<(Few, Action)>,
) {
  sim.set_max_delay(0ms)
  settings = Settings {
    sensor_min: 0,
    sensor_max: 8,
    min_off_time: knobs.off_minutes * 1m,
    min_run_time: knobs.run_minutes * 1m,
    hysteresis: knobs.hysteresis,
    band: knobs.band,
    alarm_after: knobs.alarm_minutes * 1m,
    no_change_after: knobs.no_change_minutes * 1m,
  }

  var steps: List<Step> = [:hold(4, 3m), :ramp(2, 6, 8m)]
  if has_soak { steps.insert(1, :soak(3, 5m, 4m)) }
  var rig = Rig.new(settings, steps, resumed_minutes * 1m)
  var controller = Controller.new(settings, steps, Clock.monotonic(), resumed_minutes * 1m)

  // A rig's off-time begins when the board first confirms a stop, and a controller's at start-up.
  rig.switch_off()

  for (minutes, action) in actions {
    _ = tasks.sleep(minutes * 1m)
    var reading: Int? = none
    match action {
      :tick(level) => reading = level
      :silent_tick => {}
      :load(plan) => {
        elapsed = plan.elapsed_minutes * 1m
        if max(plan.from, plan.to) > 8 {
          expect rig.load(plan.steps(), elapsed) fails :outside_sensor_range(_)
        } else {
          rig.load(plan.steps(), elapsed)
          controller.load(plan.steps(), Clock.monotonic(), elapsed)
        }

        continue
      }
      // A controller can't be switched off, but a tick with no reading stops it in the same way.
      :switch_off_and_tick => {
        rig.switch_off()
        expect not Relays.heater and not Relays.cooler
      }
    }

    Probe.probe = if reading is some(tenths) { :reads(tenths) } else { :silent }
    status = rig.tick()
    expect status == controller.step(Clock.monotonic(), reading)
    expect Relays.heater == status.heater and Relays.cooler == status.cooler
  }
}
