// Proves the off-time rule for a whole run, in terms of what the controller's user sees. Nothing
// imports this file.
import ./fermenter { Controller, Settings, Span, Step }

pub type Event = tick(MonotonicTime, Int?) | load(List<Step>, MonotonicTime, Span)
pub data Output { time: MonotonicTime, cooler: Bool }

// Returns the cooler's state at start-up and after each tick.
pub fn run(
  settings: Settings,
  steps: [Step],
  start: MonotonicTime,
  events: [Event],
) -> List<Output> {
  // Whenever the cooler is on, every stop before then is at least the off-time ago.
  claim if succeeds { keeps_off_time(result, settings.min_off_time) }

  var controller = Controller.new(settings, steps, start)
  var outputs: List<Output> = [Output { time: start, cooler: false }]
  for event in events {
    invariant outputs.size > 0
      and outputs[outputs.size - 1].cooler == (controller.compressor is :running)
    invariant every stop in 0..outputs.size {
      if is_stop(outputs, stop) {
        match controller.compressor {
          :running => controller.time - outputs[stop].time >= settings.min_off_time
          :stopping => true
          :stopped_at(latest) => outputs[stop].time <= latest
        }
      }
    }

    match event {
      :tick(now, reading) => {
        status = controller.step(now, reading)
        outputs.push(Output { time: controller.time, cooler: status.cooler })
      }
      :load(next, now, elapsed) => controller.load(next, now, elapsed) catch _ { continue }
    }
  }

  outputs
}

spec fn is_stop(outputs: [Output], at: Int) -> Bool {
  0 <= at < outputs.size and not outputs[at].cooler and (at == 0 or outputs[at - 1].cooler)
}

spec fn keeps_off_time(outputs: [Output], min_off_time: Span) -> Bool {
  every later in 0..outputs.size {
    every stop in 0..later {
      if is_stop(outputs, stop) and outputs[later].cooler {
        outputs[later].time - outputs[stop].time >= min_off_time
      }
    }
  }
}
