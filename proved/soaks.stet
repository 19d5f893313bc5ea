// Proves that a soak never ends early, over any run of a Controller.
part of proved

pub data SoakTick { time: MonotonicTime, reading: Int?, step: Size? }

// The profile that was last started or loaded, how far in that was, and the ticks since.
pub data Batch { steps: List<Step>, resumed_at: Span, ticks: List<SoakTick> }

// Returns the batch that's running after the last event.
pub fn soak_never_ends_early(
  settings: Settings,
  steps: [Step],
  start: MonotonicTime,
  resumed_at: Span,
  events: [Event],
  soak: Size,
) -> Batch {
  // Whichever step `soak` is the index of, if it's a soak then it doesn't end until the beer has
  // been measured at its temperature for all the time that it had left.
  claim if succeeds
      and soak < result.steps.size
      and result.steps[soak] is :soak(temperature, _, _)
      and result.ticks.last() is some(latest)
      and (latest.step else result.steps.size) > soak {
    micros_at(settings, result.ticks, soak, temperature)
      >= micros_of(result.steps[..=soak])
        - max(micros_of(result.steps[..soak]), result.resumed_at.micros())
  }

  claim if succeeds and every event in events { event is :tick(_, _) } {
    result.steps == steps and result.resumed_at == resumed_at and result.ticks.size == events.size
  }

  var controller = Controller.new(settings, steps, start, resumed_at)
  var batch = Batch { steps: copy steps, resumed_at, ticks: [] }
  for event in events {
    invariant controller.settings == settings and controller.steps == batch.steps
    invariant if batch.ticks.last() is some(latest) {
      latest.time == controller.time and latest.step == controller.target.step
    }

    invariant if controller.was_there {
      batch.ticks.last() is some(latest)
        and is_at(settings, latest.reading, controller.target.setpoint)
    }

    invariant if soak < batch.steps.size and batch.steps[soak] is :soak(temperature, _, _) {
      micros_at(settings, batch.ticks, soak, temperature)
        >= min(micros_of(batch.steps[..=soak]), controller.elapsed.micros())
          - max(micros_of(batch.steps[..soak]), batch.resumed_at.micros())
    }

    proof profile.starts_are_in_order(batch.steps)
    match event {
      :tick(now, reading) => {
        status = controller.step(now, reading)
        batch.ticks.push(SoakTick { time: controller.time, reading, step: status.step })
      }
      :load(next, now, elapsed) => {
        controller.load(next, now, elapsed) catch _ { continue }
        batch = Batch { steps: next, resumed_at: elapsed, ticks: [] }
      }
    }
  }

  proof profile.starts_are_in_order(batch.steps)
  batch
}

// The time between successive ticks that both read this temperature, where the first reported the
// soak.
spec fn micros_at(settings: Settings, ticks: [SoakTick], soak: Int, temperature: Tenths) -> Int {
  claim result >= 0

  if ticks.size < 2 { return 0 }
  first = ticks[ticks.size - 2]
  second = ticks[ticks.size - 1]
  counts = first.step is some(index)
    and index == soak
    and first.time <= second.time
    and is_at(settings, first.reading, temperature)
    and is_at(settings, second.reading, temperature)
  micros_at(settings, ticks[..ticks.size - 1], soak, temperature)
    + if counts { (second.time - first.time).micros() } else { 0 }
}
