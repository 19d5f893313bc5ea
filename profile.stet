// Works out which step of a profile is running, and what temperature it asks for.
import ./units { Span, Tenths }

// `:hold(temperature, duration)` stays at one temperature, and `:ramp(from, to, duration)` moves
// evenly from one to another. `:soak(temperature, duration, travel_time)` is a hold whose time only
// counts while the beer is at its temperature.
pub type Step = hold(Tenths, Span) | ramp(Tenths, Tenths, Span) | soak(Tenths, Span, Span)

pub fn Step.start_temperature(self) -> Tenths {
  match self {
    :hold(temperature, _) | :soak(temperature, _, _) => temperature
    :ramp(from, _, _) => from
  }
}

pub fn Step.end_temperature(self) -> Tenths {
  match self {
    :hold(temperature, _) | :soak(temperature, _, _) => temperature
    :ramp(_, to, _) => to
  }
}

pub fn Step.duration(self) -> Span {
  match self {
    :hold(_, duration) | :ramp(_, _, duration) | :soak(_, duration, _) => duration
  }
}

// What a profile asks for at one time. `step` is an index, and `left` is the time that it still has
// to count. Both are none once the last step has ended.
pub data Target { step: Size?, setpoint: Tenths, left: Span? }

// Returns the target when `elapsed` of the profile has been counted. A step includes its first
// instant and not its last. After the last step, its end temperature is held.
pub fn target_at(steps: [Step], elapsed: Span) -> Target {
  proved require steps.size > 0

  claim match result.step {
    some(i) => i < steps.size and micros_of(steps[..i]) <= elapsed.micros() < micros_of(steps[..=i])
    none => elapsed.micros() >= micros_of(steps)
  }

  claim if result.step is some(i) {
    stays_within(steps[i], result.setpoint)
      and is_on_line(steps[i], elapsed.micros() - micros_of(steps[..i]), result.setpoint)
  } else {
    result.setpoint == ends_at(steps[steps.size - 1])
  }

  claim if result.step is some(i) {
    result.left is some(time) and time.micros() == micros_of(steps[..=i]) - elapsed.micros()
  } else {
    result.left is none
  }

  var rest: Span = elapsed
  for index, step in steps {
    invariant rest.micros() == elapsed.micros() - micros_of(steps[..index])

    if rest < step.duration() {
      return Target { step: index, setpoint: setpoint_in(step, rest), left: step.duration() - rest }
    }

    rest -= step.duration()
  }

  Target { step: none, setpoint: steps[steps.size - 1].end_temperature(), left: none }
}

// Returns the elapsed time once `time` more has been counted. What's left over when a step ends
// carries into the following ones, but stops at the next soak's first instant.
pub fn advance(steps: [Step], elapsed: Span, target: Target, time: Span) -> Span {
  proved require steps.size > 0 and target == target_at(steps, elapsed)

  claim advances_to(steps, elapsed, time, result)

  proof starts_are_in_order(steps)
  end = elapsed + time
  running = target.step else return end
  var start = elapsed + (target.left else never)
  for index in running + 1..steps.size {
    invariant start.micros() == min(micros_of(steps[..index]), 1 << 60)

    if start >= end { break }
    if steps[index] is :soak(_, _, _) { return start }
    start += steps[index].duration()
  }

  end
}

fn setpoint_in(step: Step, elapsed: Span) -> Tenths {
  proved require elapsed < step.duration()

  claim stays_within(step, result)
  claim is_on_line(step, elapsed.micros(), result)

  match step {
    :hold(temperature, _) | :soak(temperature, _, _) => temperature
    :ramp(from, to, duration) => {
      distance = (to - from).abs()
      moved = distance.mul_div(elapsed.micros(), duration.micros(), :floor) else never
      if from <= to { from + moved } else { from - moved }
    }
  }
}

// How long these steps take together.
pub spec fn micros_of(steps: [Step]) -> Int {
  steps.sum(step => match step {
    :hold(_, duration) => duration.micros()
    :ramp(_, _, duration) => duration.micros()
    :soak(_, duration, _) => duration.micros()
  })
}

// No step starts before an earlier one.
pub proof fn starts_are_in_order(steps: [Step]) {
  claim every later in 0..=steps.size {
    every earlier in 0..=later { micros_of(steps[..earlier]) <= micros_of(steps[..later]) }
  }
}

// The temperature that a step ends at.
pub spec fn ends_at(step: Step) -> Tenths {
  match step {
    :hold(last, _) | :ramp(_, last, _) | :soak(last, _, _) => last
  }
}

// Whether counting `time` takes a profile from `from` to `to`. It gets no further than the start of
// any soak that lies ahead, and nothing else cuts it short.
pub spec fn advances_to(steps: [Step], from: Span, time: Span, to: Span) -> Bool {
  from <= to <= from + time
    and every i in 0..steps.size {
      if is_soak_ahead(steps, i, from) { to.micros() <= micros_of(steps[..i]) }
    }
    and (to == from + time or any i in 0..steps.size {
      is_soak_ahead(steps, i, from) and to.micros() == micros_of(steps[..i])
    })
}

spec fn is_soak_ahead(steps: [Step], i: Int, elapsed: Span) -> Bool {
  0 <= i < steps.size and steps[i] is :soak(_, _, _) and elapsed.micros() < micros_of(steps[..i])
}

// Whether a setpoint lies between a step's start and end temperatures.
pub spec fn stays_within(step: Step, setpoint: Int) -> Bool {
  match step {
    :hold(temperature, _) | :soak(temperature, _, _) => setpoint == temperature
    :ramp(from, to, _) => from <= setpoint <= to or to <= setpoint <= from
  }
}

// Whether a setpoint is on the straight line this far into a step, or less than a tenth behind it.
pub spec fn is_on_line(step: Step, micros: Int, setpoint: Int) -> Bool {
  match step {
    :hold(temperature, _) | :soak(temperature, _, _) => setpoint == temperature
    :ramp(from, to, duration) => {
      ahead = (setpoint - from) * duration.micros() - (to - from) * micros
      ahead.abs() < duration.micros() and if from <= to { ahead <= 0 } else { ahead >= 0 }
    }
  }
}
