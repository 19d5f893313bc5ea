// Refuses a profile that a Controller couldn't follow.
part of fermenter

// Why a profile was refused. An index is that of the first step at fault.
pub type BadProfile = no_steps | outside_sensor_range(Size) | soak_takes_no_time(Size)

BadProfile is Shown {
  fn text(self) -> Text {
    match self {
      :no_steps => "the profile has no steps"
      :outside_sensor_range(index) =>
        "the step at index {index} has a temperature outside the sensor's range"
      :soak_takes_no_time(index) => "the soak at index {index} takes no time"
    }
  }
}

// A setpoint that the probe can't measure would drive the beer until the probe stopped working.
fn check_profile(settings: Settings, steps: [Step]) fails BadProfile {
  claim succeeds == can_follow(settings, steps)
  claim (fails :no_steps) == (steps.size == 0)
  claim if fails :outside_sensor_range(index) {
    index < steps.size
      and not can_measure(settings, steps[index])
      and every earlier in 0..index { is_allowed(settings, steps[earlier]) }
  }

  claim if fails :soak_takes_no_time(index) {
    index < steps.size
      and can_measure(settings, steps[index])
      and is_empty_soak(steps[index])
      and every earlier in 0..index { is_allowed(settings, steps[earlier]) }
  }

  if steps.is_empty() { fail :no_steps }
  for index, step in steps {
    if not settings.is_in_sensor_range(step.start_temperature())
        or not settings.is_in_sensor_range(step.end_temperature()) {
      fail :outside_sensor_range(index)
    }

    if step is :soak(_, duration, _) and duration == 0s { fail :soak_takes_no_time(index) }
  }
}

spec fn can_follow(settings: Settings, steps: [Step]) -> Bool {
  steps.size > 0 and every step in steps { is_allowed(settings, step) }
}

spec fn is_allowed(settings: Settings, step: Step) -> Bool {
  can_measure(settings, step) and not is_empty_soak(step)
}

spec fn is_empty_soak(step: Step) -> Bool { step is :soak(_, duration, _) and duration <= 0s }

spec fn can_measure(settings: Settings, step: Step) -> Bool {
  match step {
    :hold(temperature, _) | :soak(temperature, _, _) =>
      settings.sensor_min <= temperature <= settings.sensor_max
    :ramp(from, to, _) =>
      settings.sensor_min <= min(from, to) and max(from, to) <= settings.sensor_max
  }
}
