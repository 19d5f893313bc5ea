const ale: List<Step> = [
  :hold(180, 96h),
  :ramp(180, 210, 30h),
  :hold(210, 48h),
  :ramp(210, 20, 19h),
]

test "each step starts at the instant that the one before it ends" {
  expect target_at(ale, 0s) == Target { step: 0, setpoint: 180, left: 96h }
  expect target_at(ale, 96h - 1us) == Target { step: 0, setpoint: 180, left: 1us }
  expect target_at(ale, 96h) == Target { step: 1, setpoint: 180, left: 30h }
  expect target_at(ale, 126h) == Target { step: 2, setpoint: 210, left: 48h }
  expect target_at(ale, 174h) == Target { step: 3, setpoint: 210, left: 19h }
}

test "a ramp moves in whole tenths, and never runs ahead of its line" {
  expect target_at(ale, 97h - 1us).setpoint == 180
  expect target_at(ale, 97h).setpoint == 181
  expect target_at(ale, 111h).setpoint == 195
  expect target_at(ale, 174h + 5m).setpoint == 210
  expect target_at(ale, 174h + 6m).setpoint == 209
  expect target_at(ale, 193h - 1us).setpoint == 21
}

test "the last temperature is held once the profile has ended" {
  expect target_at(ale, each(193h, 1_000_000h)) == Target { step: none, setpoint: 20, left: none }
}

test "a step that takes no time is passed over" {
  steps: List<Step> = [:ramp(0, 900, 0s), :hold(180, 1h), :hold(-10, 0s)]
  expect target_at(steps, 0s) == Target { step: 1, setpoint: 180, left: 1h }
  expect target_at(steps, 1h) == Target { step: none, setpoint: -10, left: none }
}

test "the widest and longest ramps don't overflow" {
  longest = (1 << 60) * 1us
  widest = Step.ramp(-(1 << 31), (1 << 31) - 1, longest)
  expect target_at([widest, widest], longest / 2)
    == Target { step: 0, setpoint: -1, left: longest / 2 }
  expect target_at([widest, widest], longest)
    == Target { step: 1, setpoint: -(1 << 31), left: longest }
}
