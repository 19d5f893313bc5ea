// Compares the controller with a model that counts whole minutes, and looks back through the whole
// history in place of keeping timers. The numbers are small so that edges and ties are common.
import fermenter { Alarm, Controller, Settings, Status, Step }

type Level = Int where 0 <= it <= 12
type Reading = Int where -2 <= it <= 14
type Few = Int where 0 <= it <= 4
type Minutes = Int where 0 <= it <= 12
type Offset = Int where -3 <= it <= 3
type Gap = Int where -1 <= it <= 4
type Fall = Int where 4 <= it <= 11
type Kind = hold | ramp_to(Level) | soak(Minutes)

// Readings that are `near` the setpoint, or `steady` on it, let soaks end. A `frozen` probe
// repeats its last answer, and one that `falls` is that far below it. A `reload` has the minutes
// elapsed, and is followed by a tick.
type Probe = silent | reads(Reading) | near(Offset) | frozen | falls(Fall)
type Action = tick(Probe) | steady | reload(Minutes, Probe)

data Leg { from: Level, kind: Kind, minutes: Few }

// A tick is dated from the latest time that's been given, so a negative gap is a wrong clock.
data Tick { minutes_later: Gap, action: Action }

data Knobs {
  off_minutes: Few,
  run_minutes: Minutes,
  hysteresis: Few,
  band: Few,
  alarm_minutes: Few,
  no_change_minutes: Few,
  // This leaves room for a reading to fall by more than a degree.
  has_deep_sensor: Bool,
}

fn Knobs.settings(self) -> Settings {
  Settings {
    sensor_min: if @has_deep_sensor { -30 } else { 0 },
    sensor_max: 12,
    min_off_time: @off_minutes * 1m,
    min_run_time: @run_minutes * 1m,
    hysteresis: @hysteresis,
    band: @band,
    alarm_after: @alarm_minutes * 1m,
    no_change_after: @no_change_minutes * 1m,
  }
}

fn Leg.to(self) -> Level {
  if @kind is :ramp_to(to) { to } else { @from }
}

// A soak of no duration is refused, which soak.tests covers.
fn Leg.length(self) -> Int {
  if @kind is :soak(_) { @minutes + 1 } else { @minutes }
}

// The step and the setpoint for each minute of a profile.
fn timetable(legs: [Leg]) -> List<(Int, Int)> {
  var rows = List<(Int, Int)>()
  for index, leg in legs {
    rise = leg.to() - leg.from
    for minute in 0..leg.length() { rows.push((index, leg.from + rise * minute / leg.length())) }
  }

  rows
}

fn as_step(leg: Leg) -> Step {
  length = leg.length() * 1m
  match leg.kind {
    :hold => :hold(leg.from, length)
    :ramp_to(to) => :ramp(leg.from, to, length)
    :soak(travel) => :soak(leg.from, length, travel * 1m)
  }
}

// What the model knows of one tick.
data Record {
  // The tick's own time, and the latest that's been given so far.
  dated: Int = 0,
  minute: Int = 0,
  // What the probe answered, and the same if that was within the sensor's range.
  reading: Int? = none,
  temperature: Int? = none,
  // How many loads came before the tick, and the soak that it reported.
  loads: Int = 0,
  soak: Int? = none,
  is_there: Bool = false,
  heater: Bool = false,
  cooler: Bool = false,
  is_outside: Bool = false,
}

// Whether the beer was measured within `band` of a temperature.
fn Record.is_near(self, temperature: Int, band: Int) -> Bool {
  @temperature is some(tenths) and (tenths - temperature).abs() <= band
}

type Model {
  knobs: Knobs,
  legs: List<Leg>,
  rows: List<(Int, Int)>,
  // The compressor is taken to have run until start-up.
  history: List<Record> = [Record { cooler: true }, Record {}],
  elapsed: Int = 0,
  loaded_at: Int = 0,
  loads: Int = 0,
}

fn Model.latest(self) -> Record { @history[@history.size - 1] }

// The tick after the latest one that matches, or the first tick if none does.
fn Model.tick_after_last(self, matches: fn(Record) -> Bool) -> Record? {
  @history.get((@history.find_last_where(matches) else -1) + 1)
}

// The profile.

fn Model.step(self) -> Int? { @rows.get(@elapsed)?.0 }

fn Model.setpoint(self) -> Int { @rows.get(@elapsed)?.1 else @legs[@legs.size - 1].to() }

fn Model.soak(self) -> Int? {
  index = try @step()
  if @legs[index].kind is :soak(_) { index } else { none }
}

fn Model.load(edit self, elapsed: Int) {
  @elapsed = elapsed
  @loaded_at = elapsed
  @loads += 1
}

// Each minute counts unless it's in a soak that the two ticks didn't both find the beer at.
fn Model.count_minutes(edit self, now: Record) {
  before = @latest()
  for _ in before.minute..now.minute {
    if @soak() is some(index) {
      was_there = before.soak == index and before.is_there and before.loads == @loads
      if not (was_there and now.is_near(@legs[index].from, @knobs.band)) { break }
    }

    @elapsed += 1
  }
}

// The relays.

fn Model.is_in_min_run(self, now: Record) -> Bool {
  tenths = now.temperature else return false
  same_time = @history[(@history.find_last_where(past => past.dated != now.dated) else -1) + 1..]
  first = same_time.filter_map(past => past.temperature).first() else tenths
  has_fallen_over_a_degree = tenths < first - 10
  not has_fallen_over_a_degree
    and now.dated >= @latest().minute
    and @tick_after_last(past => not past.cooler) is some(started)
    and now.dated - started.dated < @knobs.run_minutes
}

// Whether the heater and the cooler are on, and how long a call for cooling has to wait.
fn Model.relays(self, now: Record) -> (Bool, Bool, Duration?) {
  tenths = now.temperature else return (false, false, none)
  error = tenths - @setpoint()
  is_cold = error < -@knobs.hysteresis or (@latest().heater and error < 0)
  is_warm = error > @knobs.hysteresis or (@latest().cooler and error > 0)
  wait = match @tick_after_last(past => past.cooler) {
    some(stop) => stop.minute + @knobs.off_minutes - now.dated
    none => 0
  }

  cooler = @is_in_min_run(now) or (is_warm and wait <= 0)
  (is_cold and not cooler, cooler, if is_warm and wait > 0 { some(wait * 1m) } else { none })
}

// The alarms.

// The temperature that the beer is on its way from, if it's on its way to a soak.
fn Model.origin(self, now: Record) -> Int? {
  index = try now.soak
  :soak(travel) = @legs[index].kind else return none
  if @rows[@loaded_at].0 == index { return none }
  in_soak = @history.filter(past => past.soak == index and past.loads == @loads) + [now]
  is_on_its_way = now.minute - in_soak[0].minute < travel and not in_soak.any(past => past.is_there)
  if is_on_its_way { @legs[index - 1].to() } else { none }
}

fn Model.is_outside(self, now: Record) -> Bool {
  origin = @origin(now) else return not now.is_there
  tenths = now.temperature else return true
  ends = [origin, @setpoint()].sorted()
  not (ends[0] - @knobs.band <= tenths <= ends[1] + @knobs.band)
}

// The alarm at the latest tick in the history.
fn Model.alarm(self) -> Alarm? {
  now = @latest()
  left_at = @tick_after_last(past => not past.is_outside)?.minute
  if left_at is some(since) and now.minute - since >= @knobs.alarm_minutes {
    tenths = now.temperature else return :no_reading
    return if tenths > @setpoint() { :too_warm } else { :too_cold }
  }

  changed_at = try @tick_after_last(past => {
    has_same_relay_on = (past.heater and now.heater) or (past.cooler and now.cooler)
    past.reading != now.reading or not has_same_relay_on
  })?.minute

  if 0 < @knobs.no_change_minutes <= now.minute - changed_at { :no_change } else { none }
}

// A whole tick.

fn Model.reading_for(self, action: Action) -> Int? {
  match action {
    :tick(probe) | :reload(_, probe) => match probe {
      :silent => none
      :reads(tenths) => tenths
      :near(offset) => @setpoint() + offset
      :frozen => @latest().reading
      :falls(tenths) => (@latest().reading else @setpoint()) - tenths
    }
    :steady => @setpoint()
  }
}

// Adds a tick to the history, and returns the status that it should have.
fn Model.tick(edit self, dated: Int, reading: Int?) -> Status {
  settings = @knobs.settings()
  var now = Record { dated, minute: max(dated, @latest().minute), reading, loads: @loads }
  if reading is some(tenths) and settings.sensor_min <= tenths <= settings.sensor_max {
    now.temperature = tenths
  }

  @count_minutes(now)
  now.soak = @soak()
  now.is_there = now.is_near(@setpoint(), @knobs.band)

  (heater, cooler, cooling_wait) = @relays(now)
  now.heater = heater
  now.cooler = cooler
  now.is_outside = @is_outside(now)
  @history.push(now)

  Status {
    heater,
    cooler,
    cooling_wait,
    temperature: now.temperature,
    setpoint: @setpoint(),
    step: @step(),
    left_in_step: @step().map(index => @rows[@elapsed..].count(row => row.0 == index) * 1m),
    is_waiting: now.soak is not none and not now.is_there,
    elapsed: @elapsed * 1m,
    alarm: @alarm(),
  }
}

test "the controller agrees with the model" (
  knobs: Knobs,
  first: Leg,
  rest: List<Leg>,
  ticks: List<Tick>,
) {
  legs = [first] + rest
  start = Clock.monotonic()
  var controller = Controller.new(knobs.settings(), legs.map(as_step), start)
  var model = Model { knobs, legs, rows: timetable(legs) }
  for tick in ticks {
    minute = model.latest().minute
    if tick.action is :reload(elapsed, _) {
      controller.load(legs.map(as_step), start + minute * 1m, elapsed * 1m)
      model.load(elapsed)
    }

    dated = minute + tick.minutes_later
    reading = model.reading_for(tick.action)
    expect controller.step(start + dated * 1m, reading) == model.tick(dated, reading)
  }
}
