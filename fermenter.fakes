// A fake probe and relay board, for testing profiles without hardware. A test that says
// `with fermenter` gets one FakeFermenter as both ports, and reaches its fields through either.

pub type ProbeState = working | silent | reads(Int)

// A relay that changed.
pub data Switch { time: MonotonicTime, relay: Relay, is_on: Bool }

// The beer only moves when a port is called, by all the time since the call before. So after a
// sleep, call `Probe.read()` before you look at its temperature, or change that or a rate.
pub shared type FakeFermenter {
  // The beer's temperature, in tenths of a degree.
  pub temperature: Int = 200,
  // How many tenths an hour the beer gains with the heater on, and loses with the cooler on.
  pub heating_rate: Int = 20,
  pub cooling_rate: Int = 20,
  // How many tenths an hour it gains all the time, from the yeast and the room. It can be negative.
  pub drift_rate: Int = 0,
  pub probe: ProbeState = :working,
  // A relay that stays as it is, and fails every command.
  pub stuck: Relay? = none,
  pub heater: Bool = false,
  pub cooler: Bool = false,
  pub switches: List<Switch> = [],
  // The beer is up to date as of this time, apart from `carry`, which is less than a tenth.
  pub updated: MonotonicTime? = none,
  pub carry: Duration = 0s,
}

pub FakeFermenter is Probe {
  fn read(edit self) -> Probe.read {
    @catch_up()
    match @probe {
      :working => :tenths(@temperature)
      :silent => :failed
      :reads(tenths) => :tenths(tenths)
    }
  }
}

pub FakeFermenter is Relays {
  fn set(edit self, relay: Relay, is_on: Bool) -> Relays.set {
    @catch_up()
    if @stuck == relay { return :failed }
    edit state = if relay is :heater { @heater } else { @cooler }
    if state != is_on {
      state = is_on
      @switches.push(Switch { time: Clock.monotonic(), relay, is_on })
    }

    :done
  }
}

// Warms or cools the beer for the time since the last call.
fn FakeFermenter.catch_up(edit self) {
  now = Clock.monotonic()
  var rate = @drift_rate
  if @heater { rate += @heating_rate }
  if @cooler { rate -= @cooling_rate }
  @carry += (now - (@updated else now)) * rate
  @temperature += @carry / 1h
  @carry %= 1h
  @updated = now
}

with Probe, Relays = replaceable(FakeFermenter {})
