// Watches for beer that stays too far from its setpoint.
import ./units { Margin, Span, Tenths }

// Beer that can't be measured isn't being controlled either, so it counts as outside the band.
pub type Excursion = too_warm | too_cold | no_reading

// The beer's way to a soak, from the end temperature of the step before.
pub data Trip { from: Tenths, since: MonotonicTime, travel_time: Span }

pub type Watch {
  // The first of the latest ticks that have all found the beer outside its band.
  pub readonly outside_since: MonotonicTime? = none,
  // While the beer is on its way to a soak, the band is stretched to cover this.
  pub readonly trip: Trip? = none,
}

pub fn Watch.new() -> Watch { Watch {} }

pub fn Watch.begin_trip(edit self, trip: Trip) { @trip = trip }

pub fn Watch.end_trip(edit self) { @trip = none }

// Takes one tick's reading. Returns how the beer is outside its band, once every tick for `delay`
// has found it outside.
pub fn Watch.check(
  edit self,
  time: MonotonicTime,
  temperature: Tenths?,
  setpoint: Tenths,
  band: Margin,
  delay: Span,
) -> Excursion? {
  if @trip is some(trip) and time - trip.since >= trip.travel_time { @end_trip() }
  outside = excursion(temperature, @trip?.from else setpoint, setpoint, band) else {
    @outside_since = none
    return none
  }

  since = @outside_since else time
  @outside_since = since
  if time - since >= delay { outside } else { none }
}

// Returns how the beer is outside the band, or none if it's inside. The band covers everything
// between `from` and `setpoint`, and `band` more on each side. The edges are inside.
pub fn excursion(temperature: Tenths?, from: Tenths, setpoint: Tenths, band: Margin) -> Excursion? {
  claim match result {
    none => temperature is some(tenths)
      and (from - band <= tenths <= setpoint + band or setpoint - band <= tenths <= from + band)
    some(:too_warm) =>
      temperature is some(tenths) and tenths - setpoint > band and tenths - from > band
    some(:too_cold) =>
      temperature is some(tenths) and setpoint - tenths > band and from - tenths > band
    some(:no_reading) => temperature is none
  }

  tenths = temperature else return :no_reading
  if tenths > max(from, setpoint) + band { return :too_warm }
  if tenths < min(from, setpoint) - band { return :too_cold }
  none
}
