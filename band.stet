// Watches for beer that stays too far from its setpoint.
import ./units { Margin, Tenths }

// Beer that can't be measured isn't being controlled either, so it counts as outside the band.
// `no_change` is for a relay that stays on while the reading stays the same, in the band or not.
pub type Alarm = too_warm | too_cold | no_reading | no_change

// Returns how the beer is outside the band, or none if it's inside. The band covers everything
// between `from` and `setpoint`, and `band` more on each side. The edges are inside.
pub fn excursion(temperature: Tenths?, from: Tenths, setpoint: Tenths, band: Margin) -> Alarm? {
  claim match result {
    none => temperature is some(tenths)
      and (from - band <= tenths <= setpoint + band or setpoint - band <= tenths <= from + band)
    some(:too_warm) =>
      temperature is some(tenths) and tenths - setpoint > band and tenths - from > band
    some(:too_cold) =>
      temperature is some(tenths) and setpoint - tenths > band and from - tenths > band
    some(:no_reading) => temperature is none
    some(:no_change) => false
  }

  tenths = temperature else return :no_reading
  if tenths > max(from, setpoint) + band { return :too_warm }
  if tenths < min(from, setpoint) - band { return :too_cold }
  none
}
