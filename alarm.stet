// The alarms, and which of them is reported when two are due.
import ./band { Excursion }

// The first three are for beer that has stayed outside its band, or unmeasured. `no_change` is for
// a relay that stays on while the reading stays the same, in the band or not.
pub type Alarm = too_warm | too_cold | no_reading | no_change

pub table most_urgent(excursion: Excursion?, is_unchanged: Bool) -> Alarm? {
  some(:too_warm)   | _     => :too_warm
  some(:too_cold)   | _     => :too_cold
  some(:no_reading) | _     => :no_reading
  none              | true  => :no_change
  none              | false => none
}
