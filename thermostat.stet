// Decides whether the beer needs heating or cooling.
import ./units { Margin, Tenths }

pub type Relay = heater | cooler
pub type Demand = idle | heat | cool

// Heating or cooling starts when the beer is more than `hysteresis` from the setpoint, and goes on
// until it gets there. The gap keeps a noisy probe from making the relays chatter.
pub fn demand(
  temperature: Tenths,
  setpoint: Tenths,
  hysteresis: Margin,
  running: Relay?,
) -> Demand {
  heat_below = if running == :heater { setpoint } else { setpoint - hysteresis }
  cool_above = if running == :cooler { setpoint } else { setpoint + hysteresis }
  if temperature < heat_below { :heat } else if temperature > cool_above { :cool } else { :idle }
}
