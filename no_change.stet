// Watches for a relay that stays on while the reading stays the same. A probe that has frozen
// inside the band would otherwise keep a relay on for good, with no alarm.
import ./thermostat { Relay }
import ./units { Span, Tenths }

// The latest ticks that have all asked for the same relay, and had the same reading.
pub data Plateau { relay: Relay, temperature: Tenths, since: MonotonicTime }

// Returns the plateau once there's been another tick, which asked for `relay`.
pub fn plateau(
  before: Plateau?,
  time: MonotonicTime,
  relay: Relay?,
  temperature: Tenths?,
) -> Plateau? {
  fresh = Plateau { relay: try relay, temperature: try temperature, since: time }
  if before?.relay == relay and before?.temperature == temperature { before } else { fresh }
}

// Whether a plateau has lasted for long enough to raise the alarm. A delay of zero turns that off.
pub fn is_due(current: Plateau?, time: MonotonicTime, delay: Span) -> Bool {
  current?.since is some(since) and 0s < delay <= time - since
}
