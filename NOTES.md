# Notes

## Open questions
- **Which is "the step before" a soak, if that step takes no time?** The ticket doesn't say. It's the one just before the soak in the list, though it's passed over. So after a hold at 20.0 and one of no duration at 10.0, a soak at 2.0 only stretches the band up to 10.0.

## Rules that must always hold
1. The heater and the cooler are never on together.
2. My compressor never starts until it has been off for the whole minimum off-time.
3. During a ramp, the setpoint is never beyond the ramp's start or end temperature.
4. A probe reading outside the sensor's range turns both relays off.
5. My beer is never heated when it's at or above the setpoint, or cooled when it's at or below it.
6. I'm told when my beer has stayed outside its band for too long, and not before. The band is only stretched while the beer is on its way to a soak.
7. The steps run in order, each until its own duration has been counted, and I'm told which one is running.
8. A soak never ends until my beer has been measured at its temperature for all the time that it had left when I started or loaded the profile.
9. If my beer never gets to a soak's temperature, the alarm is only put off by the travel time. A dead probe's alarm isn't put off at all.

## Other rules
- A step includes its first instant and not its last, so a hold or a ramp that takes no time is passed over. A profile that only has those before a soak starts in that soak, and gets no travel time for it.
- A ramp starts from its own first temperature, wherever the step before it ended. Its setpoint is rounded toward that temperature.
- A time that's earlier than one already given counts as that one, except that the cooler only starts once the tick's own time is past the off-time. So after a time that's wrongly far ahead, the profile, a soak's travel time and the alarm's delay stand still until the clock catches up, and a cooler that stops meanwhile stays off.
- Holds and ramps go by time alone. They don't pause for an alarm, a bad reading or beer that lags behind.
- A soak counts the whole time between two ticks that find the beer there, however far apart they are, and even if the Rig was switched off between them.
- Loading the same profile again is a load like any other. A soak doesn't count the time between the ticks on either side of it, and loses any travel time that it had left.
- Heating never waits for the compressor, and may start at the tick when cooling stops.
- The band's edges are inside it. One reading inside clears the alarm and restarts its delay.
- A Rig's off-time first counts from its first confirmed command to stop the cooler, in case an earlier program left it on.
- A Rig sends both relays their state at every tick, even if nothing has changed.
- Switching a Rig off, or a missed command, doesn't pause the profile or the alarm's delay. Heating and cooling then only start again beyond the hysteresis.
- `switch_off` begins with the relay that was last switched on, so that the other can't hold it up. If neither has been, it begins with the heater.
- If the board misses a command at a tick that would have started the cooler, the off-time starts again.
- A refusal names the first step at fault, and its temperature before its duration.
- A profile that's refused leaves the old one running, with a soak's count and travel time as they were.
