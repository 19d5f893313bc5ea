# Notes

## Rules that must always hold
1. The heater and the cooler are never on together.
2. My compressor never starts until it has been off for the whole minimum off-time. After a missed command, that counts from when the board next confirms that it's off.
3. During a ramp, the setpoint is never beyond the ramp's start or end temperature.
4. A probe reading outside the sensor's range turns both relays off.
5. My beer is never heated when it's at or above the setpoint.
6. Reaching the setpoint doesn't stop my compressor before its minimum run time is over, and that's the only time when beer at or below the setpoint is cooled. The minimum run lets go at a tick whose clock has gone back, or has stood still while the beer fell more than a degree below the first usable reading at that time.
7. I'm told when my beer has stayed outside its band for too long, and not before. The band is only stretched while the beer is on its way to a soak, which puts the alarm off by no more than the travel time, and a dead probe's not at all.
8. I'm told when the ticks have asked for the same relay for the set time, with no change in the reading.
9. The steps run in order, each until its own duration has been counted, and I'm told which one is running.
10. A soak never ends until my beer has been measured at its temperature for all the time that it had left when I started or loaded the profile.

## Other rules
### The profile
- A step includes its first instant and not its last, so a hold or a ramp that takes no time is passed over. A profile that only has those before a soak starts in that soak.
- The step before a soak is the one before it in the list, even if it takes no time. So after a hold at 20.0 and one of no duration at 10.0, a soak at 2.0 only stretches the band up to 10.0.
- A ramp starts from its own first temperature, wherever the step before it ended.
- A refusal names the first step at fault, and its temperature before its duration.

### The clock and the minimum run
- A time that's earlier than one already given counts as that one. But the cooler only starts once the tick's own time is past the off-time, and its minimum run counts from that tick's own time.
- A tick at which the minimum run lets go doesn't cancel the run. If the cooler stays on, the rest of it still applies.
- A load or a bad reading between ticks that were given the same time doesn't change which usable reading was their first.
- Heating may start at the very tick when cooling stops.

### A Rig
- Its off-time first counts from its first confirmed command to stop the cooler, in case an earlier program left it on.
- It sends both relays their state at every tick, even if nothing has changed.
- `switch_off` begins with the relay that was last switched on, so that the other can't hold it up. If neither has been, it begins with the heater.
- If `switch_off` has the cooler confirmed off and then misses the heater's command, the off-time only starts at the next tick or `switch_off`.

### The README's program
- Another program that holds the lock on a relay's file makes that relay's commands time out.
- It exits with 0 after any signal that it catches, unless it couldn't switch off. It doesn't count the lines that it drops.
