# Notes

## Open questions
- **Should a relay that's stuck on raise the alarm for no change, once the ticks have stopped asking for it?** The count goes by what each tick asks for. A stuck heater that's still wanted raises it. A stuck cooler isn't asked for again after a missed command, so it doesn't, though every tick then fails with `:may_be_on`.
- **Should a fall on a stuck clock count from the highest reading?** The ticket counts it from the first usable one at that time, and so does the code. So after 18.0 and 19.0 at one time, a minimum run still cools at 17.0, which is two degrees below the highest.

## Rules that must always hold
1. The heater and the cooler are never on together.
2. My compressor never starts until it has been off for the whole minimum off-time.
3. During a ramp, the setpoint is never beyond the ramp's start or end temperature.
4. A probe reading outside the sensor's range turns both relays off.
5. My beer is never heated when it's at or above the setpoint. It's only cooled at or below the setpoint within the minimum run time of the compressor's start.
6. I'm told when my beer has stayed outside its band for too long, and not before. The band is only stretched while the beer is on its way to a soak.
7. The steps run in order, each until its own duration has been counted, and I'm told which one is running.
8. A soak never ends until my beer has been measured at its temperature for all the time that it had left when I started or loaded the profile.
9. If my beer never gets to a soak's temperature, the alarm is only put off by the travel time. A dead probe's alarm isn't put off at all.
10. With a sound clock, reaching the setpoint never stops my compressor before its minimum run time is over. A clock isn't sound if it goes back, or stands still while the beer falls by more than a degree.
11. I'm told when a relay has been on for the set time with no change in the reading.
12. While the clock stands still, a minimum run never keeps cooling beer that has fallen by more than a degree.
13. After a missed command, my compressor doesn't start until it has been confirmed off for the whole off-time.

## Other rules
- A step includes its first instant and not its last, so a hold or a ramp that takes no time is passed over. A profile that only has those before a soak starts in that soak, and gets no travel time for it.
- The step before a soak is the one before it in the list, even if it takes no time. So after a hold at 20.0 and one of no duration at 10.0, a soak at 2.0 only stretches the band up to 10.0.
- A ramp starts from its own first temperature, wherever the step before it ended. Its setpoint is rounded toward that temperature.
- A time that's earlier than one already given counts as that one, except that the cooler only starts once the tick's own time is past the off-time, and a minimum run doesn't keep it on at such a tick. So after a time that's wrongly far ahead, the profile, a soak's travel time and the alarms' delays stand still until the clock catches up, and a cooler that stops meanwhile stays off.
- A minimum run counts from the time that its first tick was given, even if that's earlier than one already given. A tick that's dated too early, or that finds the clock stuck, doesn't cancel the run: if the cooler stays on, the rest of it still applies.
- Successive ticks have the same time if they were given the same one. A load or a bad reading between them doesn't change which reading was their first.
- Holds and ramps go by time alone. They don't pause for an alarm, a bad reading or beer that lags behind.
- A soak counts the whole time between two ticks that find the beer there, however far apart they are, and even if the Rig was switched off between them.
- Loading the same profile again is a load like any other. A soak doesn't count the time between the ticks on either side of it, and loses any travel time that it had left.
- Heating waits for a minimum run, but never for the off-time. It may start at the tick when cooling stops, if the beer is beyond the hysteresis.
- A new step or a new profile neither ends a minimum run nor restarts it. Switching a Rig off or a missed command ends it, and the next start gets a whole new one.
- The band's edges are inside it. One reading inside clears the alarm and restarts its delay.
- A Rig's off-time first counts from its first confirmed command to stop the cooler, in case an earlier program left it on.
- A Rig sends both relays their state at every tick, even if nothing has changed.
- Switching a Rig off, or a missed command, doesn't pause the profile or the delay of the band's alarm. Heating and cooling then only start again beyond the hysteresis.
- `switch_off` begins with the relay that was last switched on, so that the other can't hold it up. If neither has been, it begins with the heater.
- If `switch_off` has the cooler confirmed off and then misses the heater's command, the off-time only starts at the next tick or `switch_off`.
- The README's program writes a relay's file in place, under a lock. Another program that holds that lock makes the command time out.
- The README's program exits with 0 after any signal that it catches, unless it couldn't switch off. It doesn't count the lines that it drops.
- A refusal names the first step at fault, and its temperature before its duration.
- A profile that's refused leaves the old one running, with a soak's count and travel time as they were.
