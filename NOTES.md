# Notes

## Open questions
- **Does the off-time apply at start-up?** The spec counts it from the cooler's last stop, which a new controller can't know, and a power cut may have stopped it a moment ago. So start-up counts as a stop.
- **Is the beer outside its band while the probe gives no usable reading?** The spec doesn't say. It counts as outside, since both relays are off and the brewer would otherwise never get an alarm.
- **What happens after the last step?** The spec doesn't say. Its end temperature is held, since switching off would let finished beer warm up or freeze.
- **Should a Rig read the relays back?** It only sees the board's answers. So if a board resets and drops a running cooler, the next tick restarts it with no off-time. And a command that lands after it has timed out can leave both relays on until the next tick. Today the provider has to prevent both. Reading back would catch the first, but every provider would have to support it.
- **Should a canceled Rig have time for both relays?** A package only gets 5 seconds after a cancel. If one relay hangs and an earlier program left the other on, that one may stay on, and the call fails with `:may_be_on`. Sending both commands at once would cover it, but users would have to grant `tasks`, and providers would have to take two calls at a time.
- **Should a program have to switch its Rig off?** One that drops it, or fails out of `main`, leaves a relay on. The compiler could require a last call that switches off, but every caller would have to change.

## Rules that must always hold
1. The heater and the cooler are never on together.
2. My compressor never starts until it has been off for the whole minimum off-time.
3. During a ramp, the setpoint is never beyond the ramp's start or end temperature.
4. A probe reading outside the sensor's range turns both relays off.
5. My beer is never heated when it's at or above the setpoint, or cooled when it's at or below it.
6. I'm told when my beer has stayed outside its band for too long, and not before.
7. The steps run in order, each for its own duration, and I'm told which one is running.

## Other rules
- A step includes its first instant and not its last, so one that takes no time is passed over.
- A ramp starts from its own first temperature, wherever the step before it ended. Its setpoint is rounded toward that temperature.
- A time that's earlier than one already given counts as that one, except that the cooler only starts once the tick's own time is past the off-time. So after a time that's wrongly far ahead, the profile and the alarm's delay stand still until the clock catches up, and a cooler that stops meanwhile stays off.
- Steps go by time alone. The profile doesn't pause for an alarm, a bad reading or beer that lags behind.
- Heating never waits for the compressor, and may start at the tick when cooling stops.
- The band's edges are inside it. One reading inside clears the alarm and restarts its delay.
- A Rig's off-time first counts from its first confirmed command to stop the cooler, in case an earlier program left it on.
- A Rig sends both relays their state at every tick, even if nothing has changed.
- Switching a Rig off, or a missed command, doesn't pause the profile or the alarm's delay. Heating and cooling then only start again beyond the hysteresis.
- `switch_off` begins with the relay that was last switched on, so that the other can't hold it up. If neither has been, it begins with the heater.
- If the board misses a command at a tick that would have started the cooler, the off-time starts again.
- A profile that's refused leaves the old one running.
