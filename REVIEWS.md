# Reviews

## 2027-01-07, at 8d04f35
**No bug found.** The gaps below follow from rules that README.md or NOTES.md gives, but could hurt a user.

### What was tried
All of it was from a separate program that adds the package, and none on real hardware.
- A Controller agreed with a model, written for this review, on about 950,000 answers from 20,000 random runs. They had ties, steps of no duration, soaks, loads, bad readings and wrong times, in units from a microsecond to a year.
- The widest temperatures, times and durations gave no panic. A thousand ticks near the end of 100,000 steps took under 0.1 s.
- A Rig on a slow board was canceled at each half second of a tick, while heating, cooling and idle. It never had both relays on or restarted the compressor early.
- The README's program was built, released and run, with a probe file that was empty, junk, missing, negative, a pipe, a link or under /sys, and a relay that couldn't be written. It switched off on SIGINT, SIGTERM and SIGHUP.

### Gaps for the owner to decide, worst first
Each was seen with an off-time of 5 minutes, a minimum run of 3 and a hold at 18.0, unless it says otherwise. A Rig reads the monotonic clock itself, so the first two need a caller that gives a Controller wrong times.

1. **A clock that sticks can freeze the beer, with no alarm.** The cooler starts for 18.4 at 5:00, and every later tick is dated 6:00. It's still on for 18.0, -5.0 and -55.0. The ticket wants a wrong clock not to freeze the beer. The README warned of the cooler, but not that the alarm's delay stands still too. Should a repeated time end a minimum run?
2. **One time that's far ahead stops cooling and the alarm.** The cooler is running, and one tick is dated 720 h. The next is back at 9:00, and stops it for 18.0. Beer at 30.0 then gets no cooling and no alarm in 96 h, with 26 days still to wait. After a load that's dated 24 h ahead, a dead probe raises no alarm for that day. One such tick also ends a 48 h soak at once. Should a clock that has gone back raise an alarm?
3. **A probe that misses every other reading stalls a soak for good, with no alarm.** With the beer at a 48 h soak's temperature and a tick a minute, all 48 h were left after 14 days. No two successive ticks find the beer there, and each good reading restarts the alarm's delay. Should a soak that makes no progress raise one?
4. **The relays stay on if the program is killed.** SIGQUIT (Ctrl-\\) left the README's program with the heater on. Only a cutout in the hardware covers that.
5. **A soak counts time that nobody measured.** A Rig found the beer at 2.0 and was switched off. The beer rose to 14.0, and was back at 2.0 for the next tick, 48 h later. That ended the 48 h soak. Should a long gap, or switching off, break the count?
6. **Nothing limits a minimum run's overcooling.** A 30 minute run, on a cooler that takes off a degree a minute, took the beer from 18.4 to -11.6. Should there be a floor?
7. **Dropped readings still cut runs short.** In a week of ticks 10 s apart, with 1 reading in 100 missing at random, 31 of 173 runs were under the minimum. With every tenth missing, all 1,000 were. Neither raised an alarm. This is the first open question in NOTES.md.
8. **A board that resets without saying so skips the off-time.** With the cooler dropped between two ticks, the Rig switched it on again 10 s later.
9. **A restart on the way to a soak gives a false alarm.** Resumed 2 h into a 30 h travel time, the README's cold crash was `:too_warm` 30 minutes later. Without the restart it had no alarm.

Smaller things: a slow board made a 3 minute run last 170.2 s. After `Rig.load`, `last_status.elapsed` is the old profile's until the next tick, so it's the wrong one to save. The fake panics if its temperature overflows an Int. A soak with the longest possible duration can't be skipped by `elapsed + left`.

## 2027-01-07, a second review, at 5bc815a
**One bug found,** and six more gaps.

### Bug: a device that hangs in the kernel isn't given up on after 5 seconds, and the heater stays on
- **Input.** The README's program, released, with its probe's path under /sys, as the README says for real devices. The beer is cold, so the first tick switches the heater on. The second tick's read of the probe then hangs. With no real probe here, a read-only /sys file that holds a number stood in, and strace held up its read:
  `strace -f -P PROBE -e trace=preadv2 -e inject=preadv2:delay_enter=60000000:when=6 out/main`
- **The right answer.** After 5 seconds the reading is missing, and both relays go off. README.md says that each device gets 5 seconds to answer, and rig.stet says that this is so that a hang can't leave a relay on. One Ctrl-C should switch off too.
- **What it did.** With hangs of 8, 60 and 300 s, the tick waited for all of it with the heater on. It then used the late reading, kept the heater on and logged nothing. One SIGINT or SIGTERM during the 60 s hang ended the program 10 s later, with "the grace period after a signal ran out", and **left the heater on**.
- **The board too.** With the rename of a relay's file held up for 8 s, the README's provider switched the heater on 3 s after that command had timed out, which the README forbids. The Rig did then switch it off.
- A slow `fsync` of a relay's file does time out, as do the providers in tests/waits.tests, which sleep. `stet doc TASKS.limits` says which calls no limit counts.

### What else was tried
All of it was from a separate program that adds the package, and none on real hardware.
- The README's program with slow syncs, a signal during one, and a pipe for a relay. Each was reported, and the heater ended up off.
- Twelve ways for a caller to copy a Rig or a Controller, or reach into one. The compiler refused them all, apart from `copy` in a test, which Stet allows.
- Two Rigs on two fakes, a new Rig with other settings during a run, a soak straight after a soak, resuming past the end, and `Span.of`, `Tenths.of` and `Margin.of` at their edges. All were right, and so was the demo.

### More gaps for the owner to decide, worst first
The settings are as in the first review.

1. **A probe that freezes at a plausible value cooks or freezes the beer, with no alarm.** Stuck at 17.5, which is inside the band, it kept the heater on for 24 h, and the fake's beer went from 18.0 to 66.0. Stuck at 18.5, the beer went to -29.8. A DS18B20's power-on value of 85.0 did the same, though with `:too_warm`. Should a relay that's been on for hours with no change in the reading raise an alarm?
2. **Pausing the README's program leaves the heater on.** Ctrl-Z does it. So does Ctrl-S while an alarm is being logged, since the log holds up the ticks. With the probe then at 30.0, the heater stayed on until the program was let go, 25 and 45 s later. The README only warns of a program that ends or is killed.
3. **A program that keeps restarting never raises the alarm.** Only `elapsed` carries over, so the alarm's delay and the off-time begin again. With beer at 30.0 and a restart every 25 minutes, there was no alarm in 24 h. With one every 4 minutes, there was no cooling either.
4. **Loading the profile after every tick stalls a soak for good, with no alarm.** A program might do that to follow a file. With the beer at a 48 h soak's temperature, all 48 h were left after 14 days, and `is_waiting` was false. Loading after every other tick made it last 96 h. Should loading the same profile at the same place change nothing?
5. **Failing a command after a reset doesn't always give the compressor its off-time,** as the README says it does. Take a board that resets with its relays on, while the cooler has been off for an hour. It failed its next command, as asked, and the Rig switched the cooler off. The next tick read 18.4, and started it 10 s after that stop. Should every missed command restart the off-time?
6. **One stray reading ends a soak's travel time for good.** On the way from 20.0 to a soak at 1.0, a single 0.0 in the first hour led to 21 h of `:too_warm`. Without it there was no alarm.

Smaller things: with a hysteresis of 2.0 and a band of 1.0, beer at 3.5 got no cooling in 96 h of a soak at 2.0, though it had the alarm. A hold at 0.2 is accepted for a sensor that starts at 0.0, where the heater can never come on. A record that holds a `Span` can't be `Json`, so saving `elapsed` that way needs a conversion. A 60-day lager on the fake, ticked every 10 s, hits Stet's limit on a test's waits unless the test begins with `sim.set_max_delay(0ms)`.
