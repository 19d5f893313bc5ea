# Reviews

## 2027-01-07, at 8d04f35
**No bug found.** The gaps below follow from rules that README.md or NOTES.md gives, but could hurt a user.

### What was tried
All of it was from a separate program that adds the package, and none on real hardware.
- A Controller agreed with a model, written for this review, on about 950,000 answers from 20,000 random runs. They had ties, steps of no duration, soaks, loads, bad readings and wrong times, in units from a microsecond to a year.
- The widest temperatures, times and durations gave no panic. A thousand ticks near the end of 100,000 steps took under 0.1 s.
- A Rig on a slow board was canceled at each half second of a tick, while heating, cooling and idle. It never had both relays on or restarted the compressor early.
- The README's program was built, released and run, with a probe file that was empty, junk, missing, negative, a pipe, a link or under /sys, and a relay that couldn't be written. It switched off on SIGINT, SIGTERM and SIGHUP.

### Gaps for the owner to decide, worst first
Each was seen with an off-time of 5 minutes, a minimum run of 3 and a hold at 18.0, unless it says otherwise. A Rig reads the monotonic clock itself, so the first two need a caller that gives a Controller wrong times.

1. **A clock that sticks can freeze the beer, with no alarm.** The cooler starts for 18.4 at 5:00, and every later tick is dated 6:00. It's still on for 18.0, -5.0 and -55.0. The ticket wants a wrong clock not to freeze the beer. The README warned of the cooler, but not that the alarm's delay stands still too. Should a repeated time end a minimum run?
2. **One time that's far ahead stops cooling and the alarm.** The cooler is running, and one tick is dated 720 h. The next is back at 9:00, and stops it for 18.0. Beer at 30.0 then gets no cooling and no alarm in 96 h, with 26 days still to wait. After a load that's dated 24 h ahead, a dead probe raises no alarm for that day. One such tick also ends a 48 h soak at once. Should a clock that has gone back raise an alarm?
3. **A probe that misses every other reading stalls a soak for good, with no alarm.** With the beer at a 48 h soak's temperature and a tick a minute, all 48 h were left after 14 days. No two successive ticks find the beer there, and each good reading restarts the alarm's delay. Should a soak that makes no progress raise one?
4. **The relays stay on if the program is killed.** SIGQUIT (Ctrl-\\) left the README's program with the heater on. Only a cutout in the hardware covers that.
5. **A soak counts time that nobody measured.** A Rig found the beer at 2.0 and was switched off. The beer rose to 14.0, and was back at 2.0 for the next tick, 48 h later. That ended the 48 h soak. Should a long gap, or switching off, break the count?
6. **Nothing limits a minimum run's overcooling.** A 30 minute run, on a cooler that takes off a degree a minute, took the beer from 18.4 to -11.6. Should there be a floor?
7. **Dropped readings still cut runs short.** In a week of ticks 10 s apart, with 1 reading in 100 missing at random, 31 of 173 runs were under the minimum. With every tenth missing, all 1,000 were. Neither raised an alarm. This is the first open question in NOTES.md.
8. **A board that resets without saying so skips the off-time.** With the cooler dropped between two ticks, the Rig switched it on again 10 s later.
9. **A restart on the way to a soak gives a false alarm.** Resumed 2 h into a 30 h travel time, the README's cold crash was `:too_warm` 30 minutes later. Without the restart it had no alarm.

Smaller things: a slow board made a 3 minute run last 170.2 s. After `Rig.load`, `last_status.elapsed` is the old profile's until the next tick, so it's the wrong one to save. The fake panics if its temperature overflows an Int. A soak with the longest possible duration can't be skipped by `elapsed + left`.
