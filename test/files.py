#!/usr/bin/env python3
# Runs the README's program on a probe's file with odd contents, and a relay's file that's locked.
import fcntl
import signal
import tempfile
import time

from support.app import App
from support.running import Heating, Run, run_cases, slack, wait_until


def first_tick_sets(program, contents, expected):
    # Both relays' files start with something else in them, which shows when each has been set.
    with Run([program], contents, relay_state="?") as run:
        def states():
            return {relay: run.file(relay).read_text() for relay in expected}

        wait_until(lambda: "?" not in states().values(), 5 + slack, "both relays have been set")
        assert states() == expected, f"the relays are {states()}"


def locked_cooler_switches_the_heater_off(program):
    with tempfile.TemporaryFile("w+") as log, Heating([program], 17.0, stderr=log) as run:
        with run.file("cooler").open("r+") as cooler:
            fcntl.flock(cooler, fcntl.LOCK_EX)

            # The next tick is 10 seconds after the first, and its command gets 5.
            time.sleep(15 - slack)
            assert run.relays() == {"heater"}, "the command didn't get its time"
            wait_until(lambda: not run.relays(), 2 * slack, "the heater is off")

            run.process.send_signal(signal.SIGTERM)
            wait_until(lambda: run.process.poll() is not None, 10 + slack, "the program has ended")
            assert run.process.returncode == 1, f"it ended with {run.process.returncode}"
            assert not run.relays(), f"it ended with {run.relays()} on"
            log.seek(0)
            assert "a relay may still be on" in log.readlines()[-1]


with tempfile.TemporaryDirectory() as folder:
    program = App(folder).build("program")
    heating = {"heater": "1", "cooler": "0"}
    idle = {"heater": "0", "cooler": "0"}
    run_cases([
        (first_tick_sets, program, "17699", heating),
        *[(first_tick_sets, program, contents, idle) for contents in ["17700", "junk", ""]],
        (locked_cooler_switches_the_heater_off, program),
    ])
