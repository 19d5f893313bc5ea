#!/usr/bin/env python3
# Runs the README's program while strace holds up its calls on a device, as a stuck driver would.
import os
import shutil
import signal
import subprocess
import sys
import tempfile
import time
from contextlib import contextmanager
from pathlib import Path

from support.app import App
from support.running import Heating, run_cases, slack, wait_until


def can_attach():
    if not shutil.which("strace"):
        return False
    with subprocess.Popen(["sleep", "1"]) as sleeper:
        strace = subprocess.run(["strace", "-qq", "-o", os.devnull, "-p", str(sleeper.pid)])
    return strace.returncode == 0


# Holds up the program's calls of one kind on a device, for 40 seconds or until the block ends. The
# block begins when the first one does.
@contextmanager
def hang(run, device, call):
    log = run.folder.parent / "trace"
    log.touch()
    strace = subprocess.Popen([
        "strace", "--quiet=all", "-f", "-p", str(run.process.pid), "-o", log,
        "-P", run.file(device), "-P", f"hardware/{device}", "-P", f"hardware/./{device}",
        "-e", f"trace={call}", "-e", f"inject={call}:delay_enter=40s",
    ], stderr=subprocess.DEVNULL)
    try:
        wait_until(lambda: "(" in log.read_text(), 20 + slack, "the call has begun")
        yield
    finally:
        strace.kill()
        strace.wait()


def hung_probe_switches_off(program, call):
    with Heating([program], 17.0) as run, hang(run, "probe", call):
        time.sleep(5 - slack)
        assert run.relays() == {"heater"}, "the probe didn't get its time"
        wait_until(lambda: not run.relays(), 2 * slack, "both relays are off")


def signal_ends_it_while_the_probe_hangs(program, call, sign):
    with Heating([program], 17.0) as run:
        with hang(run, "probe", call):
            time.sleep(2)
            run.process.send_signal(sign)
            wait_until(lambda: not run.relays(), 2, "both relays are off")
        run.expect_clean_end()


def hung_cooler_switches_the_heater_off(program, call):
    with Heating([program], 17.0) as run, hang(run, "cooler", call):
        wait_until(lambda: not run.relays(), 5 + slack, "both relays are off")


# The heater is being told to stay on when it hangs, and the beer then calls for cooling.
def late_write_never_puts_both_on(program, call):
    def watch(seconds):
        deadline = time.monotonic() + seconds
        while time.monotonic() < deadline:
            assert len(run.relays()) < 2, "both relays are on"
            time.sleep(0.01)

    with Heating([program], 17.0) as run:
        with hang(run, "heater", call):
            # strace knows an open file by its full path, so later calls now overtake this one.
            run.folder = run.folder.rename(run.folder.with_name("moved"))
            run.set_probe(30.0)
            watch(13)
        watch(2)
        wait_until(lambda: run.relays() == {"cooler"}, 5 + slack, "cooling has taken over")


if not can_attach():
    Path(os.environ["SKIP_FILE"]).write_text("It needs strace, and the right to attach it.")
    sys.exit()

with tempfile.TemporaryDirectory() as folder:
    app = App(folder)
    program = app.build("program")

    # This one ticks every second, and has no off-time to keep the cooler out of the way.
    quick = app.build("quick", ("sleep(10s)", "sleep(1s)"), ("off_time: 5m", "off_time: 0s"))

    reads = "/^p?read"
    probe_calls = ["/^open", "/stat", reads, "close"]
    relay_calls = ["/^open", "/stat", "/^p?write", "close"]
    run_cases([
        (hung_probe_switches_off, program, reads),
        (signal_ends_it_while_the_probe_hangs, program, reads, signal.SIGTERM),
        (signal_ends_it_while_the_probe_hangs, program, reads, signal.SIGINT),
        *[(hung_probe_switches_off, quick, call) for call in probe_calls],
        *[(hung_cooler_switches_the_heater_off, quick, call) for call in relay_calls],
        *[(late_write_never_puts_both_on, quick, call) for call in relay_calls],
    ])
