#!/usr/bin/env python3
# Runs the README's program while strace holds up its calls on a device, as a stuck driver would.
import os
import shutil
import signal
import subprocess
import sys
import tempfile
import time
from contextlib import contextmanager
from pathlib import Path

from support.app import App
from support.running import Heating, run_cases, slack, wait_until


def can_attach():
    if not shutil.which("strace"):
        return False
    with subprocess.Popen(["sleep", "1"]) as sleeper:
        return subprocess.run(["strace", "-qq", "-o", os.devnull, "-p", str(sleeper.pid)]).returncode == 0


# Holds up the program's next such call on a device, for 40 seconds or until the block ends. The
# block begins when that call does.
@contextmanager
def hang(run, device, call):
    log = run.folder.parent / "trace"
    log.touch()
    strace = subprocess.Popen([
        "strace", "--quiet=all", "-f", "-p", str(run.process.pid), "-o", log, "-P", run.file(device),
        "-e", f"trace={call}", "-e", f"inject={call}:delay_enter=40s",
    ])
    try:
        wait_until(lambda: "(" in log.read_text(), 20 + slack, "the call has begun")
        yield
    finally:
        strace.kill()
        strace.wait()


def hung_probe_switches_off(program, call):
    with Heating([program], 17.0) as run, hang(run, "probe", call):
        time.sleep(5 - slack)
        assert run.relays() == {"heater"}, "the probe didn't get its time"
        wait_until(lambda: not run.relays(), 2 * slack, "both relays are off")


def signal_ends_it_while_the_probe_hangs(program, call, sign):
    with Heating([program], 17.0) as run:
        with hang(run, "probe", call):
            time.sleep(2)
            run.process.send_signal(sign)
            wait_until(lambda: not run.relays(), 2, "both relays are off")
        run.expect_clean_end()


if not can_attach():
    Path(os.environ["SKIP_FILE"]).write_text("It needs strace, and the right to attach it.")
    sys.exit()

with tempfile.TemporaryDirectory() as folder:
    app = App(folder)
    program = app.build("program")
    reads = "/^p?read"
    run_cases([
        (hung_probe_switches_off, program, reads),
        (signal_ends_it_while_the_probe_hangs, program, reads, signal.SIGTERM),
        (signal_ends_it_while_the_probe_hangs, program, reads, signal.SIGINT),
    ])
