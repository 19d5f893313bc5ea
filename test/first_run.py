#!/usr/bin/env python3
# Follows the README's instructions for a first run, just as they're shown, and presses Ctrl-C.
import os
import signal
import subprocess
import tempfile
from contextlib import suppress
from pathlib import Path

from support.app import commands, examples, package
from support.running import slack, wait_until

with tempfile.TemporaryDirectory() as folder:
    env = {**os.environ, "FOLDER": str(package)}
    subprocess.run(["sh", "-ec", commands["setup"]], cwd=folder, env=env, check=True)
    brewery = Path(folder) / "brewery"
    (brewery / "src/main.stet").write_text(examples["src/main.stet"])

    def heater():
        with suppress(FileNotFoundError):
            return (brewery / "hardware/heater").read_text()

    shell = subprocess.Popen(["sh", "-ec", commands["start"]], cwd=brewery, start_new_session=True)
    try:
        wait_until(lambda: heater() == "1" or shell.poll() is not None, 120, "the heater is on")
        assert shell.poll() is None, "a command failed"
        os.killpg(shell.pid, signal.SIGINT)
        wait_until(lambda: heater() == "0", slack, "the heater is off")
    finally:
        with suppress(ProcessLookupError):
            os.killpg(shell.pid, signal.SIGKILL)
        shell.wait()

    (brewery / "src/main.tests").write_text(examples["src/main.tests"])
    subprocess.run(["stet", "test"], cwd=brewery, check=True)
