#!/usr/bin/env python3
# Runs the README's program on a terminal and presses keys, or leaves its output unread.
import os
import pty
import tempfile
import time
from contextlib import contextmanager

from support.app import App
from support.running import Heating, run_cases, slack, wait_until


def control(key):
    return bytes([ord(key) ^ 0x40])


# Gives the run, and the end of its terminal that a user types at and reads.
@contextmanager
def on_terminal(program):
    user, terminal = pty.openpty()
    command = ["sh", "-c", 'exec "$0" <>"$1" >&0 2>&0', program, os.ttyname(terminal)]
    with open(user, "r+b", buffering=0) as keyboard, open(terminal):
        with Heating(command, 10.0, start_new_session=True) as run:
            yield run, keyboard


def key_ends_it(program, key):
    with on_terminal(program) as (run, keyboard):
        keyboard.write(control(key))
        run.expect_clean_end()


def stopped_terminal_holds_up_no_tick(program):
    with on_terminal(program) as (run, keyboard):
        keyboard.write(control("S"))
        time.sleep(15)
        run.set_probe(30.0)
        wait_until(lambda: not run.relays(), 10, "the heater is off")


with tempfile.TemporaryDirectory() as folder:
    app = App(folder)
    program = app.build("program")
    always_logging = ("off_time: 5m", "off_time: 5m, alarm_after: 0s")
    noisy = app.build("noisy", always_logging)
    run_cases([
        *[(key_ends_it, program, key) for key in "C\\Z"],
        (stopped_terminal_holds_up_no_tick, noisy),
    ])
