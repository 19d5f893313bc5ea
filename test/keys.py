#!/usr/bin/env python3
# Runs the README's program on a terminal and presses keys, or leaves its output unread.
import os
import pty
import select
import signal
import socket
import tempfile
import time
from contextlib import contextmanager, suppress

from support.app import App
from support.running import Heating, run_cases, slack, wait_until


def control(key):
    return bytes([ord(key) ^ 0x40])


# Gives the run, and the end of its terminal that a user types at and reads.
@contextmanager
def on_terminal(program):
    user, terminal = pty.openpty()
    command = ["sh", "-c", 'exec "$0" <>"$1" >&0 2>&0', program, os.ttyname(terminal)]
    with open(user, "r+b", buffering=0) as keyboard, open(terminal):
        with Heating(command, 10.0, start_new_session=True) as run:
            yield run, keyboard


def key_ends_it(program, key):
    with on_terminal(program) as (run, keyboard):
        keyboard.write(control(key))
        run.expect_clean_end()


def stopped_terminal_holds_up_no_tick(program):
    with on_terminal(program) as (run, keyboard):
        keyboard.write(control("S"))
        time.sleep(15)
        run.set_probe(30.0)
        wait_until(lambda: not run.relays(), 10, "the heater is off")


def key_never_leaves_the_heater_on(program, key):
    with on_terminal(program) as (run, keyboard):
        keyboard.write(control(key))
        time.sleep(2)
        run.set_probe(30.0)
        wait_until(lambda: not run.relays(), 1 + slack, "the heater is off")


def logging_goes_on_once_the_terminal_does(program):
    with on_terminal(program) as (run, keyboard):
        keyboard.write(control("S"))
        time.sleep(2)
        run.set_probe(30.0)
        time.sleep(2)
        keyboard.write(control("Q"))
        shown = bytearray()

        def shows_alarm():
            if select.select([keyboard], [], [], 0)[0]:
                shown.extend(keyboard.read(4096))
            return b"alarm: too_warm\r\n" in shown

        wait_until(shows_alarm, 1 + slack, "the alarm is shown")


# Returns both ends of an output that takes no more.
def unread(kind):
    if kind == "terminal":
        reader, writer = pty.openpty()
    elif kind == "socket":
        reader, writer = (end.detach() for end in socket.socketpair())
    else:
        reader, writer = os.pipe()

    os.set_blocking(writer, False)
    with suppress(BlockingIOError):
        while True:
            os.write(writer, b".")
    os.set_blocking(writer, True)
    if kind == "terminal":
        os.write(reader, control("S"))
    return reader, writer


def unread_output_holds_up_nothing(program, kind, sign):
    reader, writer = unread(kind)
    if kind == "closed pipe":
        os.close(reader)
    with Heating([program], 10.0, stdout=writer, stderr=writer, start_new_session=True) as run:
        run.set_probe(30.0)
        wait_until(lambda: not run.relays(), 1 + slack, "the heater is off")
        run.set_probe(10.0)
        wait_until(lambda: run.relays() == {"heater"}, 1 + slack, "the heater is on again")
        run.process.send_signal(sign)
        run.expect_clean_end()


with tempfile.TemporaryDirectory() as folder:
    app = App(folder)
    program = app.build("program")
    always_logging = ("off_time: 5m", "off_time: 5m, alarm_after: 0s")
    noisy = app.build("noisy", always_logging)
    quick = app.build("quick", always_logging, ("sleep(10s)", "sleep(1s)"))
    outputs = ["terminal", "socket", "pipe", "closed pipe"]
    signs = [signal.SIGINT, signal.SIGTERM, signal.SIGHUP, signal.SIGQUIT, signal.SIGTSTP]
    run_cases([
        *[(key_ends_it, program, key) for key in "C\\Z"],
        (stopped_terminal_holds_up_no_tick, noisy),
        *[(key_never_leaves_the_heater_on, quick, key) for key in map(chr, range(0x3F, 0x60))],
        (logging_goes_on_once_the_terminal_does, quick),
        *[(unread_output_holds_up_nothing, quick, out, sign) for out in outputs for sign in signs],
    ])
