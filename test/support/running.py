# Runs a build of the README's program on files that stand in for the hardware.
import signal
import subprocess
import sys
import tempfile
import time
import traceback
from concurrent.futures import ThreadPoolExecutor
from pathlib import Path

# How much later than its due time something may happen on a busy machine, in seconds.
slack = 3

# The program leaves a signal alone if it starts with that one ignored, as under nohup or `&`.
for sign in (signal.SIGINT, signal.SIGQUIT, signal.SIGHUP):
    signal.signal(sign, signal.SIG_DFL)


def wait_until(test, seconds, what):
    deadline = time.monotonic() + seconds
    while not test():
        assert time.monotonic() < deadline, f"after {seconds} s, still waiting until {what}"
        time.sleep(0.05)


def probe_text(degrees):
    return f"{round(degrees * 1000)}\n"


# Starts the program with these contents in the probe's file, and in each relay's.
class Run:
    def __init__(self, command, probe, relay_state="0", **options):
        self.scratch = tempfile.TemporaryDirectory()
        self.folder = Path(self.scratch.name).resolve() / "run"
        (self.folder / "hardware").mkdir(parents=True)
        self.file("heater").write_text(relay_state)
        self.file("cooler").write_text(relay_state)
        self.file("probe").write_text(probe)
        options.setdefault("stderr", subprocess.DEVNULL)
        self.process = subprocess.Popen(command, cwd=self.folder, **options)

    def __enter__(self):
        return self

    def __exit__(self, *_):
        self.process.kill()
        self.process.wait()
        self.scratch.cleanup()

    def file(self, device):
        return self.folder / "hardware" / device

    def set_probe(self, degrees):
        draft = self.folder / "draft"
        draft.write_text(probe_text(degrees))
        draft.rename(self.file("probe"))

    # The relays that are on. It looks twice, so as not to mix states from either side of a switch.
    def relays(self):
        def look():
            return {relay for relay in ("heater", "cooler") if self.file(relay).read_text() != "0"}

        first = look()
        return first if look() == first else self.relays()

    def expect_clean_end(self):
        wait_until(lambda: self.process.poll() is not None, slack, "the program has ended")
        assert not self.relays(), f"it ended with {self.relays()} on"
        assert self.process.returncode == 0, f"it ended with {self.process.returncode}"


# A run on beer that's cold. Entering it waits until the heater is on.
class Heating(Run):
    def __init__(self, command, degrees, **options):
        super().__init__(command, probe_text(degrees), **options)

    def __enter__(self):
        try:
            wait_until(lambda: self.relays() == {"heater"}, 10, "the heater is on")
        except AssertionError:
            self.__exit__()
            raise
        return self


# Runs each (function, arguments…) side by side, since they mostly wait, and fails if any does.
def run_cases(cases):
    with ThreadPoolExecutor(len(cases)) as pool:
        outcomes = [pool.submit(*case) for case in cases]
    for (function, _, *args), outcome in zip(cases, outcomes):
        if error := outcome.exception():
            reason = "".join(traceback.format_exception_only(error)).strip()
            print(f"FAILED {function.__name__}{args}: {reason}", file=sys.stderr)
    sys.exit(any(outcome.exception() for outcome in outcomes))
