#!/usr/bin/env python3
# Puts the README's examples in programs that add this package, as a user would, and runs them.
import tempfile

from support.app import App, examples

stuck_relay_test = """
test "the program logs the alarm while a relay is stuck" with fermenter {
  Relays.stuck = :cooler
  var rig = Rig.new(settings, ale), log = FakeLog.new()
  with Log = edit log {
    tick_and_report(edit rig)
    _ = tasks.sleep(30m)
    tick_and_report(edit rig)
  }

  expect log.lines.any(line => line.contains("alarm: too_warm"))
}
"""

with tempfile.TemporaryDirectory() as folder:
    app = App(folder)
    imports = "import system { FakeLog }\n"
    for name, source in examples.items():
        app.write(name, source)
    app.write("src/main.tests", imports + examples["src/main.tests"] + stuck_relay_test)
    app.stet("test")
