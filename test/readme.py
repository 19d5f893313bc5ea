#!/usr/bin/env python3
# Puts the README's examples in programs that add this package, as a user would, and runs them.
import re
import subprocess
import tempfile
from pathlib import Path

package = Path.cwd()
readme = (package / "README.md").read_text()
stepping, soaks, program, profile_test = re.findall(r"```stet\n(.*?)```", readme, re.DOTALL)

stuck_relay_test = """
test "the program logs the alarm while a relay is stuck" with fermenter {
  Relays.stuck = :cooler
  var rig = Rig.new(settings, ale), log = FakeLog.new()
  with Log = edit log {
    tick_and_report(edit rig)
    _ = tasks.sleep(30m)
    tick_and_report(edit rig)
  }

  expect log.lines.any(line => line.contains("alarm: too_warm"))
}
"""

with tempfile.TemporaryDirectory() as folder:
    app = Path(folder)

    def stet(*args):
        subprocess.run(["stet", *args], cwd=app, check=True)

    stet("new", ".", "tool", "empty")
    stet("add", str(package), "brew/fermenter")

    # These are the two grants that the README asks for.
    limits = (app / "package.stet").read_text().replace("may run nothing", "may edit hardware")
    (app / "package.stet").write_text(limits + "  may use Clock\n")

    imports = "import brew/fermenter { Relays }\nimport system { FakeLog }\n"
    (app / "src/stepping.tests").write_text(stepping)
    (app / "src/soaks.tests").write_text(soaks)
    (app / "src/main.stet").write_text(program)
    (app / "src/main.tests").write_text(imports + profile_test + stuck_relay_test)
    stet("test")
