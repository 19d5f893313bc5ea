# A program that adds this package, as a user's would, for the README's examples to go in.
import re
import subprocess
from pathlib import Path

package = Path.cwd()
readme = (package / "README.md").read_text()

# Each example names the file that it goes in, as in "```stet file=src/main.stet".
examples = dict(re.findall(r"```stet file=(\S+)\n(.*?)```", readme, re.DOTALL))
assert len(examples) == readme.count("```stet"), "each example needs a file name of its own"

# Each list of commands has a name, as in "```sh name=setup".
commands = dict(re.findall(r"```sh name=(\S+)\n(.*?)```", readme, re.DOTALL))


class App:
    def __init__(self, folder):
        self.folder = Path(folder)
        self.stet("new", ".", "tool", "empty")
        self.stet("add", str(package), "brew/fermenter")

        # The README's program needs these two grants.
        limits = self.folder / "package.stet"
        granted = limits.read_text().replace("may run nothing", "may edit hardware")
        limits.write_text(granted + "  may use Clock\n")

    def stet(self, *args):
        subprocess.run(["stet", *args], cwd=self.folder, check=True)

    def write(self, name, text):
        (self.folder / name).write_text(text)

    # Builds the README's program, with each (old, new) text replaced, and returns its path.
    def build(self, name, *changes):
        source = examples["src/main.stet"]
        for old, new in changes:
            assert source.count(old) == 1, old
            source = source.replace(old, new)
        self.write("src/main.stet", source)
        self.stet("build")
        return (self.folder / "tmp/main").rename(self.folder / name)
