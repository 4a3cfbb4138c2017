#!/usr/bin/env python3
"""Runs the commands in README.md's example, and compares what they print with what it shows."""
import pathlib
import re
import shutil
import subprocess
import textwrap

from program import run

TOP = pathlib.Path(__file__).resolve().parent.parent

# A command follows a `$`, and its output is the rest of the indented lines, up to the next command.
STEP = re.compile(r"^    \$ (.*)\n((?:\n?    (?!\$ ).*\n)*)", re.MULTILINE)

shutil.copytree(TOP / "example", ".", dirs_exist_ok=True)
steps = STEP.findall((TOP / "README.md").read_text())
assert any(command.startswith("excerpt extract") for command, _ in steps)
for command, shown in steps:
    name, *arguments = command.split()
    if name == "excerpt":
        printed = run(*arguments)
    else:
        printed = subprocess.check_output([name, *arguments], text=True)
    assert printed == textwrap.dedent(shown), (command, printed)
