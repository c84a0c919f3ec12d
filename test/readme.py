#!/usr/bin/env python3
"""Runs README.md's example with the built program, $PROGRAM, and checks that each command prints
just what's shown."""
import os
import pathlib
import re
import shutil
import subprocess

project = pathlib.Path(__file__).resolve().parent.parent
shutil.copytree(project / "example", "example")
os.mkdir("tmp")
os.symlink(os.environ["PROGRAM"], "tmp/main")

# A command follows a $, and goes on after a backslash. The indented lines below it are its output.
steps = re.findall(r"^    \$ ((?:.*\\\n)*.*)\n((?:    (?!\$).*\n)*)",
                   (project / "README.md").read_text(encoding="utf-8"), re.MULTILINE)
assert any(command.startswith("tmp/main") for command, _ in steps), "README.md shows no audit"
for command, shown in steps:
    printed = subprocess.check_output(command, shell=True, text=True, timeout=60)
    assert printed == re.sub(r"(?m)^    ", "", shown), f"{command}: printed {printed!r}"
