#!/usr/bin/env python3
"""Runs README.md's example with the built program, $PROGRAM, and expects just the output that's
shown. It runs in an empty folder."""
import os
import re
import shutil
import subprocess
import textwrap
from pathlib import Path

PROJECT = Path(__file__).resolve().parent.parent
shutil.copytree(PROJECT / "examples", "examples")
steps = re.findall(r"^    \$ (.*)\n((?:    [^$].*\n)*)", (PROJECT / "README.md").read_text(), re.M)
assert {"check", "split", "join"} <= {command.split()[1] for command, _ in steps}
for command, shown in steps:
    words = [os.environ["PROGRAM"] if word == "batchsplit" else word for word in command.split()]
    printed = subprocess.run(words, check=True, stdout=subprocess.PIPE, text=True).stdout
    assert printed == textwrap.dedent(shown), f"{command} printed:\n{printed}"
