#!/usr/bin/env python3
"""Runs README.md's example as it's shown, with the built program."""
import pathlib
import re
import subprocess

readme = (pathlib.Path(__file__).parent.parent / "README.md").read_text()
[report] = re.findall(r"```text\n(.*?)```", readme, re.S)
for commands in re.findall(r"```sh\n(.*?)```", readme, re.S):
    script = 'dinos() { "$PROGRAM" "$@"; }\n' + commands
    printed = subprocess.run(["sh", "-ec", script], text=True, stdout=subprocess.PIPE, check=True).stdout

assert printed == report, printed
