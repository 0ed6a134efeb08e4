#!/usr/bin/env python3
# Runs the README's example with the built program, $PROGRAM. It runs in an empty folder.
import pathlib
import re
import subprocess

readme = (pathlib.Path(__file__).resolve().parent.parent / "README.md").read_text()
commands, shown = re.search(r"```sh\n(.*?)```.*?```text\n(.*?)```", readme, re.DOTALL).groups()
script = 'pagepatch() { "$PROGRAM" "$@"; }\n' + commands
printed = subprocess.check_output(["sh", "-ec", script], text=True)
assert printed == shown, printed
