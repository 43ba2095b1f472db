#!/usr/bin/env python3
"""Checks that README.md's example runs as shown, with the built program, $PROGRAM."""
import os
import re
import subprocess
from pathlib import Path

project = Path(__file__).resolve().parent.parent
readme = (project / "README.md").read_text()

[bench] = re.findall(r"```json\n(.*?)```", readme, re.DOTALL)
assert bench == (project / "examples/one-pump.json").read_text()

sessions = re.findall(r"```console\n\$ tmp/main (.*?)\n(.*?)```", readme, re.DOTALL)
assert len(sessions) == readme.count("```console") > 0
for arguments, shown in sessions:
    done = subprocess.run([os.environ["PROGRAM"], *arguments.split()], cwd=project, capture_output=True, text=True)
    assert done.stdout == shown, (arguments, done.stdout, done.stderr)
