#!/usr/bin/env python3
"""Follows "Try it" in README.md, and expects the built program to print just what's shown there."""
import os
import pathlib
import re
import subprocess

readme = (pathlib.Path(__file__).parent.parent / "README.md").read_text()
for name, content in re.findall(r"Save this as (\S+):\n\n```json\n(.*?)```", readme, re.S):
    pathlib.Path(name).write_text(content)

[session] = re.findall(r"```console\n(.*?)```", readme, re.S)
steps = session.split("$ tmp/main ")[1:]
assert [step.split()[0] for step in steps] == ["rank", "explain"]
for step in steps:
    arguments, shown = step.split("\n", 1)
    printed = subprocess.check_output([os.environ["PROGRAM"], *arguments.split()], text=True)
    assert printed == shown, f"{arguments} printed:\n{printed}"
