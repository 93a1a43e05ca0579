#!/usr/bin/env python3
"""Runs each command that README.md shows after a $, and checks that it prints what's shown."""
import re
import subprocess
from pathlib import Path
from textwrap import dedent

top = Path(__file__).resolve().parent.parent
shown = re.findall(r"^    \$ (.*)\n((?:    (?!\$).*\n|\n)*)", (top / "README.md").read_text(), re.M)
for command, output in shown:
    built = command.replace("tmp/struts", '"$PROGRAM"')
    result = subprocess.run(built, shell=True, cwd=top, capture_output=True, text=True)
    assert (result.stdout, result.stderr) == (dedent(output).rstrip("\n") + "\n", ""), command

for example in (top / "examples").iterdir():
    assert any(f"examples/{example.name}" in command for command, _ in shown), f"{example.name} isn't shown"
