#!/usr/bin/env python3
"""Runs the commands in README.md, and checks that each prints what's shown. A line of "..." stands for any lines."""
import os
import re
import subprocess
from pathlib import Path

project = Path(__file__).resolve().parent.parent
os.mkdir("tmp")
os.symlink(os.environ["PROGRAM"], "tmp/main")
os.symlink(project / "sample", "sample")

blocks = re.findall(r"^```\n(.*?)^```$", (project / "README.md").read_text(encoding="utf-8"), re.MULTILINE | re.DOTALL)
assert blocks and all(block.startswith("$ ") for block in blocks)
for example in re.split(r"^\$ ", "".join(blocks), flags=re.MULTILINE)[1:]:
    command, *shown = example.splitlines()
    printed = subprocess.check_output(command, shell=True, text=True)
    pattern = "".join(r"(.*\n)+" if line == "..." else re.escape(line + "\n") for line in shown)
    assert re.fullmatch(pattern, printed), f"{command} printed:\n{printed}"
