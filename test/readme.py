#!/usr/bin/env -S python3 -B
"""Runs each example in README.md, and checks that it prints just what's shown there."""
import re
from pathlib import Path

from helpers import PROJECT, run

for folder in ["maps", "answers"]:
    Path(folder).symlink_to(PROJECT / folder)

readme = (PROJECT / "README.md").read_text(encoding="utf-8")
examples = re.findall(r"^\$ (.*)\n((?:(?![$`]).*\n)*)", readme, re.MULTILINE)
assert examples

for line, shown in examples:
    program, *arguments = line.split()
    assert program in ("cat", "tmp/main"), line
    printed = Path(*arguments).read_text() if program == "cat" else run(*arguments).stdout
    assert printed == shown, (line, printed)
