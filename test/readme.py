#!/usr/bin/env python3
"""Runs the examples in README.md with the built program, $PROGRAM, and checks that they print what's shown."""
import os
import re
import subprocess
from pathlib import Path
from textwrap import dedent, indent

PROJECT = Path(__file__).resolve().parent.parent
README = (PROJECT / "README.md").read_text()

# A command, a paragraph, and then an indented sheet.
examples = re.findall(r"^    tmp/main (.+)\n\n(?:\S.*\n)+\n((?:    .*\n|\n)+)", README, re.MULTILINE)
assert len(examples) == README.count("    tmp/main ") == 2

for arguments, shown in examples:
    command = [os.environ["PROGRAM"], *arguments.split()]
    sheet = subprocess.run(command, cwd=PROJECT, capture_output=True, text=True, check=True).stdout
    pieces = (dedent(shown).rstrip() + "\n").split("...\n")
    assert re.fullmatch(r"(?:.*\n)+".join(map(re.escape, pieces)), sheet), f"{arguments} prints:\n{sheet}"

assert indent((PROJECT / "example" / "notices.csv").read_text(), "    ") in README
