#!/usr/bin/env python3
"""Runs each command in README.md as it's shown, and compares the reports and orders that it quotes."""
import os
import pathlib
import re
import subprocess
import textwrap

PROJECT = pathlib.Path(__file__).resolve().parent.parent

# The script starts in an empty folder, which is made to look like a built project.
os.mkdir("tmp")
os.symlink(os.path.abspath(os.environ["PROGRAM"]), "tmp/main")
os.symlink(PROJECT / "examples", "examples")

readme = (PROJECT / "README.md").read_text()
blocks = [textwrap.dedent(block) for block in re.findall(r"(?<=\n\n)(?:\n?    .*\n)+", readme)]
examples = [path.read_text() for path in (PROJECT / "examples").iterdir()]
report_count = 0
for block in blocks:
    if block.startswith("Bounding boxes"):
        assert printed.startswith(block), (block, printed)
        report_count += 1
    elif block.startswith(("{", '"table"')):
        assert any(block.strip() in example for example in examples), block
    else:
        for command in re.findall(r"^tmp/main .*", block, re.MULTILINE):
            printed = subprocess.check_output(command, shell=True, text=True)
assert report_count == readme.count("    Bounding boxes") > 0
