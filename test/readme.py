#!/usr/bin/env python3
"""Checks that README.md shows its first treaty as it is, and all that each `$` command prints."""
import os
import pathlib
import re
import subprocess
import textwrap

top = pathlib.Path(__file__).resolve().parent.parent
readme = (top / "README.md").read_text().replace("\\\n", "")
assert textwrap.indent((top / "examples/sharks.treaty").read_text(), "    ") in readme

examples = re.findall(r"^    \$ tmp/main (.*)\n((?:    .*\n|\n)*)", readme, re.MULTILINE)
assert examples
for arguments, shown in examples:
    command = [os.environ["PROGRAM"], *arguments.split()]
    printed = subprocess.run(command, cwd=top, stdout=subprocess.PIPE, text=True).stdout
    assert printed == textwrap.dedent(shown).rstrip() + "\n", printed
