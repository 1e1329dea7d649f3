#!/usr/bin/env python3
"""Runs README.md's examples in order, on a copy of their folders. Each has to print just what's shown."""
import os
import re
import shutil
import subprocess
import sys
import textwrap
from pathlib import Path

PROJECT = Path(__file__).resolve().parent.parent
# A command, any lines that continue it, and what it prints.
EXAMPLE = re.compile(r"^    \$ (.*\n(?:    > .*\n)*)((?:\n*    (?!\$ ).*\n)*)", re.MULTILINE)

for folder in ["example", "example-archive"]:
    shutil.copytree(PROJECT / folder, folder)
os.mkdir("tmp")
Path("tmp/main").write_text('#!/bin/sh\nexec "$PROGRAM" "$@"\n')
os.chmod("tmp/main", 0o755)

readme = (PROJECT / "README.md").read_text()
examples = EXAMPLE.findall(readme)
assert len(examples) == readme.count("    $ ") > 0
for command, shown in examples:
    finished = subprocess.run(command.replace("\n    > ", "\n"), shell=True, capture_output=True, text=True)
    if (finished.returncode, finished.stdout, finished.stderr) != (0, textwrap.dedent(shown), ""):
        sys.exit(f"$ {command}exited with {finished.returncode}, and printed:\n{finished.stdout}{finished.stderr}")
