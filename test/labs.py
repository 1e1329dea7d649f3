"""Helps the scripts that draw a folder, run its scripts, and compare a plan with what they did.

Each data file holds its own name, and each script writes out what it read. So a result says what it's made from.
"""
import os
import random
import re
import subprocess
import sys
import tempfile
from concurrent.futures import ThreadPoolExecutor
from pathlib import Path

# All that a script draws comes from this. To draw other cases, give the script a number as its argument.
rng = random.Random(int(sys.argv[1]) if sys.argv[1:] else 0)


class Lab:
    def __init__(self, scripts, files):
        self.scripts, self.files = scripts, list(files)
        self.top = Path(tempfile.mkdtemp(dir=".")).resolve() / "lab"
        for name, text in [*scripts.items(), *((name, name + "\n") for name in files)]:
            (self.top / name).parent.mkdir(parents=True, exist_ok=True)
            (self.top / name).write_text(text)

    def __str__(self):
        return "\n".join([*(f"# {name}\n{code}" for name, code in self.scripts.items()), f"# files: {self.files}"])

    def run(self, script, folder=""):
        """Whether the script gets to its end."""
        command = [sys.executable, "-BS", self.top / script]
        return subprocess.run(command, cwd=self.top / folder, capture_output=True).returncode == 0

    def lines_of(self, name):
        return set((self.top / name).read_text().splitlines()) if (self.top / name).exists() else None

    def report(self, command, *arguments, facts=None, seconds=None):
        words = [command, self.top, *arguments]
        if facts is not None:
            (self.top.parent / "facts.txt").write_text("\n".join(facts))
            words += ["--facts", self.top.parent / "facts.txt"]
        return Report(*words, seconds=seconds)

    def following(self, plan):
        """A new folder that had just the plan's inputs, once its steps have been run."""
        fresh = Lab(self.scripts, plan.inputs)
        for step in plan.steps:
            fresh.run(*re.fullmatch(r"(\S+)(?: \(run from (.*)\))?", step).groups(""))
        return fresh


class Report:
    """What the program prints for a command line."""

    def __init__(self, *words, seconds=None):
        finished = subprocess.run([os.environ["PROGRAM"], *words], capture_output=True, text=True, timeout=seconds)
        self.text, self.errors, self.code = finished.stdout, finished.stderr, finished.returncode
        sections = [section.splitlines() for section in self.text.split("\n\n") if section]
        self.sections = {title: [line.strip() for line in rest] for title, *rest in sections}
        self.inputs = set(self.section("Original inputs"))
        self.steps = [line.partition(" ")[2] for line in self.section("Scripts to run, in order")]
        self.missing = {line.partition(",")[0] for line in self.section("Missing inputs")}
        self.overwritten = {line.partition(",")[0] for line in self.section("Originals that would be overwritten")}
        self.doubts = self.section("Not understood")

    def section(self, title):
        return self.sections.get(title + ":", [])


def expect(lab, report, **pairs):
    """Each pair has what the report gave, and what it should have."""
    wrong = [f"{what}: got {got}, but wanted {wanted}" for what, (got, wanted) in pairs.items() if got != wanted]
    assert not wrong, "\n".join([str(lab), report.text, *wrong])


def try_each(function, cases):
    def fault_in(case):
        try:
            function(*case)
        except AssertionError as error:
            return str(error)

    with ThreadPoolExecutor(2) as pool:
        faults = list(pool.map(fault_in, cases))
    found = list(filter(None, faults))
    sys.exit("\n\n".join([*found[:3], f"{len(found)} of {len(faults)} folders got a wrong report"]) if found else 0)
