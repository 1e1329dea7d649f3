"""Helps the scripts that draw a folder, run its scripts, and compare a plan with what they did.

Each data file holds its own name, and each script writes out what it read. So a result says what it's made from.
"""
import os
import re
import subprocess
import sys
import tempfile
from concurrent.futures import ThreadPoolExecutor
from pathlib import Path


class Lab:
    def __init__(self, scripts, files):
        self.scripts, self.files = scripts, list(files)
        self.top = Path(tempfile.mkdtemp(dir=".")).resolve() / "lab"
        for name, text in [*scripts.items(), *((name, name + "\n") for name in files)]:
            (self.top / name).parent.mkdir(parents=True, exist_ok=True)
            (self.top / name).write_text(text)

    def __str__(self):
        return "\n".join([*(f"# {name}\n{code}" for name, code in self.scripts.items()), f"# files: {self.files}"])

    def run(self, script, folder=""):
        """Whether the script gets to its end."""
        command = [sys.executable, "-BS", self.top / script]
        return subprocess.run(command, cwd=self.top / folder, capture_output=True).returncode == 0

    def lines_of(self, name):
        return set((self.top / name).read_text().splitlines()) if (self.top / name).exists() else None

    def report(self, command, *arguments, facts=None, seconds=None):
        words = [os.environ["PROGRAM"], command, self.top, *arguments]
        if facts is not None:
            (self.top.parent / "facts.txt").write_text("\n".join(facts))
            words += ["--facts", self.top.parent / "facts.txt"]
        return Report(subprocess.run(words, capture_output=True, text=True, timeout=seconds))

    def following(self, plan):
        """A new folder that had just the plan's inputs, once its steps have been run."""
        fresh = Lab(self.scripts, plan.inputs)
        for step in plan.steps:
            fresh.run(*re.fullmatch(r"(\S+)(?: \(run from (.*)\))?", step).groups(""))
        return fresh


class Report:
    def __init__(self, finished):
        self.text, self.code = finished.stdout, finished.returncode
        sections = [section.splitlines() for section in self.text.split("\n\n") if section]
        lines = {title: [line.strip() for line in rest] for title, *rest in sections}
        self.inputs = set(lines.get("Original inputs:", []))
        self.steps = [line.partition(" ")[2] for line in lines.get("Scripts to run, in order:", [])]
        self.missing = {line.partition(",")[0] for line in lines.get("Missing inputs:", [])}
        self.overwritten = {line.partition(",")[0] for line in lines.get("Originals that would be overwritten:", [])}
        self.doubts = lines.get("Not understood:", [])


def expect(lab, report, **pairs):
    """Each pair has what the report gave, and what it should have."""
    wrong = [f"{what}: got {got}, but wanted {wanted}" for what, (got, wanted) in pairs.items() if got != wanted]
    assert not wrong, "\n".join([str(lab), report.text, *wrong])


def try_each(function, cases):
    def fault_in(case):
        try:
            function(*case)
        except AssertionError as error:
            return str(error)

    with ThreadPoolExecutor(2) as pool:
        faults = list(pool.map(fault_in, cases))
    found = list(filter(None, faults))
    sys.exit("\n\n".join([*found[:3], f"{len(found)} of {len(faults)} folders got a wrong report"]) if found else 0)
