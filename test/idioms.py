#!/usr/bin/env python3
"""Draws scripts from ways to name a file, to use it and to get there, and compares `scan` with real runs of them.

Each file that a run opened has to fit a read or a write that's listed, and each of those has to fit such a file.
If a name has one value twice, its pattern mustn't fit a name with two.
An idiom that's marked "may be reported" lets the script be listed as not understood instead, and one that's marked
"may list more" lets it have a pattern that its runs don't use.
"""
import itertools
import os
import re
import shutil
import sys
import textwrap
import types
from pathlib import Path

from labs import Report, rng

# Each sets `hole`, which is then used twice in a name.
VALUES = [
    "hole = input()",
    "hole = settings.HOLE",
    "hole = 'WET' if len(sys.argv) > 1 else 'DRY'",
    "hole = {1: 'WET', 2: 'DRY'}[len(sys.argv)]",
]
TWICE = [
    "f'cores/{hole}/{hole}.las'",
    "'cores/' + hole + '/' + hole + '.las'",
    "'cores/%s/%s.las' % (hole, hole)",
    "'cores/{hole}/{hole}.las'.format(**locals())",
    "os.path.join('cores', hole, hole + '.las')",
    "str(Path('cores') / hole / (lambda each: each + '.las')(hole))",
]

# Each sets `name`, and goes on at NEXT.
NAMES = [
    "name = 'raw/BH1.las'\nNEXT",
    "name = 'core data.las'\nNEXT",
    "name = 'raw/%s.las' % input()\nNEXT",
    "name = f'summary.{input()}'\nNEXT",
    "name = 'wet.las' if len(sys.argv) > 1 else 'dry.las'\nNEXT",
    "for name in glob.glob('raw/*.las'):\n  NEXT",
    "for each in os.listdir('raw'):\n  name = os.path.join('raw', each)\n  NEXT",
    "for each in Path('holes').glob('*/'):\n  name = f'raw/{each.name}.las'\n  NEXT",
    "for each in glob.glob('holes/*/'):\n  name = f'raw/{Path(each).stem}.las'\n  NEXT",
    "name = str(Path('raw/BH1/')) + '.las'\nNEXT",
    "name = '%s/wet.las' % Path('dry.las').parent\nNEXT",
    "name = 'dry.las'\ntry:\n  name = 'wet.las'\n  sys.argv[1]\n  name = 'dry.las'\nexcept IndexError: pass\nNEXT",
    "def add(names): names += ['wet.las']\nnames = ['dry.las']\nadd(names)\nfor name in names:\n  NEXT",
    *(f"{value}\nname = {name}\nNEXT" for value in VALUES for name in rng.sample(TWICE, 2)),
    "name = 'cores/{hole}/{hole}.las'.format(**json.loads('{\"hole\": \"BH1\"}'))\nNEXT",
    "match [input()]:\n  case [hole]:\n    name = f'cores/{hole}/{hole}.las'\n    NEXT",
    *(
        "class Core:\n  def __init__(self, hole): self.hole = hole\n"
        f"cores = [{make} for hole in settings.HOLES]\nfor a in cores:\n  for b in cores:\n"
        f"    name = 'pairs/%s_%s.las' % (a{part}, b{part})\n    NEXT"
        for make, part in [("hole", ""), ("[hole]", "[0]"), ("{'hole': hole}", "['hole']"), ("Core(hole)", ".hole")]
    ),
]
USES = [
    "open(name)",
    *(f"open(name, '{mode}')" for mode in ["r", "rb", "br", "tr", "U", "rU", "w", "bw", "a", "ta"]),
    "zipfile.ZipFile('all.zip', 'w').write(name)",
    "with tarfile.open('all.tar', 'w') as archive: archive.add(name)  # may be reported",
    "with tarfile.open('all.tar', 'w') as archive: archive.add('raw')  # may be reported",
    "pandas.ExcelFile(name, 'openpyxl')",
    "xlsxwriter.Workbook(name, {'in_memory': True})",
    "def fill():\n  if settings.CACHED: return\n  open(name, 'w')\nfill()\nopen(name)",
    "open(name, 'a' if settings.CACHED else 'w')\nopen(name)",
    "open('other' if settings.CACHED else name, 'w')\nopen(name)",
    "[open(name, 'w') for _ in range(settings.CACHED)]\nopen(name)",
    "Path(name).read_text()",
    "Path(name).touch()",
    "os.renames(name, 'moved/a')",
    "os.link(name, name + '.link')",
    "logging.handlers.RotatingFileHandler(name)",
    "pandas.read_csv(name).to_csv('out.csv')",
    "pandas.DataFrame().join([pandas.DataFrame()]).to_csv(name)",
    "(pandas.DataFrame() + ' m').to_csv(name)",
    "(pandas.DataFrame() + [1, 2]).to_csv(name)",
    "class Log(lasio.LASFile): pass\nLog(name)",
    "copyfile(name, 'copy')",
    "copy(name, 'holes/')",
    "copy(name, 'holes/' + input())  # may list more",
    "copy(name, 'copy_' + input())  # may list more",
    "numpy.save(name)  # may list more",
    "numpy.save(os.path.splitext(name)[0])",
    "lasio.LASFile().write(name)  # may be reported",
    "welly.convert(name)  # may be reported",
    "welly.convert_all({'logs': [name]})  # may be reported",
    "os.close(os.open(name, os.O_WRONLY | os.O_CREAT))  # may be reported",
    "argparse.FileType('w')(name)  # may be reported",
    "subprocess.getoutput('true')  # may be reported",
    "getstatusoutput('true')  # may be reported",
]
PLACES = [
    "NEXT",
    "def main():\n  NEXT\nmain()",
    "class Job:\n  def run(self):\n    NEXT\nJob().run()",
    "def first(function):\n  def wrapper():\n    NEXT\n    function()\n  return wrapper\n"
    "@first\ndef main(): pass\nmain()",
    "def timed(function):\n  @functools.wraps(function)\n  def wrapper(*given): return function(*given)\n"
    "  return wrapper\nclass Job:\n  @timed\n  def run(self):\n    NEXT\nJob().run()",
    "@functools.cache\ndef main():\n  NEXT\nmain()",
    "def main():\n  NEXT\nfire.Fire({'run': main})",
    "class Job:\n  def run(self):\n    NEXT\nfire.Fire(Job)",
    "class Job:\n  def __init__(self, _):\n    NEXT\nlist(map(Job, [1]))",
    "def main():\n  NEXT\nlocals()[''.join(reversed('niam'))]()",
    "with contextlib.chdir('sub'):\n  NEXT\nopen('after', 'w')",
    "@contextlib.contextmanager\ndef inside(path):\n  old = os.getcwd()\n  os.chdir(path)\n  try: yield\n"
    "  finally: os.chdir(old)\nwith inside('sub'):\n  NEXT\nopen('after', 'w')",
    "class Inside:\n  def __enter__(self): os.chdir('sub')\n  def __exit__(self, *_): os.chdir('..')\n"
    "with Inside():\n  NEXT\nopen('after', 'w')",
]
FILES = [
    "raw/BH1.las", "core data.las", "summary.BH1", "wet.las", "dry.las", "holes/BH1/log",
    *(f"cores/{hole}/{hole}.las" for hole in ["BH1", "WET", "DRY"]),
    *(f"pairs/BH{a}_BH{b}.las" for a in "12" for b in "12"),
]
START = """import argparse, contextlib, functools, glob, json, logging.handlers, os, subprocess, sys, tarfile, zipfile
import fire, lasio, numpy, pandas, settings, welly, xlsxwriter
from pathlib import Path
from shutil import *
from subprocess import *
os.chdir('{}')
"""


# Stand-ins for the libraries, which open the files that the real ones would.

def library(module, **members):
    sys.modules[module] = types.SimpleNamespace(**members)


class Table:
    def __init__(self, name=None):
        if name:
            open(name)

    def write(self, name):
        open(name, "w")

    def join(self, _):
        return self

    to_csv, __add__ = write, join


def open_as_python2(name, mode="r"):
    return open(name, mode.replace("U", "") or "r")


library("pandas", DataFrame=Table, read_csv=Table, ExcelFile=lambda name, _: open(name))
library("xlsxwriter", Workbook=lambda name, _: open(name, "w"))
library("fire", Fire=lambda commands: commands["run"]() if isinstance(commands, dict) else commands().run())
library("numpy", save=lambda name: open(name.removesuffix(".npy") + ".npy", "w"))
library("settings", HOLE="BH1", HOLES=["BH1", "BH2"])
library("lasio", LASFile=Table)
library("welly", convert=Table, convert_all=lambda job: [*map(Table, job["logs"])])

used = None  # What the running script has done so far.


def note(verb, name):
    """A file that the script is about to use is made first, if it isn't there."""
    global used
    path = Path(os.path.abspath(name))
    if path.is_relative_to(LAB):
        so_far, used = used, None
        path.parent.mkdir(parents=True, exist_ok=True)
        if verb == "reads":
            path.touch()
        used = so_far | {(verb, str(path.relative_to(LAB)))}


def watch(event, arguments):
    match event if used is not None else None, arguments:
        case "open", [str() | Path() as name, _, flags]:
            note("writes" if flags & (os.O_WRONLY | os.O_RDWR) else "reads", name)
        case "os.utime", [name, *_]:
            note("writes", name)
        case "os.rename" | "os.link", [source, target, *_]:
            note("reads", source)
            note("writes", target)
            Path(target).unlink(missing_ok=True)
        case "subprocess.Popen", _:
            used.add(("runs", "a program"))


def run_script(number, code):
    """What it does in runs that take each side of its conditions."""
    global used
    done = set()
    settings, choices = sys.modules["settings"], range(1 + ("CACHED" in code))
    for sys.argv, settings.CACHED in itertools.product([["script"], ["script", "wet"]], choices):
        shutil.rmtree(LAB / str(number), ignore_errors=True)
        for name in FILES + [f"sub/{each}" for each in FILES]:
            (LAB / str(number) / name).parent.mkdir(parents=True, exist_ok=True)
            (LAB / str(number) / name).touch()
        used = set()
        exec(code, {"input": lambda: "BH1", "open": open_as_python2})
        done, used = done | used, None
        os.chdir(LAB)
    return done


def fits(pattern, name):
    groups = {}

    def blank(match):
        if match[0] in groups:
            return f"(?P={groups[match[0]]})"
        groups[match[0]] = f"g{len(groups)}"
        return f"(?P<{groups[match[0]]}>{'(.*/)?' if match[0].endswith('/}') else '[^/]*'})"

    expression = re.sub(r"\{.*?\}|(.)", lambda each: re.escape(each[1]) if each[1] else blank(each), pattern)
    return re.fullmatch(expression, name)


def nested(outer, inner):
    return re.sub(r"^( *)NEXT$", lambda line: textwrap.indent(inner, line[1]), outer, flags=re.MULTILINE)


def faults(code, done, listed, is_reported):
    if is_reported:
        return [] if "may be reported" in code else ["it's listed as not understood"]
    is_exact = "may list more" not in code
    matches = {(use, line) for use in done for line in listed if use[0] == line[0] and fits(line[1], use[1])}
    return [
        *(f"it {verb} {name}, which isn't listed" for verb, name in done - {use for use, _ in matches}),
        *(f"it never {verb} {pattern}" for verb, pattern in listed - {line for _, line in matches} if is_exact),
        *(
            f"{pattern} fits {mixed}"
            for (_, name), (_, pattern) in matches
            if (mixed := name.replace("cores/BH1/BH1.", "cores/BH1/BH2.")) != name and fits(pattern, mixed)
        ),
    ]


os.mkdir("lab")
os.chdir("lab")
LAB = Path.cwd()
sys.addaudithook(watch)

# Each way to name a file is tried with each way to use one, somewhere.
bodies = [nested(rng.choice(PLACES), nested(name, use)) for name in NAMES for use in USES]
codes = [START.format(number) + body for number, body in enumerate(bodies)]
runs = [run_script(number, code) for number, code in enumerate(codes)]
for number, code in enumerate(codes):
    Path(f"{number}.py").write_text(code)

scan = Report("scan", ".")
reported = {line.split(".")[0] for line in scan.doubts}

failures = []
for number, (body, done) in enumerate(zip(bodies, runs)):
    listed = {re.match(r"(\w+) (.*) \(line", line).groups() for line in scan.section(f"{number}.py")}
    if found := faults(body, done, listed, str(number) in reported):
        failures.append("\n".join([body, *found]))

if failures:
    sys.exit("\n\n".join([*failures[:5], f"{len(failures)} of {len(bodies)} scripts got a wrong report"]))
