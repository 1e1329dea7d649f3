#!/usr/bin/env python3
"""Writes a script twice, with relative names and with names under an old path, which a fact then explains.

Each command has to say the same of both, apart from the path that the step expects.
"""
import itertools

from labs import Lab, expect, try_each

# How the script and the fact spell the old path, and how a step shows it.
OLD_PATHS = [
    (r"D:\Core Data", "D:/Core Data/", "D:/Core Data"),
    ("D://cores/", r"D:\cores", "D:/cores"),
    ("/mnt/x/../cores", "/mnt/cores", "/mnt/cores"),
    (r"\\server\cores", r"\\server\cores", "/server/cores"),
    ("~/cores", "~/cores", "~/cores"),
]
JOINS = [
    "def at(name): return TOP + '/' + name",
    "def at(name): return os.path.join(TOP, name)",
    "def at(name): return str(Path(TOP) / name)",
    "def at(name): return os.path.abspath('%s/%s' % (TOP, name))",
    "os.chdir(TOP); at = lambda name: name",
]
LOOPS = [
    "for f in glob.glob(at('raw/*.las')):\n  h = os.path.basename(f)[:-4]; open(f)",
    "for f in Path(at('raw')).iterdir():\n  if not f.is_file(): continue\n  h = f.stem",
    "for h in os.listdir(at('raw')):\n  if not os.path.isdir(at('raw/' + h)): continue",
    "for f in fnmatch.filter(os.listdir(at('raw')), '*.las'):\n  h = f[:-4]",
    "for top, _, names in os.walk(at('raw')):\n for f in names:\n  h = Path(f).stem; open(os.path.join(top, f))",
    "for n in range(1, 4):\n  h = f'BH{n}'; log = open(at('log.txt'), 'a+'); log.seek(0)",
    "for h in sys.argv:\n  shutil.copy(at(f'raw/{h}.las'), at('copies')); convert(at(f'raw/{h}.las'))",
]
FILES = ["raw/BH1.las", "raw/BH2.las", "raw/BH3/BH4.las", "raw/.hidden.las", "depth/BH1.txt", "clean/BH1.csv"]


def lab_for(top, join, loop, folder):
    lines = [
        "import fnmatch, glob, os, shutil, sys\nfrom pathlib import Path", f"TOP = {top!r}", join, loop,
        "  open(at(f'depth/{h}.txt')); open(at(f'clean/{h}.csv'), 'w')",
    ]
    scripts = {
        "clean.py": "\n".join(lines),
        "fix.py": f"open('{folder}/clean/BH2.csv', 'w')",
        "total.py": f"import glob\nfor f in glob.glob('{folder}/clean/*.csv'): open(f)\nopen('total', 'w')",
    }
    return Lab(scripts, [f"{folder}/{name}" for name in FILES])


def try_script(join, loop, old, folder):
    moved, plain = lab_for(old[0], join, loop, folder), lab_for(folder, join, loop, folder)
    for command in ["scan"], ["check"], ["rebuild", "total"]:
        report = moved.report(*command, facts=[f"path {old[1]} = {folder}"])
        model = plain.report(*command)
        wanted = model.text.replace(". clean.py", f". clean.py (expects {old[2]})")
        # A relative name that's given to an unknown function is shown as it's written, and not from the top.
        wanted = wanted.replace("passes ./", "passes ").replace("passes raw/", f"passes {folder}/raw/".replace("./", ""))
        expect(moved, report, text=(report.text, wanted), code=(report.code, model.code))


scripts = zip(itertools.product(JOINS, LOOPS), itertools.cycle(OLD_PATHS), itertools.cycle([".", "site a/1990"]))
try_each(try_script, [(*script, old, folder) for script, old, folder in scripts])
