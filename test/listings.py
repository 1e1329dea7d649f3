#!/usr/bin/env python3
"""Draws scripts that take their boreholes from a folder, runs them, and compares the reports with what they did.

Script N finds its names in N/raw, and writes out/N/{hole}.csv once it has read that borehole's files.
"""
import os
import sys
from pathlib import Path

from labs import Report, rng

# Each sets `name` and `path`.
LOOPS = [
    "for name in os.listdir(RAW):\n  path = os.path.join(RAW, name)",
    "for path in sorted(glob.glob(RAW + '/*')):\n  name = os.path.basename(path)",
    "for path in glob.glob(RAW + '/*.*'):\n  name = path.split('/')[-1]",
    "for path in glob.glob(RAW + '/*.csv'):\n  name = Path(path).name",
    "for path in Path(RAW).iterdir():\n  name = path.name",
    "for path in Path(RAW).rglob('BH*'):\n  name = path.name",
    "for entry in os.scandir(RAW):\n  name, path = entry.name, entry.path",
    "for root, _, names in os.walk(RAW):\n for name in names:\n  path = os.path.join(root, name)",
    "for name in fnmatch.filter(os.listdir(RAW), 'BH*'):\n  path = RAW + '/' + name",
    "for name, path in [(each.name, each) for each in Path(RAW).iterdir()]:",
]
TESTS = [
    "True",
    "name.endswith('.csv')",
    "name.endswith(('.csv', '.las'))",
    "not name.endswith('.txt')",
    "str(path).lower().endswith('.csv')",
    "name.upper().endswith('CSV') or name.endswith('.las')",
    "name.startswith('BH') and name[-4:] != '.txt'",
    "name[-4:].lower() == '.csv'",
    "Path(path).suffix == '.csv'",
    "Path(name).suffix.lower() in {'.csv', '.las'}",
    "os.path.splitext(path)[1] not in ['.txt', '']",
    "'csv' == name.split('.')[-1]",
    "name.lower().rpartition('.')[2] == 'csv'",
]
CUTS = ["name", "os.path.splitext(name)[0]", "Path(path).stem", "Path(name).with_suffix('').name"]

# These only cut off the ending of some names. For any other, a report may say that it can't tell.
ROUGH_CUTS = [
    "name[:-4]", "name.rsplit('.', 1)[0]", "name.split('.')[0]", "name.partition('.')[0]", "name.replace('.csv', '')",
    "name.removesuffix('.csv')", "name[:name.rfind('.')]", "name[:-len('.csv')]",
    "name.replace('.csv', '').replace('.las', '')",
]

# A report has to say that it can't tell.
OTHER_WAYS = [
    "re.match(r'[A-Z0-9]+', name).group()", "re.findall('[A-Z0-9]+', name)[0]", "name.split('_')[0][:3]",
    "Path(path).stem.upper()", "''.join(each for each in name if each != '.')", "'BH%d' % len(name)",
    "next(itertools.chain([name]))", "collections.deque([name]).pop()",
]
NAMES = ["BH1.csv", "BH2.csv", "BH10.csv", "BH1.2.csv", "BH3.CSV", "BH4.las", "BH5.xlsx", "BH6", "README.txt"]


def draw_script(number):
    cut = rng.choice(rng.choice([CUTS, CUTS, ROUGH_CUTS, ROUGH_CUTS, OTHER_WAYS]))
    steps = [f"if not ({rng.choice(TESTS)}): continue", f"hole = {cut}"]
    rng.shuffle(steps)
    steps += rng.choice([["open(path)"], ["open(RAW + '/' + name)"], []])
    steps += [f"open(f'{number}/depth/{{hole}}.txt')", f"open(f'out/{number}/{{hole}}.csv', 'w')"]
    start = f"import collections, fnmatch, glob, itertools, os, re\nfrom pathlib import Path\nRAW = '{number}/raw'"
    return "\n".join([start, rng.choice(LOOPS), *(f"  {step}" for step in steps)]), cut


def run_script(code):
    """What the script read for each file that it wrote, and whether each hole was a name up to its last dot."""
    needs, read, is_plain = {}, set(), []
    variables = {}

    def note(name, mode="r"):
        if mode == "r":
            return read.add(str(name))
        needs.setdefault(name, set()).update(read)
        read.clear()
        is_plain.append(variables["hole"] == os.path.splitext(variables["name"])[0])

    variables["open"] = note
    exec(code, variables)
    return needs, all(is_plain)


def touch(name):
    Path(name).parent.mkdir(parents=True, exist_ok=True)
    Path(name).touch()


def files_in(names, number):
    return {name for name in names if name.startswith(f"{number}/")}


os.mkdir("lab")
os.chdir("lab")
scripts = []
for number in range(600):
    code, cut = draw_script(number)
    Path(f"{number}.py").write_text(code)
    for name in ["BH0.csv", *rng.sample(NAMES, rng.randrange(5))]:
        touch(f"{number}/raw/{name}")
    needs, is_plain = run_script(code)
    [(first, first_needs)] = [(name, read) for name, read in needs.items() if "BH0" in name] or [(None, set())]
    for name in sorted(set().union(*needs.values())):
        if name in first_needs or rng.random() < 0.6:
            touch(name)
    touch(f"{number}/depth/spare.txt")
    scripts.append((code, cut, needs, is_plain, first))

Path("all.py").write_text("import glob\nfor f in glob.glob('out/*/*'): open(f)\nopen('all', 'w')")
Path("one.py").write_text("".join(f"open('{first}')\n" for *_, first in scripts if first) + "open('one', 'w')")
checked, for_all, for_one = Report("check", "."), Report("rebuild", ".", "all"), Report("rebuild", ".", "one")

failures = []
for number, (code, cut, needs, is_plain, first) in enumerate(scripts):
    def expect(what, got, wanted):
        if got != wanted:
            failures.append(f"{code}\nraw has {os.listdir(f'{number}/raw')}\n{what}: got {got}, but wanted {wanted}")

    doubts = [line for line in checked.doubts if line.startswith(f"{number}.py:")]
    if cut in OTHER_WAYS or (doubts and cut in ROUGH_CUTS and not is_plain):
        # An unknown function that's given a file's name has a line of its own.
        reasons = {line.partition(", ")[2] for line in doubts if " passes " not in line}
        expect("doubts", reasons, {"whose boreholes can't be worked out"})
        continue

    read = set().union(*needs.values())
    lost = {name for name in read if not os.path.exists(name)}
    raw = {name for name in read if "/raw/" in name}
    expect("doubts", doubts, [])
    expect("missing in check", files_in(checked.missing, number), lost)
    expect("missing in rebuild", files_in(for_all.missing, number), lost)
    expect("raw inputs", {name for name in files_in(for_all.inputs, number) if "/raw/" in name}, raw)
    expect("one borehole's inputs", files_in(for_one.inputs, number), needs[first])
    expect("missing for one borehole", files_in(for_one.missing, number), set())

wrong = len({failure.partition("\nraw has")[0] for failure in failures})
sys.exit("\n\n".join([*failures[:5], f"{wrong} of {len(scripts)} scripts got a wrong report"]) if failures else 0)
