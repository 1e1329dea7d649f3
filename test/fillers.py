#!/usr/bin/env python3
"""Draws a script that fills a folder and one that only lists it, and follows the plan for what the second makes.

From the plan's inputs alone, that has to give the same result as running every script.
"""
import itertools

from labs import Lab, expect, try_each

START = "import fnmatch, glob, os\nfrom pathlib import Path\n"

# Each gives clean a name for each borehole, from the raw files or from what first.py made of them.
FILLERS = [
    "for name in os.listdir('raw'): open('clean/' + name, 'w').write(open('raw/' + name).read())",
    "for path in Path('tidy').glob('*'): open(f'clean/{path.stem}.csv', 'w').write(path.read_text())",
    "for hole in os.listdir('tidy'): open(f'clean/{hole}.csv', 'w')",
    "for hole in 'A', 'B': open(f'clean/{hole}.csv', 'w').write(open(f'raw/{hole}.csv').read())",
]
FIRST = "for path in Path('raw').iterdir(): open('tidy/' + path.stem, 'w').write(path.read_text())"
LISTINGS = [
    "os.listdir('clean')",
    "[path.name for path in Path('clean').iterdir()]",
    "map(os.path.basename, glob.glob('clean/*.csv'))",
    "fnmatch.filter(os.listdir('clean'), '*.csv')",
    "[name for _, _, names in os.walk('clean') for name in names]",
]
USES = [
    "for name in NAMES: out.write(open(f'depth/{os.path.splitext(name)[0]}.txt').read())",
    "for name in NAMES: out.write(name + '\\n')",
    "out.write(str(len(list(NAMES))))",
]


def try_pair(filler, listing, use, was_run):
    scripts = {
        "a_list.py": START + "out = open('result', 'w')\n" + use.replace("NAMES", listing),
        "y_fill.py": START + "os.makedirs('clean', exist_ok=True)\n" + filler,
        "z_first.py": START + "os.makedirs('tidy', exist_ok=True)\n" + FIRST,
        "other.py": "open('other', 'w').write(open('spare').read())",
    }
    files = ["raw/A.csv", "raw/B.csv", "depth/A.txt", "depth/B.txt", "spare"]
    whole = Lab(scripts, files)
    assert all(map(whole.run, ["z_first.py", "y_fill.py", "a_list.py"])), whole

    lab = whole if was_run else Lab(scripts, files)
    plan = lab.report("rebuild", "result")
    expect(
        lab, plan, code=(plan.code, 0), inputs=(plan.inputs, set(files[:4 if "depth" in use else 2])),
        steps=(plan.steps, ["z_first.py"] * ("tidy" in filler) + ["y_fill.py", "a_list.py"]),
        result=(lab.following(plan).lines_of("result"), whole.lines_of("result")),
    )


drawn = itertools.product(FILLERS, LISTINGS, USES)
try_each(try_pair, [(*each, was_run) for each, was_run in zip(drawn, itertools.cycle([False, True]))])
