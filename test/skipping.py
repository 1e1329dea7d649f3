#!/usr/bin/env python3
"""Draws scripts that search a folder with hidden files and skip some names, and runs them.

A plan's inputs have to be just the files that the script opens, and only those of them that are lost are missing.
"""
import random

from labs import Lab, expect, rng, try_each

NAMES = ["BH1.csv", "BH2.csv", "._BH1.csv", ".DS_Store", "_old.csv", "README", "Readme.csv", "README.csv"]

# Each sets `name`, and has the files that it may find for each name. `path` is one of those.
LOOPS = [
    ("for name in os.listdir('raw'):\n  path = 'raw/' + name", ["raw/{}"]),
    ("for path in glob.glob('raw/*'):\n  name = os.path.basename(path)", ["raw/{}"]),
    ("for path in glob.glob('raw/*.csv'):\n  name = os.path.basename(path)", ["raw/{}"]),
    ("for path in glob.glob('raw/*', include_hidden=True):\n  name = Path(path).name", ["raw/{}"]),
    ("for path in Path('raw').glob('*.csv'):\n  name = path.name", ["raw/{}"]),
    ("for path in glob.glob('raw/*/*'):\n  name = Path(path).name", ["raw/1/{}", "raw/.1/x{}"]),
    ("for path in glob.glob('raw/**/*.csv', recursive=True):\n  name = Path(path).name", ["raw/{}", "raw/1/.2/3/x{}"]),
    ("for path in Path('raw').rglob('*.csv'):\n  name = path.name", ["raw/{}", "raw/.1/x{}"]),
    ("for name in os.listdir('raw'):\n  path = f'raw/{name}/log'", ["raw/{}/log"]),
    ("for folder in glob.glob('raw/*'):\n  name, path = os.path.basename(folder), folder + '/log'", ["raw/{}/log"]),
    (
        "for folder, folders, names in os.walk('raw'):\n folders[:] = [each for each in folders if each[0] != '.']\n"
        " for name in names:\n  path = os.path.join(folder, name)",
        ["raw/1/{}", "raw/1/.2/x{}"],
    ),
]
SKIPS = [
    "False",
    "name.startswith('.')",
    "name.startswith(('._', '_'))",
    "name.lower().startswith('read')",
    "name[0] == '.'",
    "name[0] in '._'",
    "name[:2] == '._'",
    "name == 'README'",
    "'README.csv' == name or name.startswith('.')",
    "name != 'BH1.csv'",
    "name in ('README', '.DS_Store', 'BH2.csv')",
    "name not in ['BH1.csv', '._BH1.csv']",
    "name.upper() == 'README.CSV'",
    "os.path.splitext(name)[0] == 'README'",
]


def draw():
    (loop, places), skip = rng.choice(LOOPS), rng.choice(SKIPS)
    steps = [f"if {skip}: continue", "print(path, file=out); open(path)"]
    depth = f"f'depth/{{{rng.choice(['name', 'os.path.splitext(name)[0]'])}}}.txt'"
    code = "\n  ".join([
        "import glob, os\nfrom pathlib import Path\nout = open('all', 'w')\n" + loop, *steps,
        f"print({depth}, file=out); open({depth})",
    ])
    names = ["BH1.csv", *rng.sample(NAMES[1:], 5)]
    return code, [place.format(name) for place in places for name in names], rng.random()


def try_script(code, files, luck):
    # Without its last read, it just names the files that it needs.
    dry_run = Lab({"join.py": code.rpartition(";")[0]}, files)
    assert dry_run.run("join.py"), dry_run
    opened = dry_run.lines_of("all")
    depths = sorted(name for name in opened if name.startswith("depth/"))
    lost = set(random.Random(luck).sample(depths, len(depths) // 2))

    lab = Lab({"join.py": code}, {*files, *depths} - lost)
    check, plan = lab.report("check"), lab.report("rebuild", "all")
    expect(lab, check, missing=(check.missing, lost), doubts=(check.doubts, []))
    expect(lab, plan, missing=(plan.missing, lost), inputs=(plan.inputs, opened - lost))


try_each(try_script, [draw() for _ in range(100)])
