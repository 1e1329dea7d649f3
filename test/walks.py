#!/usr/bin/env python3
"""Draws scripts that name a result after a folder that they found, at any depth, and runs them.

The plan for each result has to list every file that got into it. If the script reads by such a name instead, a lost
file has to be missing. Either may be reported as not understood.
"""
from labs import Lab, expect, rng, try_each

FILES = ["raw/index.csv", "raw/BH1/a.csv", "raw/BH1/b.csv", "raw/site/BH2/a.csv"]
LOOPS = [
    "for root, _, names in os.walk('raw'):\n for path in [os.path.join(root, name) for name in names]:",
    "for path in glob.glob('raw/**/*.csv', recursive=True):\n  root = os.path.dirname(path)",
    "for found in Path('raw').rglob('*.csv'):\n  path, root = str(found), str(found.parent)",
]
NAMES = [
    "root", "root[4:]", "root.split('/')[-1]", "root.split(os.sep)[-2]", "root.split('/')[1]", "root.split('/')[0]",
    "path.split('/')[1]", "path.split('/')[2]", "path.split('/')[-2]", "path.split('/')[-3]", "root.split('/').pop()",
    "root.rsplit('/', 1)[-1]", "root.rsplit('/', 1)[0]", "root.rpartition('/')[2]", "root.split('/', 1)[1]",
    "'_'.join(root.split('/'))", "'_'.join(path.split('/')[1:])", "'/'.join(root.split('/')[1:])",
    "'/'.join(path.split('/')[:2])", "os.path.join('.', *root.split('/')[1:])", "list(root.split('/'))[-1]",
    "root.split('/')[1:][0]", "[part.lower() for part in root.split('/')][-1]", "'{1}'.format(*path.split('/'))",
    "os.path.basename(root)", "os.path.dirname(root)", "os.path.basename(os.path.dirname(root)) or 'top'",
    "os.path.split(root)[1]", "os.path.splitext(root)[0]", "os.path.relpath(root, 'raw')",
    "os.path.relpath(root, 'raw').upper()", "os.path.normpath(root + '/..')", "root.replace('/', '_')",
    "root.replace('raw/', '')", "root.removeprefix('raw/')", "Path(root).name", "Path(root).stem",
    "Path(root).parts[1]", "str(Path(root).parent)", "str(Path(path).parents[1])", "str(Path(root).relative_to('raw'))",
    "str(Path(root).with_suffix('.d'))",
]
RESULTS = ["f'out/{name}.txt'", "f'out/{name}/sum.txt'"]
BESIDE = [
    "root + '.txt'", "os.path.join(root, '..', 'sum.txt')", "Path(path).parent.parent / 'sum.txt'",
    "Path(root).with_suffix('.txt')", "f'{root}/{os.path.basename(root)}.txt'",
]
SCRIPT = """import glob, os
from pathlib import Path
LOOP
  try:
    name = NAME
    other = OTHER
  except IndexError: continue
  USE
"""
WRITE = "os.makedirs(Path(other).parent, exist_ok=True); open(other, 'a').write(open(path).read())"


def try_script(loop, name, other):
    code = SCRIPT.replace("LOOP", loop).replace("NAME", name).replace("OTHER", other)
    lab = Lab({"a.py": code.replace("USE", WRITE)}, FILES)
    assert lab.run("a.py"), lab
    results = sorted(str(path.relative_to(lab.top)) for path in lab.top.rglob("*.txt"))
    for result in results:
        plan = lab.report("rebuild", result)
        expect(lab, plan, **{result: (set() if plan.doubts else lab.lines_of(result) - plan.inputs, set())})

    lost = max(results, key=len)
    lab = Lab({"a.py": code.replace("USE", "open(path), open(other)")}, {*FILES, *results} - {lost})
    report = lab.report("check")
    expect(lab, report, **{lost: (lost in report.missing or bool(report.doubts), True)})


pairs = [*((name, result) for name in NAMES for result in RESULTS), *(("root", other) for other in BESIDE)]
try_each(try_script, [(rng.choice(LOOPS), *pair) for pair in pairs])
