#!/usr/bin/env python3
"""Draws scripts that number their boreholes with a range, loses one of their files, and runs them.

The file has to be reported just when the script stops for want of it.
"""
import textwrap

from labs import Lab, expect, rng, try_each

RANGES = ["range(3)", "range(1, 4)", "range(8, LAST + 1)", "range(9, 2, -3)", "range(-1, 2)"]
NAMES = [
    "f'raw/BH{n}.csv'", "f'raw/BH{n:02d}.csv'", "f'raw/BH{n:03}.csv'", "'raw/BH%02d.csv' % n",
    "'raw/{0}/BH{0:03d}.csv'.format(n)", "'raw/' + str(n).zfill(3)", "'raw/' + str(n).rjust(3, '_')",
    "f'raw/{n * 10 + 5}m'", "f'raw/{n / 2:.1f}m'", "f'raw/{n // 2}/{n % 2}'", "f'raw/{n}_{n + 1}'",
    "'raw/' + ('00' + str(int(n)))[-2:]", "'raw/' + f'BH{n}'.lower()",
]

# In each, USE goes through all of the names, with `name` set to each.
LOOPS = [
    "for n in RANGE:\n  name = NAME\n  USE",
    "numbers = sorted(RANGE)\nfor _, n in enumerate(reversed(numbers)):\n  name = NAME\n  USE",
    "for name in [NAME for n in RANGE]:\n  USE",
    "def names():\n  for n in RANGE: yield NAME\nfor name in names():\n  USE",
    "def load(n):\n  name = NAME\n  USE\nlist(map(load, RANGE))",
    "names = {n: NAME for n in RANGE}\nfor n in RANGE:\n  name = names[n]\n  USE",
    "class Core:\n  def __init__(self, n): self.name = NAME\n"
    "for core in [Core(n) for n in RANGE]:\n  name = core.name\n  USE",
    "for n, _ in zip(RANGE, [7, 8, 9, 10]):\n  name = NAME\n  USE",
    "for name in filter(os.path.isfile, [NAME for n in RANGE]):\n  USE",
    "for name in [NAME for n in RANGE if Path(NAME).exists()]:\n  USE",
]
USES = [
    *["READ"] * 5,
    "for _ in 'ab':\n  READ\n  break",
    "try: READ\nfinally: pass",
    "if os.path.exists(name): READ",
    "if Path(name).is_file(): READ",
    "if glob.glob(name): READ",
    "if name in glob.glob('raw/**', recursive=True): READ",
    "try: READ\nexcept OSError: pass",
    "with contextlib.suppress(OSError): READ",
    "def attempt():\n  try: READ\n  except OSError: pass\nattempt()",
]


def draw():
    numbers, name, loop, use = map(rng.choice, [RANGES, NAMES, LOOPS, USES])
    body = textwrap.indent(use.replace("READ", "texts.append(open(name).read())"), "  ").lstrip()
    code = "\n".join([
        "import contextlib, glob, os\nfrom pathlib import Path\nLAST = 11\ntexts = []",
        loop.replace("USE", body).replace("RANGE", numbers).replace("NAME", name),
        "open('all', 'w').write(''.join(texts))",
    ])
    names = eval(f"[{name} for n in {numbers}]", {"LAST": 11})
    return code, [*names, eval(name, {"n": 50})], rng.choice(names)


def try_script(code, files, lost):
    lab = Lab({"total.py": code}, set(files) - {lost})
    wanted = set() if lab.run("total.py") else {lost}
    for report in lab.report("check"), lab.report("rebuild", "all"):
        expect(lab, report, missing=(report.missing, wanted), code=(report.code, len(wanted)))


try_each(try_script, [draw() for _ in range(100)])
