#!/usr/bin/env python3
"""Draws scripts that skip some of a range's numbers, and runs them to see which files they open.

With every file gone but a spare one, just those have to be missing. A result that's skipped isn't made.
"""
from labs import Lab, expect, rng, try_each

START = "import glob, os\nBAD, SKIP, texts = 3, [1, 4], []\nFEWER = {2, 4}\nFEWER.discard(2); FEWER.discard(4)\n"
TESTS = [
    "n == 2", "n != 2", "3 == n", "n == BAD", "n in (2, 4)", "n not in {1, 2}", "n in SKIP", "n in set([2, 3])",
    "n in range(2, 4)", "n in {2: 'lost'}", "n == 1 or n == 3", "n != 1 and n != 4", "not n == 4", "n == 9", "n != 9",
    "n == '2'", "n in FEWER", "n == 2 and len(texts) > 9",
]
LOOPS = [
    "for n in RANGE:\n  if TEST: continue\n  load(NAME)",
    "for n in RANGE:\n  name = NAME\n  if TEST: pass\n  else: load(name)",
    "for n in RANGE:\n  if TEST: print(n)\n  load(NAME)",
    "for n in RANGE: (TEST) or load(NAME)",
    "for name in [NAME for n in RANGE if not (TEST)]: load(name)",
    "for n in [n for n in RANGE if not (TEST)]: load(NAME)",
    "for n in filter(lambda n: not (TEST), RANGE): load(NAME)",
    "def step(n):\n  if TEST: return\n  load(NAME)\nfor number in RANGE: step(number)",
    "def is_bad(n): return TEST\nfor n in RANGE:\n  if not is_bad(n): load(NAME)",
    "for n in RANGE:\n  if TEST: continue\n  load(NAME)\nfor n in RANGE: load('depth/' + NAME)",
    "for n in RANGE:\n  load('depth/' + NAME)\n  if not (TEST): load(NAME)",
]
NAMES = ["f'raw/BH{n:02d}.csv'", "'raw/%d/log' % n", "'raw/' + str(n).zfill(3)", "f'raw/{n + 10}'", "f'raw/{n // 2}'"]
RANGE = "range(1, 5)"


def try_reads(loop, test, name):
    code = START + "def load(name): texts.append(open(name).read())\n" + loop
    code += "\nopen('all', 'w').write(''.join(texts))"
    scripts = {"a.py": code.replace("RANGE", RANGE).replace("TEST", test).replace("NAME", name)}

    def files(numbers):
        return [folder + eval(name, {"n": n}) for n in numbers for folder in ("", "depth/")]

    whole, lab = Lab(scripts, files(eval(RANGE))), Lab(scripts, files([50]))
    assert whole.run("a.py"), whole
    for report in lab.report("check"), lab.report("rebuild", "all"):
        expect(lab, report, missing=(report.missing, whole.lines_of("all")), doubts=(report.doubts, []))


def try_chain(test):
    copy = "open(f'clean/{n}', 'w').write(open(f'raw/{n}').read())"
    scripts = {
        "a.py": START + f"for n in {RANGE}:\n  if {test}: continue\n  {copy}",
        "b.py": "import glob\nopen('all', 'w').write(''.join(open(name).read() for name in glob.glob('clean/*')))",
    }
    whole = Lab(scripts, [f"{folder}/{n}" for n in eval(RANGE) for folder in ("raw", "clean")])
    assert whole.run("a.py") and whole.run("b.py"), whole
    lab = Lab(scripts, whole.lines_of("all") | {f"clean/{n}" for n in eval(RANGE)})
    plan = lab.report("rebuild", "all")
    expect(lab, plan, code=(plan.code, 0), inputs=(plan.inputs, whole.lines_of("all")))


try_each(lambda function, *case: function(*case), [
    *((try_reads, loop, test, rng.choice(NAMES)) for loop in LOOPS for test in rng.sample(TESTS, 6)),
    *((try_chain, test) for test in TESTS),
])
