#!/usr/bin/env python3
"""Draws scripts that look a borehole up in a dict, and fall back on another file if it isn't there, and runs them.

The plan has to list just the files that got into the result, and report no problem.
"""
import itertools
import textwrap

from labs import Lab, expect, rng, try_each

FILES = ["cal.txt", "cal_b.txt", "raw/A/a.csv", "raw/B/a.csv"]
HOLES = ["sorted(os.listdir('raw'))", "['A', 'B']"]
LOOKUPS = [
    "cal = SPECIAL.get(hole)",
    "cal = SPECIAL.get(hole, None)",
    "cal = SPECIAL.pop(hole, None)",
    "cal = SPECIAL.setdefault(hole, 'cal.txt')",
    "cal = SPECIAL.get(hole.lower()) or SPECIAL.get(hole)",
    "def find(key): return SPECIAL.get(key)\ncal = find(hole)",
    "cal = NESTED.get(hole, {}).get('cal')",
    "own = NESTED.get(hole)\ncal = own and own['cal']",
    "own = NESTED.get(hole)\ncal = own.get('cal') if own else None",
    "cal = None\nif hole == 'B': cal = SPECIAL.get(hole).strip()",
    "own = {}\nif hole == 'B': own['cal'] = 'cal_b.txt'\ncal = own.get('cal')",
    "own = {}\nif hole == 'B': own.update(cal='cal_b.txt')\ncal = own.get('cal', 'cal.txt')",
    "own = {'cal': 'cal_b.txt'}\nif hole == 'A': del own['cal']\ncal = own.get('cal')",
    "own = {'cal': 'cal_b.txt'}\nif hole == 'A': own.pop('cal')\ncal = own.get('cal')",
    "own = {}\nown['cal'] = SPECIAL.get(hole)\ncal = own.get('cal', 'unused.txt')",
    "own = {'B': ['cal_b.txt']}.get(hole)\nif own:\n  for each in own: texts.append(open(each).read())\ncal = None",
]
FALLBACKS = [
    "if cal is None: cal = 'cal.txt'",
    "if not cal: cal = 'cal.txt'",
    "cal = cal or 'cal.txt'",
    "cal = cal if cal != None else 'cal.txt'",
]


def try_script(holes, lookup, fallback):
    body = "\n".join([lookup, fallback, "texts += [open(cal).read(), open(f'raw/{hole}/a.csv').read()]"])
    code = "\n".join([
        "import os\ntexts, SPECIAL, NESTED = [], {'B': 'cal_b.txt'}, {'B': {'cal': 'cal_b.txt'}}",
        f"for hole in {holes}:\n{textwrap.indent(body, '  ')}",
        "open('all', 'w').write(''.join(texts))",
    ])
    lab = Lab({"a.py": code}, FILES)
    plan = lab.report("rebuild", "all")
    assert lab.run("a.py"), lab
    expect(lab, plan, code=(plan.code, 0), inputs=(plan.inputs, lab.lines_of("all")))


try_each(try_script, [(rng.choice(HOLES), *pair) for pair in itertools.product(LOOKUPS, FALLBACKS)])
