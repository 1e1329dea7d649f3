#!/usr/bin/env python3
"""Keeps a file's name in each kind of place, changes it after the line that uses it, and runs the script.

Each file that's opened has to be in `scan`, or else that line has to be reported. Some of the scripts are also
tried with the name set to what it was, and then nothing may be.
"""
from labs import Lab, expect, try_each

# Each makes a place that holds 'raw/start.csv', gets the name from it, and changes it to NEW.
PLACES = [
    ("state = {'src': 'raw/start.csv'}", "state['src']", "state['src'] = NEW"),
    ("state = {}", "state.get('src', 'raw/start.csv')", "state.update(src=NEW)"),
    ("state = {'in': {'dir': 'raw', 'f': 'start.csv'}}", "'{dir}/{f}'.format(**state['in'])",
     "state['in']['f'] = NEW[4:]"),
    ("state = {'a': 'raw/start.csv', 'b': 'raw/start.csv', 'c': 'raw/start.csv'}",
     "state['a']", "state['a'], state['b'], state['c'] = state['b'], state['c'], NEW"),
    ("state = ['raw/start.csv']", "state[-1]", "state.append(NEW)"),
    ("state = ['raw/start.csv']", "state[0]", "global state; state = [NEW]"),
    ("state = 'raw/start.csv'", "state", "global state; state = NEW"),
    ("class State:\n  def __init__(self): self.src = 'raw/start.csv'\nstate = State()", "state.src", "state.src = NEW"),
    ("class State: src = 'raw/start.csv'\nstate = State()", "state.src", "state.src = NEW"),
    ("class State: src = 'raw/start.csv'", "State().src", "State.src = NEW"),
    ("import settings", "settings.source()", "settings.SOURCE = NEW"),
    ("p = argparse.ArgumentParser(); p.add_argument('--src', default='raw/start.csv'); args = p.parse_args()",
     "args.src", "args.src = NEW"),
]

# In each, CHANGE comes after a call of `use`, and before another or before the library makes it.
ORDERS = [
    "for _ in range(5):\n  use()\n  CHANGE",
    "turn = 0\nwhile use() and turn < 5:\n  turn += 1\n  CHANGE",
    "def step():\n  use()\n  CHANGE\n[step() for _ in range(5)]",
    "def step(_):\n  use()\n  CHANGE\nlist(map(step, range(5)))",
    "def steps():\n  for _ in range(5): yield use()\nfor _ in steps():\n  CHANGE",
    "atexit.register(use)\nCHANGE\nCHANGE\nCHANGE",
    "later = functools.partial(use)\nCHANGE\nCHANGE\nCHANGE\nlater()",
]

# These have their own places.
OTHERS = [
    "queue = ['raw/start.csv']\nfor turn, name in enumerate(queue):\n  use(name)\n  if turn < 2: queue.append(NEW)",
    "name = 'raw/start.csv'\natexit.register(lambda: use(name))\n"
    "if sys.argv:\n  name = NEW\n  sys.exit()\nname = 'raw/start.csv'",
    "jobs = [{'src': 'raw/start.csv'} for _ in sys.argv]\nfor _ in range(2):\n"
    "  for _, job in enumerate(jobs):\n    use(job['src'])\n    job['src'] = NEW",
    "def main():\n  name = 'raw/start.csv'\n  atexit.register(lambda: use(name))\n  name = NEW\nmain()",
]
SETTINGS = "SOURCE = 'raw/start.csv'\ndef source(): return SOURCE"


def script_with(get, body, parameter=""):
    use = f"def use({parameter}): return open('log', 'a').write(open({get}).read())"
    return "\n".join(["import argparse, atexit, functools, sys", use, body])


def combined(place, order):
    make, get, change = place
    if "def step(" not in order:
        change = change.removeprefix("global state; ")
    return script_with(get, make + "\n" + order.replace("CHANGE", change))


def try_script(code, new):
    lab = Lab({"a.py": code.replace("NEW", repr(new)), "settings.py": SETTINGS}, ["raw/start.csv", "raw/next.csv"])
    assert lab.run("a.py") and new in lab.lines_of("log"), lab
    scan = lab.report("scan")
    is_followed = all(f"reads {name} (" in scan.text for name in lab.lines_of("log"))
    wanted = [] if is_followed else ["a.py:2 reads a file whose name can't be worked out"]
    expect(lab, scan, doubts=(scan.doubts, wanted))


codes = [combined(place, order) for place in PLACES for order in ORDERS]
codes += [script_with("name", each, "name") for each in OTHERS]
try_each(try_script, [*((code, "raw/next.csv") for code in codes), *((code, "raw/start.csv") for code in codes[::5])])
