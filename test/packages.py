#!/usr/bin/env python3
"""Copies a package into the folder, whose 200 scripts all lead to the same endless code.

The answer has to come within a minute, and name each of them. The folder's own long scripts are followed as ever.
"""
from labs import Lab, expect, try_each

DIGITS = "xs = [0, 1, 2, 3, 4, 5, 6, 7, 8, 9]\n"
LONG = DIGITS + "[a + b for a in xs for b in xs for c in xs for d in xs]\n"
ENDLESS = "[a + b" + "".join(f" for {name} in xs" for name in "abcdefgh") + "]"


def try_package(core, use):
    copied = {f"lib/tool/part{n % 7}/use{n}.py": f"from .. import core\n{use}" for n in range(200)}
    own = {
        "lib/z.py": LONG + "open('b', 'w').write(open('a').read())",
        "mine/__init__.py": "",
        "mine/last.py": LONG + "open('c', 'w').write(open('b').read())",
    }
    lab = Lab({"lib/tool/__init__.py": "", "lib/tool/core.py": DIGITS + core, **copied, **own}, ["a"])
    plan = lab.report("rebuild", "c", seconds=60)
    expect(
        core, plan, code=(plan.code, 1), inputs=(plan.inputs, {"a"}), steps=(plan.steps, ["lib/z.py", "mine/last.py"]),
        untold=(set(copied) - {line.split()[0].partition(":")[0] for line in plan.doubts}, set()),
    )


try_each(try_package, [(ENDLESS, ""), (f"def run(): {ENDLESS}", "core.run()")])
