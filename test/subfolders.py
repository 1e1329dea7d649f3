#!/usr/bin/env python3
"""Puts a script in each folder, with each way to reach the top from there, and follows the plan that it gets.

The plan has to give the same result as a run from the folder that the script was written for.
"""
import itertools

from labs import Lab, expect, try_each

# Each sets `top`, and says whether it's meant to be run from the script's own folder. UP leads from there to the top.
WAYS = [
    ("top = '.'", False),
    ("top = 'raw/..'", False),
    ("top = os.path.join(os.path.dirname(__file__), UP)", False),
    ("os.chdir(os.path.dirname(__file__)); top = UP", False),
    ("top = UP", True),
    ("top = os.path.abspath(UP)", True),
    ("top = str(Path.cwd().joinpath(UP))", True),
    ("os.chdir(UP); top = '.'", True),
    ("from settings import top", True),
]
READS = [
    "text += open(top + '/raw/a.csv').read()",
    "for name in glob.glob(top + '/raw/*.csv'): text += open(name).read()",
    "for path in (Path(top) / 'raw').iterdir(): text += path.read_text()",
]


def try_script(folder, way, read):
    up = "/".join([".."] * len(folder.split("/"))) if folder else "."
    script, home = f"{folder}/clean.py".lstrip("/"), folder * way[1]
    lines = [
        f"import glob, os\nfrom pathlib import Path\nUP = {up!r}\ntext = open('cal.txt').read()", way[0], read,
        "open(top + '/clean.csv', 'w').write(text)",
    ]
    scripts = {
        script: "\n".join(lines),
        f"{folder}/settings.py".lstrip("/"): f"top = {up!r}",
        "tools/plot.py": "open('plot', 'w').write(open('clean.csv').read())",
    }
    lab = Lab(scripts, ["cal.txt", "bin/cal.txt", "bin/old/cal.txt", "raw/a.csv"])
    assert lab.run(script, home) and lab.run("tools/plot.py"), lab
    plan = lab.report("rebuild", "plot")
    expect(
        lab, plan, code=(plan.code, 0), inputs=(plan.inputs, lab.lines_of("plot")),
        steps=(plan.steps, [f"{script} (run from {home})" if home else script, "tools/plot.py"]),
        result=(lab.following(plan).lines_of("plot"), lab.lines_of("plot")),
    )


try_each(try_script, itertools.product(["", "bin", "bin/old"], WAYS, READS))
