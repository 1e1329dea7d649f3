#!/usr/bin/env python3
"""Runs scripts that write to a folder in each way and read from it in each way, with their files already there.

A plan's inputs have to be just the files whose old text gets into the result.
"""
import itertools

from labs import Lab, expect, try_each

START = "import glob, logging, os\nfrom pathlib import Path\nname = os.environ.get('NAME', 'all')\n"

# Each is a name for the result, data/all.csv.
NAMES = ["'data/all.csv'", "f'data/{name}.csv'", "Path('data', name + '.csv')"]
WRITES = [
    "open(NAME, 'w').close()",
    "Path(NAME).write_text('')",
    "open(NAME, 'a').close()",
    "Path(NAME).open('ab').close()",
    "Path(NAME).touch()",
    "logging.basicConfig(filename=NAME)",
    "logging.basicConfig(filename=NAME, filemode='w')",
]
READS = [
    "names = [NAME]",
    "names = glob.glob('data/*.csv')",
    "names = Path('data').iterdir()",
    "names = [f'data/{each[:-4]}.csv' for each in os.listdir('data')]",
]


def try_script(name, write, read):
    steps = [write, read, "text = ''.join([open(each).read() for each in names])", "open(NAME, 'MODE').write(text)"]
    is_replaced = "'w'" in write or "write_text" in write
    code = "\n".join(steps).replace("NAME", name).replace("MODE", "w" if is_replaced else "a")
    lab = Lab({"merge.py": START + code}, ["data/A.csv", "data/B.csv", "data/all.csv"])
    plan = lab.report("rebuild", "data/all.csv")
    assert lab.run("merge.py"), lab
    expect(lab, plan, code=(plan.code, 0), inputs=(plan.inputs, lab.lines_of("data/all.csv")))


try_each(try_script, itertools.product(NAMES, WRITES, READS))
