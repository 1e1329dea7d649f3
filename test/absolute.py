#!/usr/bin/env python3
"""Runs a script that writes by an absolute name, and one that reads by a relative one.

If the second gets what the first wrote, each command has to say that it can't tell. If the file's name couldn't be
the same wherever the folder was, none may.
"""
import itertools

from labs import Lab, expect, try_each

# Each has the name that's written, below the folder's absolute path, and the reads that can never be of that file.
WRITES = [
    ("'clean/A/A.csv'", []),
    ("f'clean/{hole}/{hole}.csv'", []),
    ("'clean/A/B.csv'", [0, 1]),
    ("f'clean/{hole}/{hole}.txt'", [0, 1, 2, 3]),
    ("'unclean/A/A.csv'", [0, 1, 2, 3, 4]),
]
READS = [
    "names = ['clean/A/A.csv']",
    "names = [f'clean/{hole}/{hole}.csv']",
    "names = glob.glob('clean/*/*.csv')",
    "names = [path for path in Path('clean').rglob('*') if path.suffix.lower() == '.csv']",
    "names = [os.path.join(folder, name) for folder, _, names in os.walk('clean') for name in names]",
]
JOINS = ["TOP + '/' + NAME", "os.path.join(TOP, NAME)", "Path(TOP) / NAME", "(os.chdir(TOP), NAME)[1]"]
START = "import glob, os\nfrom pathlib import Path\nhole = os.environ.get('HOLE', 'A')\n"


def try_pair(write, read, join):
    lab = Lab(
        {"plot.py": START + f"{READS[read]}\nopen('plot', 'w').write(''.join(open(name).read() for name in names))"},
        ["raw.csv", "clean/A/A.csv", "unclean/A/A.csv"],
    )
    name = join.replace("TOP", repr(str(lab.top))).replace("NAME", write[0])
    (lab.top / "clean.py").write_text(START + f"text = open('raw.csv').read()\nopen({name}, 'w').write(text)")
    assert lab.run("clean.py") and lab.run("plot.py"), lab
    is_fed = "raw.csv" in lab.lines_of("plot")
    assert is_fed == (read not in write[1]), lab

    for report in lab.report("scan"), lab.report("check"), lab.report("rebuild", "plot"):
        places = [doubt.split()[0] for doubt in report.doubts if doubt.endswith("which may be inside the folder")]
        expect(lab, report, places=(places, ["clean.py:5"] * is_fed), code=(report.code, int(is_fed)))
    expect(lab, report, steps=(report.steps, ["plot.py"]))


pairs = itertools.product(WRITES, range(len(READS)))
try_each(try_pair, [(*pair, join) for pair, join in zip(pairs, itertools.cycle(JOINS))])
