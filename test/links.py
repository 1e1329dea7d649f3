#!/usr/bin/env python3
"""Puts links, whole and broken, in real folders."""
import itertools
import operator
import os
import shutil

from labs import Lab, expect, try_each


def add_links(lab, links):
    for name, target in links.items():
        (lab.top / name).symlink_to(target.replace("TOP", str(lab.top)))


def expect_problem(lab, report, title, line):
    expect(lab, report, code=(report.code, 1), has_line=(line in report.section(title), True))


CHAIN = {
    "join.py": """import glob, os
for f in glob.glob("raw/*/*.csv"):
    hole = os.path.basename(f)[:-4]
    open(f), open(f"depth/{hole}.txt"), open(f"clean/{hole}.csv", "w")
""",
    "total.py": "import glob; [open(f) for f in glob.glob('clean/*')]; open('all', 'w')",
}
FILES = ["raw/1990/A.csv", "raw/1991/B.csv", "depth/A.txt", "depth/B.txt", "clean/A.csv", "clean/B.csv"]
FOLDERS = ["raw", "raw/1990", "raw/1991", "depth", "clean"]


def try_as_link(name, way):
    """Turns a file or a subfolder into a link. The plan has to be as good as it was, or else exit with 1."""
    lab = Lab(CHAIN, FILES)
    (lab.top / "store").mkdir()
    whole = lab.report("rebuild", "all")
    expect(lab, whole, code=(whole.code, 0))

    path, moved = lab.top / name, (lab.top.parent if way == "outside" else lab.top / "store") / "moved"
    path.rename(moved)
    path.symlink_to(moved if way == "outside" else os.path.relpath(moved, path.parent))
    if way == "broken":
        (shutil.rmtree if name in FOLDERS else os.remove)(moved)

    report = lab.report("rebuild", "all")
    if way == "broken" and not name.startswith("clean/"):
        # A lost input is reported.
        pairs = report.code, 1
    elif name in FILES:
        # A linked file is as good as the file, and a lost result is made again.
        pairs = (report.text, report.errors), (whole.text, "")
    else:
        # A linked folder is reported.
        pairs = (report.code, f"may look in {name}, which is a link" in report.text), (1, True)
    expect(lab, report, **{f"with {name} as a link ({way})": pairs})


JOIN = """from pathlib import Path
for f in Path("raw").glob("*.csv"):
    open(f"depth/{f.stem}.txt"), open(f), open(f"holes/{f.stem}/log")
open("all.csv", "w")
"""


def try_link_to_nowhere(target):
    """It's a lost file."""
    files = ["raw/A.csv", "raw/B.csv", "depth/A.txt", "depth/spare.txt", "holes/A/log", "holes/B/log"]
    lab = Lab({"join.py": JOIN}, files)
    add_links(lab, {"depth/B.txt": target})
    expect_problem(lab, lab.report("rebuild", "all.csv"), "Missing inputs", "depth/B.txt, which join.py:3 reads")


def try_broken_link_in_merge(*command):
    """It's a lost file too, unless a script may make what it leads to."""
    lab = Lab({"b.py": "import glob; [open(f) for f in glob.glob('in/*.csv')]; open('all', 'w')"}, ["in/a.csv"])
    add_links(lab, {"in/b.csv": "../store/b.csv"})
    expect_problem(lab, lab.report(*command), "Missing inputs", "in/b.csv, which b.py:1 reads")

    (lab.top / "a.py").write_text("open('store/b.csv', 'w')")
    report = lab.report(*command)
    line = "a.py:1 may write store/b.csv, which a link makes the same file as in/b.csv"
    expect_problem(lab, report, "Not understood", line)
    expect(lab, report, has_missing=("Missing inputs" in report.text + report.errors, False))


def try_search_through_link():
    scripts = {"a.py": "import glob; [open(f) for f in glob.glob('raw/*/*.csv')]; open('all', 'w')"}
    lab = Lab(scripts, ["raw/1990/A.csv", "store/B.csv"])
    add_links(lab, {"raw/1991": "../store"})
    line = "a.py:1 may look in raw/1991, which is a link that isn't followed"
    expect_problem(lab, lab.report("rebuild", "all"), "Not understood", line)


def try_result_read_by_another_name():
    lab = Lab({"a.py": "open('v2.csv', 'w')", "b.py": "open('latest.csv'); open('all', 'w')"}, ["v2.csv"])
    add_links(lab, {"latest.csv": "v2.csv"})
    line = "a.py:1 may write v2.csv, which a link makes the same file as latest.csv"
    expect_problem(lab, lab.report("rebuild", "all"), "Not understood", line)


START = "import fnmatch, glob, os\nfrom pathlib import Path\n"
OPENING = [
    "for f in glob.glob('in/*.csv'): open(f)",
    "for f in glob.glob('in/[b].csv'): open(f)",
    "for f in glob.glob('in/b*'): open(f)",
    "for f in glob.glob('in/a*'): open(f)",
    "for p in Path('in').rglob('*.csv'): p.read_text()",
    "for f in fnmatch.filter(os.listdir('in'), '*.csv'): open('in/' + f)",
    "for f in os.listdir('in'): open(f'in/{f[:-4]}.csv')",
    "for root, _, names in os.walk('in'):\n  for f in names: open(os.path.join(root, f))",
    "for f in os.listdir('in'):\n  if f != 'b.csv': open('in/' + f)",
    "for f in glob.glob('in/*'):\n  if not os.path.isdir(f): open(f)",
    "for f in glob.glob('in/*'):\n  if os.path.exists(f): open(f)",
    "for f in glob.glob('in/*'):\n  if os.path.isfile(f): print(f)\n  open(f)",
    "for f in filter(os.path.isfile, glob.glob('in/*')): open(f)",
    "for p in [p for p in Path('in').iterdir() if p.is_file()]: open(p)",
    "open('in/%s.csv' % os.environ.get('NAME', 'sum'), 'w')\nfor f in glob.glob('in/*.csv'): open(f)",
]
LISTING = [
    "for f in os.listdir('in'): open('depth/' + f)",
    "for f in os.listdir('in'):\n  if os.path.isfile('in/' + f): open('depth/' + f)",
]
LINKS = [
    {"in/b.csv": "../store/b.csv"},
    {"in/b.csv": "TOP/store/b.csv"},
    {"in/b.csv": "../latest.csv", "latest.csv": "shelf/b.csv", "shelf": "store"},
]
MENDER = "for name in ['b.csv']: open(Path('store', os.environ.get('NAME', name)), 'w')"


def try_search(code, links, is_mended):
    """A search finds a broken link. That file has to be missing just when the script stops for want of it.

    If another script would mend the link, it has to be reported as not understood instead.
    """
    scripts = {"b.py": START + code + "\nopen('all', 'w')", "a.py": START + MENDER * is_mended}
    lab = Lab(scripts, ["in/a.csv", "depth/a.csv", "store/spare"])
    add_links(lab, links)
    reports = lab.report("check"), lab.report("rebuild", "all")
    is_stopped = not lab.run("b.py")
    lost = set() if lab.run("a.py") and lab.run("b.py") else {"in/b.csv" if code in OPENING else "depth/b.csv"}
    for report in reports:
        expect(lab, report, missing=(report.missing, lost))
        if is_stopped or not is_mended:
            is_doubted = any("in/b.csv" in line for line in report.doubts)
            expect(lab, report, code=(report.code, is_stopped), is_doubted=(is_doubted, is_mended))


searches = zip(itertools.product(OPENING + LISTING, [False, True]), itertools.cycle(LINKS))
try_each(operator.call, [
    *((try_as_link, name, way) for name in FILES + FOLDERS for way in ["inside", "outside", "broken"]),
    *((try_link_to_nowhere, target) for target in ["gone", "B.txt", "TOP/gone"]),
    (try_broken_link_in_merge, "check"),
    (try_broken_link_in_merge, "rebuild", "all"),
    (try_search_through_link,),
    (try_result_read_by_another_name,),
    *((try_search, code, links, is_mended) for (code, is_mended), links in searches),
])
