#!/usr/bin/env python3
"""Runs scripts that search a folder with a broken link in it.

A file has to be missing just when the script stops for want of it. If another script would mend the link, the link
has to be reported as not understood instead.
"""
import itertools

from labs import Lab, expect, try_each

START = "import fnmatch, glob, os\nfrom pathlib import Path\n"
OPENING = [
    "for f in glob.glob('in/*.csv'): open(f)",
    "for f in glob.glob('in/[b].csv'): open(f)",
    "for f in glob.glob('in/b*'): open(f)",
    "for f in glob.glob('in/a*'): open(f)",
    "for p in Path('in').rglob('*.csv'): p.read_text()",
    "for f in fnmatch.filter(os.listdir('in'), '*.csv'): open('in/' + f)",
    "for f in os.listdir('in'): open(f'in/{f[:-4]}.csv')",
    "for root, _, names in os.walk('in'):\n  for f in names: open(os.path.join(root, f))",
    "for f in os.listdir('in'):\n  if f != 'b.csv': open('in/' + f)",
    "for f in glob.glob('in/*'):\n  if not os.path.isdir(f): open(f)",
    "for f in glob.glob('in/*'):\n  if os.path.exists(f): open(f)",
    "for f in glob.glob('in/*'):\n  if os.path.isfile(f): print(f)\n  open(f)",
    "for f in filter(os.path.isfile, glob.glob('in/*')): open(f)",
    "for p in [p for p in Path('in').iterdir() if p.is_file()]: open(p)",
    "open('in/%s.csv' % os.environ.get('NAME', 'sum'), 'w')\nfor f in glob.glob('in/*.csv'): open(f)",
]
LISTING = [
    "for f in os.listdir('in'): open('depth/' + f)",
    "for f in os.listdir('in'):\n  if os.path.isfile('in/' + f): open('depth/' + f)",
]
LINKS = [
    {"in/b.csv": "../store/b.csv"},
    {"in/b.csv": "TOP/store/b.csv"},
    {"in/b.csv": "../latest.csv", "latest.csv": "shelf/b.csv", "shelf": "store"},
]
MENDER = "for name in ['b.csv']: open(Path('store', os.environ.get('NAME', name)), 'w')"


def try_search(code, links, is_mended):
    scripts = {"b.py": START + code + "\nopen('all', 'w')", "a.py": START + MENDER * is_mended}
    lab = Lab(scripts, ["in/a.csv", "depth/a.csv", "store/spare"])
    for name, target in links.items():
        (lab.top / name).symlink_to(target.replace("TOP", str(lab.top)))
    reports = lab.report("check"), lab.report("rebuild", "all")
    is_stopped = not lab.run("b.py")
    lost = set() if lab.run("a.py") and lab.run("b.py") else {"in/b.csv" if code in OPENING else "depth/b.csv"}
    for report in reports:
        expect(lab, report, missing=(report.missing, lost))
        if is_stopped or not is_mended:
            is_doubted = any("in/b.csv" in line for line in report.doubts)
            expect(lab, report, code=(report.code, is_stopped), is_doubted=(is_doubted, is_mended))


drawn = zip(itertools.product(OPENING + LISTING, [False, True]), itertools.cycle(LINKS))
try_each(try_search, [(code, links, is_mended) for (code, is_mended), links in drawn])
