#!/usr/bin/env python3
"""Draws scripts that write into a folder of stated originals, and follows their plans.

Just the originals that are then changed have to have been reported, unless the report says that it can't tell.
"""
import textwrap

from labs import Lab, expect, rng, try_each

START = "import glob, os, shutil\nfrom pathlib import Path\nos.makedirs('clean', exist_ok=True)\n"
STATED = [f"por/{name}.csv" for name in ("BH1", "BH2", "BH3", "BH7", "plugs")]
OTHERS = ["raw/BH1.csv", "raw/BH2.las", "raw/BH4.csv", "holes/BH3/log", "holes/BH4/log", "runs/B/x", "tails/H2"]
FILL = "for name in os.listdir('raw'): shutil.copy('raw/' + name, 'clean/' + name)\n"

LOOPS = [
    "for f in os.listdir('raw'):\n  open('raw/' + f); out = 'por/' + f",
    "for f in os.listdir('raw'):\n  out = f'por/{f[:-4]}.csv'",
    "for f in glob.glob('raw/*.las'):\n  open(f); out = f'por/{Path(f).stem}.csv'",
    "for p in Path('raw').iterdir():\n  if p.stem == 'BH1': continue\n  out = Path('por', p.stem + '.csv')",
    "for f in os.listdir('raw'):\n  if not f.endswith(('.csv', '.txt')): continue\n  out = 'por/' + f",
    "for _, _, names in os.walk('raw'):\n for f in names:\n  out = 'por/' + os.path.splitext(f)[0] + '.csv'",
    "for hole in os.listdir('holes'):\n  open(f'holes/{hole}/log'); out = f'por/{hole}.csv'",
    "for f in glob.glob('holes/*/log'):\n  out = f'por/{Path(f).parent.name}.csv'",
    "for a in os.listdir('runs'):\n for b in os.listdir('tails'):\n  out = f'por/{a}{b}.csv'",
    "for out in glob.glob('por/BH*.csv'):",
    "for f in os.listdir('clean'):\n  open('clean/' + f); out = f'por/{Path(f).stem}.csv'",
    "for p in Path('clean').iterdir():\n  if p.suffix not in ('.las', '.txt'): continue\n  out = f'por/{p.stem}.csv'",
    "os.makedirs('own')\n" + FILL.replace("clean", "own") + "for f in os.listdir('own'):\n  out = 'por/' + f",
    "for n in range(1, 3):\n  out = f'por/BH{n}.csv'",
    "for n in range(4):\n  if n == 1: continue\n  out = 'por/BH%d.csv' % (n + 1)",
    "for n in range(1, 9):\n  if not os.path.exists(f'raw/BH{n}.csv'): continue\n"
    "  open(f'raw/BH{n}.csv'); out = f'por/BH{n}.csv'",
    "for n in range(1, 9):\n  try: open(f'holes/BH{n}/log')\n  except OSError: continue\n  out = f'por/BH{n}.csv'",
    "for hole in os.environ.get('HOLES', 'BH9').split():\n  out = f'por/{hole}.csv'",
]
OBSCURE = [
    "for f in os.listdir('raw'):\n  out = f'por/{f.upper()[:3]}.csv'",
    "for root, _, _ in os.walk('holes'):\n  out = f'por/{os.path.basename(root)}.csv'",
    "for n in range(1, 9)[:2]:\n  out = f'por/BH{n}.csv'",
]
WRITES = [
    "WRITE", "open(out, 'a').write('new')", "Path(out).write_text('new')", "shutil.copyfile('tails/H2', out)",
    "if os.path.exists(out): WRITE",
    "if not os.path.exists(out): WRITE\nopen(out, 'a').write('new')",
    "if not os.path.exists(out) or os.getpid(): WRITE",
    "if not os.path.exists(f'{out}.done'): WRITE",
    "if os.path.exists(out): os.remove(out)\nopen(out, 'x').write('new')",
]
DEFAULTS = [
    "if not os.path.exists(out): WRITE",
    "if Path(out).exists(): continue\nWRITE",
    "if Path(out).exists(): continue\nopen(f'{out}.tmp', 'w').close(); os.replace(f'{out}.tmp', out)",
    "is_new = not os.path.isfile(out)\nif is_new and os.getpid(): WRITE",
    "def fill(out):\n  if os.path.lexists(out): return\n  WRITE\nfill(out)",
    "try: open(out, 'x').write('new')\nexcept FileExistsError: pass",
    "try: open(out)\nexcept FileNotFoundError: WRITE",
    "if os.path.basename(out) not in os.listdir('por'): WRITE",
]


def try_script(loop, write):
    scripts = {
        "z_fill.py": START + FILL,
        "make.py": START + loop + "\n" + textwrap.indent(write.replace("WRITE", "open(out, 'w').write('new')"), "  ")
        + "\nopen('done', 'w')",
        "a_sum.py": START + "[open(f) for f in glob.glob('por/*')]; open('done'); open('all', 'w')",
    }
    lab, facts = Lab(scripts, STATED + OTHERS), [f"original {name}" for name in STATED]
    plan, check = lab.report("rebuild", "all", facts=facts), lab.report("check", facts=facts)
    assert "make.py" in plan.steps and all(map(lab.run, plan.steps)), f"{lab}\n{plan.text}"
    changed = {name for name in STATED if lab.lines_of(name) != {name}}
    for report in plan, check:
        doubted = {name for name in STATED if any(f"may overwrite {name}" in line for line in report.doubts)}
        if loop in OBSCURE:
            expect(lab, report, untold=(changed - doubted, set()), is_doubted=(bool(doubted), bool(changed)))
        else:
            expect(lab, report, overwritten=(report.overwritten, changed), doubted=(doubted, set()))
        assert report.code == 1 or not changed, lab


try_each(try_script, [
    (loop, write) for loop in LOOPS + OBSCURE for write in rng.sample(WRITES, 2) + rng.sample(DEFAULTS, 2)
])
