#!/usr/bin/env python3
"""Runs scripts that may or may not write a file before they read it, with their one condition going each way.

The file has to be an input just if its old text gets into some run's result. Once it's gone, it has to be missing just
if no run can do without it.
"""
import itertools
import textwrap

from labs import Lab, expect, try_each

RAW = ["raw/A.csv", "raw/C.las"]
START = """import contextlib, os, sys
from pathlib import Path
texts, flag = [], bool(len(str(FLAG).encode()) - 4)
"""

# In each, MAKE and READ use depth/A.txt as `name`.
FRAMES = [
    "name = 'depth/A.txt'\nfor _ in [1]:\n  MAKE\nREAD",
    "for f in os.listdir('raw'):\n  name = f'depth/{f[:-4]}.txt'\n  for _ in [1]:\n    MAKE\n  READ",
    "for p in Path('raw').iterdir():\n  name = Path('depth', p.stem + '.txt'); open(p)\n  MAKE\n"
    "for f in os.listdir('raw'):\n  name = f'depth/{f[:-4]}.txt'\n  READ",
]
MAKES = [
    "pass",
    "if not os.path.exists(name): WRITE",
    "if Path(name).is_file(): continue\nWRITE",
    "os.path.isfile(name) or WRITE",
    "try: open(name, 'x').close()\nexcept FileExistsError: pass",
    "with contextlib.suppress(FileExistsError): open(name, 'x').close()",
    "with contextlib.suppress(ZeroDivisionError): 1 / flag; WRITE\nREAD",
    "try: READ\nexcept OSError: WRITE",
    "if os.path.exists(name): READ\nelse: WRITE",
    "if os.path.exists(name): READ\nWRITE",
    "if os.path.exists(name): READ; WRITE",
    "READ\nif not os.path.exists(name): WRITE",
    "if flag: WRITE",
    "if flag: WRITE; sys.exit()",
    "if flag: sys.exit()\nelse: WRITE",
    "if flag: WRITE\nelse: Path(name).write_text('')",
    "for _ in range(flag): WRITE",
    "for _ in range(2): WRITE",
    "while True: WRITE; break",
    "while True:\n  if len(texts) > 9: continue\n  WRITE; break",
    "[WRITE for _ in [1] if flag]",
    "[WRITE for _ in [1]]",
    "try: 1 / flag; WRITE\nexcept ZeroDivisionError: pass",
    "try: WRITE\nexcept OSError: raise",
    "def fill():\n  if flag: return\n  WRITE\nfill()",
    "def fill():\n  if flag: WRITE; return\n  WRITE\nfill()",
    "open(name if flag else f'{name}.new', 'w').close()",
    "Path(name if flag else f'{name}.new').write_text('')",
    "Path(name).write_text('a' if flag else 'b')",
]

# These pass over one of the boreholes that they find.
SKIPPING = [
    "for f in os.listdir('raw'):\n  name = f'depth/{f[:-4]}.txt'\n  if TEST: WRITE\n  READ",
    "for f in os.listdir('raw'):\n  name = f'depth/{f[:-4]}.txt'\n  if TEST: open('raw/' + f); WRITE\n"
    "for name in Path('depth').iterdir(): READ",
]
TESTS = ["f.endswith('.csv')", "f.endswith('.las')", "f != 'A.csv'", "f[:-4] not in ('A', 'B')", "f[0] != '.'"]


def try_script(code, tries_loss):
    code = code.replace("READ", "texts.append(open(name).read())").replace("WRITE", "open(name, 'w').close()")
    code = START + "os.makedirs('depth', exist_ok=True)\n" + code + "\nopen('all', 'w').write(''.join(texts))"

    def labs(*files):
        return [Lab({"a.py": code.replace("FLAG", flag)}, [*RAW, *files]) for flag in ("True", "False")]

    whole = labs("depth/A.txt", "depth/C.txt")
    plan = whole[0].report("rebuild", "all")
    is_used = any([lab.run("a.py") and "depth/A.txt" in (lab.lines_of("all") or ()) for lab in whole])
    expect(whole[0], plan, code=(plan.code, 0), is_input=("depth/A.txt" in plan.inputs, is_used))

    if tries_loss:
        bare = labs()
        reports = bare[0].report("check"), bare[0].report("rebuild", "all")
        is_needed = not any(lab.run("a.py") and lab.lines_of("all") is not None for lab in bare)
        for report in reports:
            expect(bare[0], report, is_missing=(bool(report.missing), is_needed))


def framed(frame, make):
    indent = next(line for line in frame.splitlines() if "MAKE" in line).removesuffix("MAKE")
    return frame.replace("MAKE", textwrap.indent(make, indent).lstrip())


try_each(try_script, [
    *((framed(*pair), True) for pair in itertools.product(FRAMES, MAKES)),
    *((frame.replace("TEST", test), False) for frame, test in itertools.product(SKIPPING, TESTS)),
])
