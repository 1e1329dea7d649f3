# Reviews

## 2027-01-07, of f98599f
I ran the built program on about 170 small folders, and ran the scripts themselves where the answer was in doubt. They tried usual Python idioms, one project inside another, links, pipes, odd result names, piped facts and a full disk. The 8 ticket cases and the 32 examples pass. `--inputs-only` printed the plan's inputs faithfully, so most of the bugs below reach its list too. A plan through 20 scripts and 25,000 files took under 2 seconds, and 20 scripts that each loop over 1,000 written-out boreholes took 14.

### Bugs, worst first
Rule numbers are from NOTES.md. Unless it says otherwise, the program exited with 0 and reported nothing as not understood.

**1. A borehole that's cut from a walked folder loses all its inputs.** The files are raw/BH1/a.csv, raw/BH1/b.csv and raw/index.csv.

    import os
    for root, dirs, files in os.walk('raw'):
        for f in files:
            hole = root.split('/')[-1]
            open(f'out/{hole}.txt', 'a').write(open(os.path.join(root, f)).read())

- Right: `rebuild . out/BH1.txt` lists both files in raw/BH1, since a real run makes the result from them (rule 4).
- Seen: it lists only raw/index.csv. Without that file it lists nothing, calls `raw/{f}` missing and exits with 1. `root[4:]` does that too, and so does `f.split('/')[1]` on a `**` glob. `os.path.basename(root)` works.

**2. The fallback after a dict's `get` is lost.** The files are raw/BH1/a.csv, raw/BH2/a.csv, cal.txt and cal_bh2.txt.

    import os
    SPECIAL = {'BH2': 'cal_bh2.txt'}
    for hole in os.listdir('raw'):
        cal = SPECIAL.get(hole)
        if cal is None:
            cal = 'cal.txt'
        open(f'out/{hole}.txt', 'w').write(open(cal).read() + open(f'raw/{hole}/a.csv').read())

- Right: `rebuild . out/BH1.txt` lists cal.txt, which a real run reads for BH1 (rule 4).
- Seen: it lists cal_bh2.txt and raw/BH1/a.csv, and `check` puts cal.txt under "Files that no script uses". `if not cal:` and `open(cal or 'cal.txt')` lose it too.

**3. A project inside another gets the outer one's module.** config.py has `RAW = 'raw/a.csv'`, old/config.py has `RAW = 'old/b.csv'`, and both files are there. This is old/bin/run.py:

    import sys, os
    sys.path.append(os.path.dirname(os.path.dirname(os.path.abspath(__file__))))
    import config
    open('old/out.txt', 'w').write(open(config.RAW).read())

- Right: `rebuild . old/out.txt` lists old/b.csv, which a real run reads. Or else it reports "an import that may be either of two scripts", as README.md promises.
- Seen: it lists raw/a.csv. Likewise, after `sys.path.insert(0, 'lib')`, what lib/statistics.py reads is left out in silence.

**4. An input is dropped if the output is opened first.** The files are data/BH1.csv and jobs.csv, which has the lines `src,dst` and `BH1,north`.

    import csv
    for row in csv.DictReader(open('jobs.csv')):
        with open(f"data/{row['dst']}.csv", 'w') as out:
            out.write(open(f"data/{row['src']}.csv").read())

- Right: `rebuild . data/north.csv` lists data/BH1.csv, of which the result is a copy (rule 4). It does if the read comes first.
- Seen: it lists only jobs.csv.

**5. Four ways to write a file hide the producer.** In each, a second script reads the file, which a real run has made. The right plan has both scripts and the first one's input, or else says what wasn't understood (rules 4 and 5). The plan that's printed has only the second script, and calls the made file an original.

| The first script | The file that it makes | What the program makes of it |
|-|-|-|
| `z = zipfile.ZipFile('delivery.zip')`, then `for n in z.namelist(): z.extract(n, 'raw')` | raw/a.csv | It sees no write, and none for `tarfile` either. |
| `for p in Path('.').glob('*.las'): open(f'out/clean_{p}', 'w').write(p.read_text())` | out/clean_BH1.las | `writes out/clean_./{*}.las`. So `check` also misses a conflict with another writer of that file (rule 2). |
| `with open('raw/a.csv') as f: open(f.name + '.clean', 'w').write(f.read())` | raw/a.csv.clean | `writes {name}.clean`, with no folder. |
| It writes tmp_out/a.csv from raw.csv, then calls `os.rename('tmp_out', 'clean')` | clean/a.csv | `writes clean`. `check` also calls tmp_out a missing input. |

**6. What follows a `return` inside `with suppress(...)` is lost.** The files are raw.csv and fixed.txt, which holds `n/a`.

    from contextlib import suppress
    def load():
        with suppress(ValueError):
            return str(int(open('fixed.txt').read()))
        return open('raw.csv').read()
    open('o.txt', 'w').write(load())

- Right: `rebuild . o.txt` lists raw.csv too, of which the result is a copy (rule 4). With `try` and `except`, both reads are found.
- Seen: it lists only fixed.txt.

**7. An input that goes through the script's own file for another borehole is dropped.** The files are raw/BH1.csv, raw/BH2.csv and holes.csv, which has the lines `hole,ref`, `BH1,BH1` and `BH2,BH1`.

    import csv
    for row in csv.DictReader(open('holes.csv')):
        hole, ref = row['hole'], row['ref']
        open(f'clean/{hole}.csv', 'w').write(open(f'raw/{hole}.csv').read())
        open(f'diff/{hole}.csv', 'w').write(open(f'clean/{hole}.csv').read() + open(f'clean/{ref}.csv').read())

- Right: `rebuild . diff/BH2.csv` lists raw/BH1.csv too, whose text a real run puts in the result (rule 4).
- Seen: it lists holes.csv and raw/BH2.csv.

**8. A lost file beside a script is replaced by a namesake.** site/a.py makes o.txt from `os.path.join(os.path.dirname(sys.argv[0]), 'cal.txt')`. site/cal.txt is gone, and there's an old/cal.txt.
- Right: site/cal.txt is missing, since a real run stops there (rule 4).
- Seen: `rebuild . o.txt` lists old/cal.txt, and `check` says "No problems were found."

**9. An option called `--profile` or `--layout` is fixed at its default.** a.py has `add_argument('--profile', default='wet')`, and makes `f'plots/{args.profile}.txt'` from a.csv. b.py makes o.txt from plots/dry.txt, which is there.
- Right: the plan for o.txt has a.csv and both scripts. `wet` doesn't look like a path, so NOTES.md makes the option a blank.
- Seen: it has only b.py, and calls plots/dry.txt an original.

**10. Three rarer forms give the wrong name** (rules 4 and 5).
- After `files = ['header.csv', 'a.csv']` and `del files[0]`, `open(files[0])` reads a.csv. The plan lists header.csv.
- After `files = ['a.csv']`, `inputs = files` and `inputs += ['b.csv']`, a loop over `files` reads both. The plan lists only a.csv.
- util.py has `__all__ = ['f']`, `def f(): pass` and `OUT = 'util.log'`. After `OUT = 'o.txt'` and `from util import *`, `open(OUT, 'w')` writes o.txt. `scan` says util.log, and `rebuild . o.txt` exits with 2.

**11. A folder that's read is called missing.** A script makes o.csv from `pandas.read_parquet('logs.parquet')`, and logs.parquet/part-0.parquet is there.
- Right: the plan lists that file, or says that it can't tell. What's there is never missing (rule 7).
- Seen: `logs.parquet, which a.py:2 reads` is under "Missing inputs", and the exit code is 1.

### Known gaps that could hurt, for the owner to decide
README.md or NOTES.md allows each of these, or says nothing of it. Each exited with 0, so checking the exit code before copying doesn't catch it.
- **A fixed input that fits an earlier loop's output is dropped.** A loop writes {hole}.csv, and then the script makes summary.txt from a hand-made collars.csv. That file isn't in the plan, and neither `rebuild` nor `check` misses it once it's gone.
- **The list may have a name that's no file,** against the ticket's "Must hold". With a read of raw/\*.csv, it had a broken link that leaves the folder, a link to an outside folder called dir.csv, and a named pipe.
- **A link to an outside folder with a dot in its name hides its files.** With a read of raw/\*/\*.csv, what's under the link raw/BH2.1 is left out and isn't reported.
- **README.md's `tar` command packs a linked input as a link.** For raw/in.csv, which leads to ../store/x.csv, the archive has no data. It lacks `-h`.
- **A running total loses the earlier boreholes.** The plan for out/BH2.txt lacks raw/BH1/a.csv.
- **Two loops hide a lost file.** If one makes clean/ from raw/ and the next plots clean/, the plan for plots/BH2 lists raw/BH1 and doesn't miss raw/BH2.
- **A made file passes for an original** if out/sum.csv is written as `out_dir + 'sum.csv'`.
- **Files that a library opens are left out:** `fileinput.input('BH1.001')`, `shelve.open('cal')`, a PDF writer's `append('p1.pdf')`, and the .dbf and .shx beside a shapefile.
- **What a file held before it's appended to isn't an input.** If one script appends new.csv to all.csv and another reads all.csv, the list has only new.csv. Nor is a workbook missed that `ExcelWriter(mode='a')` needs.
