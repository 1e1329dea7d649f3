# Reviews

## 2027-01-07, of f98599f
I ran the built program on about 170 small folders, and ran the scripts themselves where the answer was in doubt. They tried usual Python idioms, one project inside another, links, pipes, odd result names, piped facts and a full disk. The 8 ticket cases and the 32 examples pass. `--inputs-only` printed the plan's inputs faithfully, so most of the bugs below reach its list too. A plan through 20 scripts and 25,000 files took under 2 seconds, and 20 scripts that each loop over 1,000 written-out boreholes took 14.

### Bugs, worst first
Rule numbers are from NOTES.md. Unless it says otherwise, the program exited with 0 and reported nothing as not understood.

**1. A borehole that's cut from a walked folder loses all its inputs.** The files are raw/BH1/a.csv, raw/BH1/b.csv and raw/index.csv.

    import os
    for root, dirs, files in os.walk('raw'):
        for f in files:
            hole = root.split('/')[-1]
            open(f'out/{hole}.txt', 'a').write(open(os.path.join(root, f)).read())

- Right: `rebuild . out/BH1.txt` lists both files in raw/BH1, since a real run makes the result from them (rule 4).
- Seen: it lists only raw/index.csv. Without that file it lists nothing, calls `raw/{f}` missing and exits with 1. `root[4:]` does that too, and so does `f.split('/')[1]` on a `**` glob. `os.path.basename(root)` works.

**2. The fallback after a dict's `get` is lost.** The files are raw/BH1/a.csv, raw/BH2/a.csv, cal.txt and cal_bh2.txt.

    import os
    SPECIAL = {'BH2': 'cal_bh2.txt'}
    for hole in os.listdir('raw'):
        cal = SPECIAL.get(hole)
        if cal is None:
            cal = 'cal.txt'
        open(f'out/{hole}.txt', 'w').write(open(cal).read() + open(f'raw/{hole}/a.csv').read())

- Right: `rebuild . out/BH1.txt` lists cal.txt, which a real run reads for BH1 (rule 4).
- Seen: it lists cal_bh2.txt and raw/BH1/a.csv, and `check` puts cal.txt under "Files that no script uses". `if not cal:` and `open(cal or 'cal.txt')` lose it too.

**3. A project inside another gets the outer one's module.** config.py has `RAW = 'raw/a.csv'`, old/config.py has `RAW = 'old/b.csv'`, and both files are there. This is old/bin/run.py:

    import sys, os
    sys.path.append(os.path.dirname(os.path.dirname(os.path.abspath(__file__))))
    import config
    open('old/out.txt', 'w').write(open(config.RAW).read())

- Right: `rebuild . old/out.txt` lists old/b.csv, which a real run reads. Or else it reports "an import that may be either of two scripts", as README.md promises.
- Seen: it lists raw/a.csv. Likewise, after `sys.path.insert(0, 'lib')`, what lib/statistics.py reads is left out in silence.

**4. An input is dropped if the output is opened first.** The files are data/BH1.csv and jobs.csv, which has the lines `src,dst` and `BH1,north`.

    import csv
    for row in csv.DictReader(open('jobs.csv')):
        with open(f"data/{row['dst']}.csv", 'w') as out:
            out.write(open(f"data/{row['src']}.csv").read())

- Right: `rebuild . data/north.csv` lists data/BH1.csv, of which the result is a copy (rule 4). It does if the read comes first.
- Seen: it lists only jobs.csv.

**5. Four ways to write a file hide the producer.** In each, a second script reads the file, which a real run has made. The right plan has both scripts and the first one's input, or else says what wasn't understood (rules 4 and 5). The plan that's printed has only the second script, and calls the made file an original.

| The first script | The file that it makes | What the program makes of it |
|-|-|-|
| `z = zipfile.ZipFile('delivery.zip')`, then `for n in z.namelist(): z.extract(n, 'raw')` | raw/a.csv | It sees no write, and none for `tarfile` either. |
| `for p in Path('.').glob('*.las'): open(f'out/clean_{p}', 'w').write(p.read_text())` | out/clean_BH1.las | `writes out/clean_./{*}.las`. So `check` also misses a conflict with another writer of that file (rule 2). |
| `with open('raw/a.csv') as f: open(f.name + '.clean', 'w').write(f.read())` | raw/a.csv.clean | `writes {name}.clean`, with no folder. |
| It writes tmp_out/a.csv from raw.csv, then calls `os.rename('tmp_out', 'clean')` | clean/a.csv | `writes clean`. `check` also calls tmp_out a missing input. |

**6. What follows a `return` inside `with suppress(...)` is lost.** The files are raw.csv and fixed.txt, which holds `n/a`.

    from contextlib import suppress
    def load():
        with suppress(ValueError):
            return str(int(open('fixed.txt').read()))
        return open('raw.csv').read()
    open('o.txt', 'w').write(load())

- Right: `rebuild . o.txt` lists raw.csv too, of which the result is a copy (rule 4). With `try` and `except`, both reads are found.
- Seen: it lists only fixed.txt.

**7. An input that goes through the script's own file for another borehole is dropped.** The files are raw/BH1.csv, raw/BH2.csv and holes.csv, which has the lines `hole,ref`, `BH1,BH1` and `BH2,BH1`.

    import csv
    for row in csv.DictReader(open('holes.csv')):
        hole, ref = row['hole'], row['ref']
        open(f'clean/{hole}.csv', 'w').write(open(f'raw/{hole}.csv').read())
        open(f'diff/{hole}.csv', 'w').write(open(f'clean/{hole}.csv').read() + open(f'clean/{ref}.csv').read())

- Right: `rebuild . diff/BH2.csv` lists raw/BH1.csv too, whose text a real run puts in the result (rule 4).
- Seen: it lists holes.csv and raw/BH2.csv.

**8. A lost file beside a script is replaced by a namesake.** site/a.py makes o.txt from `os.path.join(os.path.dirname(sys.argv[0]), 'cal.txt')`. site/cal.txt is gone, and there's an old/cal.txt.
- Right: site/cal.txt is missing, since a real run stops there (rule 4).
- Seen: `rebuild . o.txt` lists old/cal.txt, and `check` says "No problems were found."

**9. An option called `--profile` or `--layout` is fixed at its default.** a.py has `add_argument('--profile', default='wet')`, and makes `f'plots/{args.profile}.txt'` from a.csv. b.py makes o.txt from plots/dry.txt, which is there.
- Right: the plan for o.txt has a.csv and both scripts. `wet` doesn't look like a path, so NOTES.md makes the option a blank.
- Seen: it has only b.py, and calls plots/dry.txt an original.

**10. Three rarer forms give the wrong name** (rules 4 and 5).
- After `files = ['header.csv', 'a.csv']` and `del files[0]`, `open(files[0])` reads a.csv. The plan lists header.csv.
- After `files = ['a.csv']`, `inputs = files` and `inputs += ['b.csv']`, a loop over `files` reads both. The plan lists only a.csv.
- util.py has `__all__ = ['f']`, `def f(): pass` and `OUT = 'util.log'`. After `OUT = 'o.txt'` and `from util import *`, `open(OUT, 'w')` writes o.txt. `scan` says util.log, and `rebuild . o.txt` exits with 2.

**11. A folder that's read is called missing.** A script makes o.csv from `pandas.read_parquet('logs.parquet')`, and logs.parquet/part-0.parquet is there.
- Right: the plan lists that file, or says that it can't tell. What's there is never missing (rule 7).
- Seen: `logs.parquet, which a.py:2 reads` is under "Missing inputs", and the exit code is 1.

### Known gaps that could hurt, for the owner to decide
README.md or NOTES.md allows each of these, or says nothing of it. Each exited with 0, so checking the exit code before copying doesn't catch it.
- **A fixed input that fits an earlier loop's output is dropped.** A loop writes {hole}.csv, and then the script makes summary.txt from a hand-made collars.csv. That file isn't in the plan, and neither `rebuild` nor `check` misses it once it's gone.
- **The list may have a name that's no file,** against the ticket's "Must hold". With a read of raw/\*.csv, it had a broken link that leaves the folder, a link to an outside folder called dir.csv, and a named pipe.
- **A link to an outside folder with a dot in its name hides its files.** With a read of raw/\*/\*.csv, what's under the link raw/BH2.1 is left out and isn't reported.
- **README.md's `tar` command packs a linked input as a link.** For raw/in.csv, which leads to ../store/x.csv, the archive has no data. It lacks `-h`.
- **A running total loses the earlier boreholes.** The plan for out/BH2.txt lacks raw/BH1/a.csv.
- **Two loops hide a lost file.** If one makes clean/ from raw/ and the next plots clean/, the plan for plots/BH2 lists raw/BH1 and doesn't miss raw/BH2.
- **A made file passes for an original** if out/sum.csv is written as `out_dir + 'sum.csv'`.
- **Files that a library opens are left out:** `fileinput.input('BH1.001')`, `shelve.open('cal')`, a PDF writer's `append('p1.pdf')`, and the .dbf and .shx beside a shapefile.
- **What a file held before it's appended to isn't an input.** If one script appends new.csv to all.csv and another reads all.csv, the list has only new.csv. Nor is a workbook missed that `ExcelWriter(mode='a')` needs.

## 2027-01-07, of eda9e17
This is the same code, tried where the review above didn't look. I ran the built program on about 120 folders. For most, I also ran the scripts, and compared the list with the files whose text reached the result. They tried defaults, empty values, names with several dots, mirrored folders, Windows paths, Python 2 and its encodings, all five kinds of fact, linked scripts, scripts that move or remove files, and a virtual environment. I found no bug in the facts. 5,000 lost files, 2,000 names with five blanks, and 1,000 scripts that share a log each took under 5 seconds.

### Bugs, worst first
The numbers go on from those above. Again, unless it says otherwise, the program exited with 0 and reported nothing as not understood.

**12. A file that gets a default only if it's absent is dropped.** The files are raw.csv and a hand-made cal.txt.

    import os
    if not os.path.exists('cal.txt'):
        open('cal.txt', 'w').write('1.0')
    open('o.txt', 'w').write(open('cal.txt').read() + open('raw.csv').read())

- Right: `rebuild . o.txt` lists cal.txt. A real run reads it and never writes it, so it isn't read back (rule 4). A copy without it runs, and gives a different result.
- Seen: it lists only raw.csv, and the fact `original cal.txt` is refused. The file is also dropped if the write is under `if '--reset' in sys.argv:` and is followed by `sys.exit()`. So is a measured depth/BH1.txt, if a loop fills in depth/{hole}.txt for the boreholes that have none.

**13. A value that's empty loses an input, or hides a producer.** The files are raw/BH1.csv, raw/BH1b.csv and runs.csv, which has the lines `hole,run`, `BH1,` and `BH1,b`.

    import csv
    for row in csv.DictReader(open('runs.csv')):
        open(f"out/{row['hole']}.txt", 'a').write(open(f"raw/{row['hole']}{row['run']}.csv").read())

- Right: `rebuild . out/BH1.txt` lists both raw files, which a real run puts in the result (rule 4).
- Seen: it lists raw/BH1b.csv and runs.csv.
- Likewise, after `add_argument('--suffix', default='')`, a write of `f'out/sum{args.suffix}.csv'` isn't taken to make out/sum.csv, which passes for an original. `os.environ.get('TAG', '')` does that too.

**14. A folder with a virtual environment gets no answer in 20 minutes.** Copy example/ to lab, and run `python3 -m venv lab/venv`. With Python 3.11, lab then has 716 .py files.
- Right: `rebuild lab averages/BH02.txt` answers in seconds. It takes under one if that folder is called .venv.
- Seen: it kept one core busy and printed nothing, until I stopped it after 20 minutes. With just a copy of the setuptools package in lab, I stopped it after 5.

**15. A test of what follows a name's first dot skips files that pass it.** The files are raw/BH1.csv and raw/BH2.csv.gz.

    import os
    for f in os.listdir('raw'):
        if f.split('.', 1)[1] in ('csv', 'csv.gz'):
            open('o.txt', 'a').write(open('raw/' + f).read())

- Right: `rebuild . o.txt` lists both, as a real run reads both (rule 4).
- Seen: it lists only raw/BH1.csv, as it does for `f.split('.')[1] == 'csv'`. With raw/BH1.gamma.csv and `f.split('.')[1] == 'gamma'`, it lists nothing, calls `raw/{*}.gamma` missing and exits with 1.

**16. A renamed borehole gets another borehole's input.** The files are raw/old7.csv, raw/BH1.csv and names.csv, which has the lines `hole,new`, `old7,BH1` and `BH1,BH2`.

    import csv
    for row in csv.DictReader(open('names.csv')):
        text = open(f"raw/{row['hole']}.csv").read()
        row['hole'] = row['new']
        open(f"out/{row['hole']}.csv", 'w').write(text)

- Right: `rebuild . out/BH1.csv` lists raw/old7.csv, of which the result is a copy (rule 4).
- Seen: it lists names.csv and raw/BH1.csv. `scan` shows one blank, `{hole}`, for two different texts (rule 3).

**17. Seven more ways to name a file hide its producer,** as in bug 5. The right plan has the script and its input, or else says what wasn't understood (rules 4 and 5). In each, the made file is there, and `rebuild` takes it for an original.

| The script | The file that it makes | What the program makes of it |
|-|-|-|
| In `os.walk('raw')`, it copies each file to `os.path.join('clean', os.path.relpath(root, 'raw'), f)` | clean/a.csv, from raw/a.csv | `writes clean/{relpath/}{relpath#2}/{f}`, which only fits the files in subfolders |
| In `os.walk('raw')`, it appends each file to `os.path.join(root, '..', 'sum.txt')` | raw/site/sum.txt, from raw/site/BH1/a.csv | `writes raw/{**/}../sum.txt` |
| In a folder called lab, it writes `'../lab/m.csv'` | m.csv | It's "outside the folder". |
| After `p = r'raw\a.csv'`, it writes `os.path.join('out', p.split(os.sep)[-1][:-4] + '.txt')` | out/a.txt, on Windows (not run) | `writes out/raw/a.txt` |
| It has `# -*- coding: cp1250 -*-` and Python 2's `print "done"`, and writes `u'měření.csv'` | měření.csv (not run) | `writes mìøení.csv`. It's right without the `print`. |
| An `Enum` called Kind has `WET = 'wet'`, and it writes `f'out/{Kind.WET.name}.csv'` | out/WET.csv | `writes out/wet.csv` |
| It writes `f'out/tol_{tol}.txt'`, where `tol = float(line)` and the line is 0.00001 | out/tol_1e-05.txt | The blank only fits digits, a sign and a point. |

**18. Links hide inputs in three ways** that NOTES.md rules out.
- b.py merges in/\*.csv into o.txt. in/a.csv is there, and in/b.csv is a link to ../store/b.csv, which is gone. A real run stops there, so that file is missing (rules 4 and 8). `rebuild` lists only in/a.csv, and `check` says "No problems were found." If the link leads to a file that a.py has yet to make, the plan lacks a.py and its input.
- lib is a link to an outside folder, whose cal.py has a `factor()` that reads cal.txt. b.py has `from lib import cal`, and makes o.txt from raw.csv and `cal.factor()`. A script that may look in such a link is to be reported. The plan lists only raw.csv, and reports nothing.
- site/a.py is a link to ../tools/a.py, which reads `Path(__file__).resolve().parent / 'cal.txt'` and writes `Path(__file__).parent / 'o.txt'`. Both folders have a cal.txt. A real run makes site/o.txt from tools/cal.txt. The plan lists site/cal.txt.

**19. A name that's made from a walked folder loses its inputs, with no cut at all.** This may share a cause with bug 1. The files are raw/BH1/a.csv, raw/BH1/b.csv and raw/index.csv. In `os.walk('raw')`, the script appends each .csv to `root + '.txt'`.
- Right: `rebuild . raw/BH1.txt` lists both files in raw/BH1 (rule 4).
- Seen: it lists only raw/index.csv. Likewise, a script that appends each `p` of `Path('raw').rglob('*.csv')` to `p.parent.parent / 'sum.txt'` gets no input for raw/site/sum.txt. It calls `raw/raw/site/{*}.csv` missing and exits with 1.

**20. Five rarer forms give the wrong input** (rules 4 and 5). In each, the file that's listed is there too.
- `for k, v in D.iteritems()`, with `D = {'BH1': 'raw/a'}`, reads `v + '.csv'`. The plan lists an unrelated b.csv from the folder's top, and not raw/a.csv. An `OrderedDict` of pairs and `itertools.product` lose the folder too.
- A function has `if os.path.isdir('data'):`, and under that `os.chdir('data')` and `return True`. After a call, `open('a.csv')` reads data/a.csv. The plan lists a.csv.
- A generator has `os.chdir('data')`, `yield 'a.csv'` and `os.chdir('..')`. A loop that opens what it yields reads data/a.csv. The plan lists a.csv.
- After `SKIP = {'BH2', 'BH9'}` and `SKIP.discard('BH2')`, a loop over `os.listdir('raw')` reads raw/{h}/a.csv `if h not in SKIP`. The plan has raw/BH1/a.csv, and lacks raw/BH2/a.csv.
- After `name = 'a.csv'`, an `if` inside a `try` sets `name = 'b.csv'` and raises an error that's caught. Then `open(name)` reads b.csv. The plan lists only a.csv.

### Known gaps that could hurt, for the owner to decide
README.md or NOTES.md allows each of these, or says nothing of it. Unless it says otherwise, each exited with 0.
- **A plan may overwrite a stated original.** With `original por/BH1.csv`, a step still makes por/{f} from each file in raw, which has a BH1.csv. I ran that step, and the hand-made file was lost. Nothing warns of it.
- **A step may remove what a later step needs.** If a.py writes out/a.txt, and b.py calls `shutil.rmtree('out')` before it writes out/b.txt, the order is a.py, b.py and then their reader, which stops. So does a script that reads raw.csv after an earlier step has moved it.
- **Windows scripts ignore case, and the program doesn't.** A search of `raw\*.las` leaves out BH2.LAS. A write of `clean\a.csv` isn't linked to a read of `Clean\a.csv`. A script called CLEAN.PY isn't read, so its output passes for an original.
- **A list of names with folders in them loses those files.** If list.txt has a.csv and BH1/b.csv, and the script opens `os.path.join('raw', line.strip())`, the plan has only raw/a.csv.
- **A lost helper isn't noticed.** With lib/\_\_init\_\_.py there and lib/cal.py gone, a script that has `from lib import cal` is planned as if it could run. Scripts behind a link to an outside folder aren't mentioned either, so their outputs pass for originals.
- **An optional line covers all that an imported function reads.** With `optional a.py:2` on a call of `lib.main()`, a lost raw.csv is no problem either. And where the script's own `load(name)` opens its files, a line that calls it can't be made optional, which gives exit code 2.
- **A subfolder's script that uses bare names runs from the top.** If site/a.py makes m.csv from a.csv, a reader of site/m.csv takes that for an original, unless a `runs-from` fact is given.
- **`replace` leaves a blank alone.** `f.replace('raw', 'clean')` makes clean/BH1_clean.csv from raw/BH1_raw.csv. The plan calls raw/BH1_clean.csv missing, and exits with 1.
