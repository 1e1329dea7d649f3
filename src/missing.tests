// The odd cases of what's listed under "Missing inputs". These go through the real Python.
import ./reports
import ./tests/labs {
  asks, lab, lists, lost, lost_for, plan_of, searches, stems, total, unsure, with_depths,
}

const mixed = "raw/A.csv raw/B.csv raw/C.CSV raw/D.las raw/E depth/A"
const counts = "for n in range(1, 4):\n  "
const numbered = `open(f"raw/{n:02d}")`
const fills = asks + `open(f"field/{h}"); open(f"raw/{h}.csv", "w")`

const appends = "open('master', 'a'); open('master')" + total

const merges = "\nfor f in glob.glob('data/*'): open(f)"

test "in a flat folder, neither another read's file nor the script's own result is a borehole" {
  reads = asks + `open(f"{h}.csv"); open(f"{h}_depth.csv"); open(f"{h}_clean.csv", "w")`
  expect lost(reads, "A.csv A_depth.csv A_clean.csv") == []
  expect lost(reads, "A.csv A_depth.csv B.csv C_depth.csv") == ["C.csv", "B_depth.csv"]
}

test "a file that the script changes in place is needed, but not one that it may write first" {
  files = "raw/A.csv raw/B.csv state/A"
  expect lost(searches + `open(f"state/{h}", "r+")`, files) == ["state/B"]
  expect lost(searches + `open(f"state/{h}", "a"); open(f"state/{h}")`, files) == []
}

test "a file that's there isn't missing, even if it looks like a script's result" {
  clean = asks + `open(f"{h}.csv"); open(f"{h}_clean.csv", "w"); open(f"plots/{h}", "w")`
  expect lost_for("plots/A_clean", [clean], "A.csv A_clean.csv") == []

  join = searches + `open(f"depth/{h}"); open(f"depth/{h}_old", "w")`
  expect lost(join, "raw/A.csv raw/A_old.csv depth/A depth/A_old") == []
}

test "a script's own results aren't boreholes in a listing either" {
  reads = stems + `open(f"depth/{h}"); open(f"raw/{h}_clean.csv", "w"); open("raw/log.txt", "w")`
  expect lost(reads, "raw/A.csv raw/A_clean.csv raw/log.txt raw/B.csv depth/A") == ["depth/B"]
  expect lost(
    stems + `open(f"depth/{h}"); open(f"raw/{h}.csv", "w")`,
    "raw/A.csv raw/B.csv depth/A",
  ) == ["depth/B"]
}

test "a listing finds what an earlier step would make, and adds that step" {
  convert = asks + `open(f"field/{h}"); open(f"raw/{h}.csv", "w"); open("done", "w")`
  join = stems + `open(f"depth/{h}")` + total
  files = "field/A field/B depth/A"
  expect lost_for("all", [convert, join + "; open('done')"], files) == ["depth/B"]
  expect plan_of("all", [convert, join], files)
    == "depth/A; field/A; field/B; 1. 0.py; 2. 1.py; depth/B, which 1.py:4 reads"
}

test "a file that a test of its ending skips isn't a borehole" {
  (condition, holes) = each(
    ("f.endswith('.csv')", "B"),
    ("f.endswith(('.csv', '.las'))", "B D"),
    ("not f.endswith('.las')", "B C E"),
    ("any(f.endswith(e) for e in ['.csv', '.las'])", "B D"),
    ("f.casefold().endswith('csv')", "B C"),
    ("f.lower().endswith('.CSV') or f.endswith('.las')", "D"),
    ("f[-4:] == '.csv' and input()", "B"),
    ("f[-3:].upper() != 'CSV'", "D E"),
    ("os.path.splitext(f.lower())[1] == '.csv'", "B C"),
    ("os.path.splitext(f)[1][1:] in \{'csv': 1, 'las': 2}", "B D"),
    ("os.path.splitext(f)[1] == ''", "E"),
    ("f.upper().split('.')[-1] == 'CSV'", "B C"),
    ("not h.endswith('B')", "C D E"),
  )

  reads = stems + "if {condition}: " + `open(f"depth/{h}")`
  expect lost(reads, mixed) == holes.words().map(hole => "depth/{hole}")
}

test "a match on the ending is such a test" {
  reads = stems + """
    match os.path.splitext(f)[1].lower():
        case '.las' | '': pass
        case _: open('depth/' + h)
    """

  expect lost(reads, mixed) == ["depth/B", "depth/C"]
}

test "a test that can't be followed skips nothing" {
  condition = each(
    "os.path.getsize('raw/' + f) > 0",
    "f.endswith(input())",
    "f.endswith('.csv') or input()",
    "f[1:4] == 'csv'",
    "os.path.isdir('depth/' + f)",
  )

  expect lost(stems + "if {condition}: " + `open(f"depth/{h}")`, mixed)
    == ["depth/B", "depth/C", "depth/D", "depth/E"]
}

test "a test goes with the name, into a list or out of a function" {
  start = each(
    "for f in [f for f in os.listdir('raw') if is_csv(f)]:",
    "for f in sorted(filter(is_csv, os.listdir('raw'))):",
    "fs = []\n{lists}if is_csv(f): fs.append(f)\nfor f in fs:",
    "def fs():\n {lists}ok = is_csv(f)\n  if ok: yield f\nfor f in fs():",
    "def kept(f): return f if is_csv(f) else None\n{lists}f = kept(f)",
    "import fnmatch\nfor f in fnmatch.filter(filter(is_csv, os.listdir('raw')), '*.*'):",
  )

  reads = "def is_csv(f): return f.lower().endswith('.csv')\n{start}\n  "
    + `open("depth/" + os.path.splitext(f)[0])`
  expect lost(reads, mixed) == ["depth/B", "depth/C"]
}

test "each branch has its own boreholes, and after them all count" {
  reads = stems + `if f[-4:] == ".csv": open(f"a/{h}")` + "\n  " + `else: open(f"b/{h}")`
  expect lost(reads + "\n  " + `open(f"c/{h}")`, "raw/A.csv raw/B.las a/x b/x c/x")
    == ["a/A", "b/B", "c/A", "c/B"]
}

test "a file that's opened in either branch is one read" {
  reads = lists + "if f[-4:] == '.csv': open('raw/' + f)\n  else: open('raw/' + f, 'rb')"
  expect lost(reads, "raw/A.csv") == []
}

test "a test may choose folders or files" {
  (condition, name) = each(("isdir", "depth/A"), ("isfile", "depth/B"))
  reads = lists + "if os.path.{condition}('raw/' + f): open('depth/' + f)"
  expect lost(reads, "raw/A/log raw/B depth/x") == [name]
}

test "a script isn't fed by one that only writes what it skips" {
  join = stems + `if f.lower().endswith(".csv"): open("raw/" + f); open(f"depth/{h}")` + total
  notes = asks + `open(f"field/{h}"); open(f"raw/{h}.txt", "w")`
  expect reports.rebuild(lab([join, notes], "raw/A.CSV raw/B.txt depth/A"), "all", false).text()
    == "Original inputs:\n  depth/A\n  raw/A.CSV\n\nScripts to run, in order:\n  1. 0.py\n"
}

test "a borehole that's asked for only needs the reads that its own found file gets to" {
  join = stems
    + `if f[-4:] == ".las": open(f"cal/{h}")`
    + "\n  "
    + `open("raw/" + f); open(f"clean/{h}", "w")`
  files = "raw/A.csv raw/B.las raw/C.las cal/C"
  expect lost_for(each("clean/A", "clean/C"), [join], files) == []
  expect lost_for("clean/B", [join], files) == ["cal/B"]
  expect lost_for("clean/D", [join], files) == ["cal/D", `raw/D{.*}`]
}

test "nor is a found file missing if it's there with an ending that the script writes" {
  convert = stems + `open("raw/" + f); open(f"raw/{h}.csv", "w")`
  expect lost_for("raw/A.csv", [convert], "raw/A.csv raw/B.las") == []
  expect lost_for("raw/C.csv", [convert], "raw/A.csv raw/B.las") == [`raw/C{.*}`]
}

test "a script that copies only some endings doesn't make a file with another" {
  tidy = lists + `if f.endswith((".csv", ".las")): open("raw/" + f); open("tidy/" + f, "w")`
  expect lost_for("all", [tidy, "open('tidy/notes.txt')" + total], "raw/A.csv")
    == ["tidy/notes.txt"]
  expect reports.rebuild(
    lab([tidy], "raw/A.csv"),
    "tidy/A.png",
    false,
  ) fails reports.UnknownResult {}
}

test "a plan has each file that its one script reads, in a folder that the script writes to" {
  (input, output) = each(
    (`{h}_raw.csv`, `{h}_{r}.csv`),
    (`{h}.csv`, `{h}_{r}.csv`),
    (`{h}.csv`, `{h}_clean.csv`),
    (`{h}.csv`, `{h}{r}.csv`),
    (`{h}_depth.csv`, `{h}.csv`),
    ("scale.csv", `{h}.csv`),
  )

  hole = each("A", "A_1", "A_1_2")
  steps = ["open(f'{input}')", "open(f'{output}', 'w')"].list()
  start = each("h, r = input()\n", "for h, r in input(): ")
  code = start + each(steps, steps.reversed()).join("; ") + `; open(f"plots/{h}", "w")`

  name = input.replace(`{h}`, hole)
  expect reports.rebuild(lab([code], name), "plots/{hole}", false).text()
    == "Original inputs:\n  {name}\n\nScripts to run, in order:\n  1. 0.py\n"
}

test "what a finished loop has made is no input, even under a fuller name" {
  code = lists + `open("raw/" + f); open("clean/" + f, "w")` + "\nopen('clean/A.csv')" + total
  expect reports.rebuild(lab([code], each("raw/A.csv", "raw/A.csv clean/A.csv")), "all", false)
      .text()
    == "Original inputs:\n  raw/A.csv\n\nScripts to run, in order:\n  1. 0.py\n"
}

test "a result with a blank of its own is no input while the file that it came from is there" {
  code = asks + `open(f"{h}.csv"); open(f"{h}_{r}.csv", "w")` + total
  expect reports.rebuild(lab([code], "A_1.csv A_1_2.csv"), "all", false).text()
    == "Original inputs:\n  A_1.csv\n\nScripts to run, in order:\n  1. 0.py\n"
}

test "a copy of a listed file may be read back with its ending spelled out" {
  expect lost(stems + `open("raw/" + f); open("tmp/" + f, "w"); open(f"tmp/{h}.csv")`, "raw/A.csv")
    == []
}

test "a fixed range says which boreholes count, in each form of its number" {
  reads = counts + numbered + `; open("depth/%d" % n); open(f"steps/{n}_{n + 1}")`
  expect lost(reads, "raw/01 raw/09 depth/3 depth/8 steps/1_2 steps/3_4")
    == ["raw/02", "raw/03", "depth/1", "depth/2", "steps/2_3"]
  expect lost(counts + numbered, "") == [`raw/{n:02d}`]
  expect lost(counts + `open(f"{n:02}/log")`, "01/log 03/log") == ["02/log"]
}

test "a range may have 10,000 numbers, and no more" {
  (last, count) = each((10_000, 9_999), (10_001, 0), (1_000_000_000_000_000_000, 0))
  expect lost("for n in range(1, {last} + 1): {numbered}", "raw/01").size == count
}

test "a range that isn't fixed, or isn't gone through in full, says nothing" {
  start = each(
    "for n in range(1, int(input())):",
    "for n in range(1, 3 if input() else 4):",
    "for n in range(1, 4, 0):",
    "for n in range(1, 9)[:1]:",
    "for n, _ in zip(range(1, 9), ['a']):",
    "n = min(range(1, 4))\nif n:",
    "for n in range(-2, 2): pass\nif n:",
  )

  expect lost("{start} {numbered}", "raw/01") == []
}

test "nor does a loop that tests whether a file exists, catches errors or has a break" {
  body = each(
    "if os.path.exists('out'): {numbered}",
    "try: {numbered}\n  except OSError: pass",
    "{numbered}\n  if False: break",
  )

  expect lost(counts + body, "raw/01 raw/03") == []
}

test "a range goes with other ranges and searches" {
  expect lost(counts + `for r in range(2): open(f"{n}_{r}")`, "1_0 1_1 2_0 3_0 3_1 4_0") == ["2_1"]
  expect lost(searches + `for r in range(2): open(f"{h}_{r}")`, "raw/A.csv raw/B.csv A_0 A_1 B_0")
    == ["B_1"]
  expect lost(counts + `[open(f) for f in glob.glob(f"logs/{n}/*")]`, "logs/1/a logs/3/a")
    == [`logs/2/{*}`]
}

test "one numbered borehole's result isn't held up by the others" {
  start = each(counts, "for n in [*range(1, 2), *range(2, 4)]:\n  ")
  join = start + numbered + `; open(f"clean/{n:02d}", "w")`
  gather = "[open(f) for f in glob.glob('clean/*')]" + total
  expect lost_for("clean/01", [join], "raw/01 raw/03") == []
  expect lost_for(each("clean/02", "all"), [join, gather], "raw/01 raw/03").has("raw/02")
}

test "what an earlier step's range would make counts" {
  make = counts + `open(f"raw/{n}.csv", "w")`
  expect lost_for("all", [make, with_depths], "depth/1 depth/3") == ["depth/2"]
}

test "what an earlier turn through a range has written isn't missing" {
  reads = counts + `open(f"state/{n}"); open(f"depth/{n}"); open(f"state/{n + 1}", "w")`
  expect lost(reads, "state/1 depth/1 depth/3") == ["depth/2"]
  expect lost(reads, "state/2 depth/1 depth/2 depth/3") == ["state/1"]
  expect lost(counts + `open(f"raw/{n}", "r+")`, "raw/1 raw/3") == ["raw/2"]
}

test "a borehole that's made from a range's number in an unknown way is reported" {
  reads = counts + "h = {each("chr(64 + n)", "'ab'[n:]")}; " + `open("depth/" + h)`
  expect reports.check(lab([reads], "depth/A")).text().starts_with(unsure)
  expect lost(counts + `h = input()[n]; open("depth/" + h)`, "depth/A") == []
}

test "a listing needs its filler even if its names are only counted or written out" {
  lister =
    each("n = len(os.listdir('raw'))", "print(glob.glob('raw/*.csv'))", "list(os.walk('raw'))")
  expect plan_of("all", [lister + total, fills], "field/A raw/old.csv.txt")
    == "field/A; 1. 1.py; 2. 0.py"
}

test "one borehole's result needs only what fills in its own name" {
  plot = stems + `open(f"plots/{h}", "w")`
  expect plan_of("plots/A", [plot, fills], "field/A field/B raw/C.csv")
    == "field/A; 1. 1.py; 2. 0.py"
}

test "a listed file that was made before has to be made again" {
  expect lost_for(
    "all",
    [stems + `open(f"depth/{h}")` + total, fills],
    "field/A raw/B.csv depth/A depth/B",
  ) == ["field/B"]
}

test "a script that adds no name to what's listed isn't needed" {
  (lister, other) = each(
    (lists + "open('depth/' + f)", lists + "open('raw/' + f); open('raw/' + f, 'w')"),
    (lists + "if f[-4:] != '.csv': open('depth/' + f)", fills),
    (lists + "if f.lower()[-1:] == 'a': open('depth/' + f)", "open('raw/old/a', 'w')"),
    ("for d, _, fs in os.walk('raw'): [open('depth/' + f) for f in fs if f[-1:] == 'A']", fills),
    ("open('depth/A'); 'raw' in os.listdir('.')", fills),
    ("open('depth/A'); [os.remove(f) for f in glob.glob('raw/*')]", fills),
  )

  expect plan_of("all", [lister + total, other], "raw/A depth/A") == "depth/A; 1. 0.py"
}

test "a listing that's only counted says nothing of which boreholes count" {
  reads = asks + `len(glob.glob(f"logs/{h}/*")); open(f"depth/{h}")`
  expect lost(reads, "logs/A/1 logs/B/1 depth/A") == []
}

test "only the glob module's wildcards pass over a leading dot, and only unless asked" {
  (search, holes) = each(
    ("glob.glob('raw/*')", "B"),
    ("glob.iglob('?', root_dir='raw')", "B"),
    ("glob.glob('raw/.*')", ".C"),
    ("glob.glob('raw/*', include_hidden=True)", ".C B"),
    ("glob.glob('raw/*', include_hidden=input())", ".C B"),
    ("Path('raw').glob('*')", ".C B"),
    ("fnmatch.filter(os.listdir('raw'), '*')", ".C B"),
  )

  reads = "import fnmatch\nfrom pathlib import Path\nfor f in {search}: "
    + "open('depth/' + os.path.basename(f))"
  expect lost(reads, "raw/A raw/B raw/.C depth/A depth/.A")
    == holes.words().map(hole => "depth/{hole}")
}

test "a glob doesn't look in a hidden folder, unless it's named" {
  files = "raw/1/A raw/.old/B raw/1/.old/C"
  (search, input) =
    each(("raw/*/*", "raw/1/A"), ("raw/**", "raw/1/A"), ("raw/.old/**", "raw/.old/B"))
  expect plan_of("all", ["for f in glob.glob('{search}'): open(f)" + total], files)
    == "{input}; 1. 0.py"
}

test "a hidden file makes no link, and doesn't spoil a cut" {
  join = "for f in glob.glob('raw/*'): open(f); open('depth/' + f[4:-4])" + total
  files = "raw/A.csv raw/.DS_Store depth/A depth/._A"
  expect plan_of("all", [join, "open('raw/.log', 'w')"], files) == "depth/A; raw/A.csv; 1. 0.py"
}

test "a test of a borehole's start isn't taken for one of its file's" {
  expect lost(
    stems + `if not h.startswith("B."): open(f"depth/{h}")`,
    "raw/A.csv raw/B.csv depth/A",
  ) == ["depth/B"]
}

test "a read under a test of the start is only needed by the boreholes that pass it" {
  (start, names) = each(("csv", ""), ("B", "depth/B"))
  condition = each("f.startswith('{start}')", "f[:{start.size}] == '{start}'")
  expect lost(stems + "if {condition}: " + `open(f"depth/{h}")`, mixed).join(" ") == names
}

test "a long list of names to skip is followed" {
  names = List.filled_by(200, at => "'N{at}'").join(", ")
  condition = each("f in [{names}]", "f.startswith(({names.cut_text(", 'N30'").0}))")
  reads = lists + "if {condition}: print(f)\n  else: open('depth/' + f)\n  open('raw/' + f)"
  expect lost(reads, "raw/A raw/B raw/N7 depth/A") == ["depth/B"]
}

test "a file that's appended to and read is an original if it's there, and isn't missing if not" {
  code = each(
    appends,
    "f = open('master', 'a+'); f.seek(0); f.read()" + total,
    "import h5py; h5py.File('master', 'a')['depths']" + total,
    "input().to_csv('master', mode='a'); open('master')" + total,
  )

  expect plan_of(each("all", "master"), [code], "master") == "master; 1. 0.py"
  expect plan_of("all", [code], "") == "1. 0.py"
}

test "but not if it's never read, is replaced first, or another script writes it" {
  code = each("open('master', 'a+').write('a')", "open('master', 'w'); " + appends)
  expect plan_of("all", [code + total], "master") == "1. 0.py"
  expect plan_of("all", [appends, "open('master', 'w')"], "master") == "1. 1.py; 2. 0.py"
}

test "a file that's read before it's appended to is missing if it's gone" {
  expect lost("open('master'); open('master', 'a')", "") == ["master"]
}

test "a found file that's appended to is still a borehole" {
  expect lost(
    lists + "open('raw/' + f, 'a'); open('raw/' + f); open('depth/' + f)",
    "raw/A raw/B depth/A",
  ) == ["depth/B"]
}

test "merged files are a script's own results if a read shares their output's blank" {
  code = asks + `open(f"raw/{h}"); open(f"data/{h}", "w")` + merges
  expect plan_of("data/A", [code], "raw/A data/A data/B") == "raw/A; 1. 0.py"
}

test "the result of a merge is an input if its script reads it first" {
  code = asks + `open("data/all"); open(f"data/{h}", "w")` + merges
  expect plan_of("data/all", [code], "data/A data/all") == "data/A; data/all; 1. 0.py"
}

test "only a test of the very number against fixed ones skips it" {
  condition = each("n > 1", "n % 2 == 0", "n + 1 == 3", "n == int(input())", "n in [2, input()]")
  expect lost(counts + "if {condition}: continue\n  {numbered}", "raw/01 raw/03") == ["raw/02"]

  grows = "wanted = [1]\n{counts}if n in wanted: {numbered}; wanted.append(n + 1)"
  expect lost(grows, "raw/01 raw/03") == ["raw/02"]
}

test "a skipped number isn't missed for its own result, or where the range says nothing" {
  skips = counts + "if n != 2: {numbered}\n  "
  output = each(`open(f"clean/{n:02d}", "w")`, `open(f"clean/0{n}", "w")`)
  expect lost_for("clean/02", [skips + output], "raw/01 raw/03") == []
  expect lost_for("clean/03", [skips + output], "raw/01") == ["raw/03"]

  guarded = skips + `open(f"depth/{n:02d}"); os.path.exists("log")`
  expect lost(guarded, "raw/01 depth/01 depth/02 depth/03") == ["raw/03"]
}

test "a skipped number isn't missed for any borehole, and an earlier step makes nothing for it" {
  runs = searches + "for r in range(3):\n    if r != 1: " + `open(f"{h}_{r}")`
  expect lost(runs, "raw/A.csv raw/B.csv A_0 A_2 B_0") == ["B_2"]

  make = counts + "if n != 2: " + `open(f"raw/{n}.csv", "w")`
  expect lost_for("all", [make, with_depths], "depth/1") == ["depth/3"]
}

test "a name that's kept from one turn is still an input in another" {
  keeps = counts + `if n == 1: first = f"raw/{n}"` + "\n  if n == 3: open(first)"
  expect plan_of("all", [keeps + total], "raw/1 raw/2 raw/3") == "raw/1; raw/2; raw/3; 1. 0.py"
}

test "a file that's only written on the way to an exit is an input, or is missing" {
  code = "if input():\n  open('cal', 'w'); exit()\nopen('cal')"
  expect plan_of("all", [code + total], "cal") == "cal; 1. 0.py"
  expect lost(code, "") == ["cal"]
  expect lost("if input(): open('cal', 'w')\n{code}", "") == []
}

test "a loop that skips one number still needs the files of the others" {
  copies = counts + "if n != 2: " + `open(f"raw/{n}")` + "\n  " + `open(f"clean/{n}", "w")`
  hole = each("1", "3")
  expect plan_of("clean/{hole}", [copies], "raw/1 raw/2 raw/3") == "raw/{hole}; 1. 0.py"
}

// This is why the claim on a plan's inputs can't cover raw/25, which the script never opens.
test "a read that's skipped for all the wanted numbers needs no file from outside its range" {
  copies = `for n in range(22): n in (20, 21) or open(f"raw/{n}"); open(f"clean/{n}", "w")`
  gather = "[open(f) for f in glob.glob('clean/2?')]" + total
  expect plan_of("all", [copies, gather], "raw/20 raw/25") == "1. 0.py; 2. 1.py"
}
