// Found names that a script's tests skip, or that a glob passes over.
import server/scenarios { run_command }
import ../main { printed, with_lab }
import ../reports
import ./labs { asks, lab, lists, lost, lost_for, plan_of, stems, total }

const mixed = "raw/A.csv raw/B.csv raw/C.CSV raw/D.las raw/E depth/A"

test "a file that's skipped for its suffix is neither a borehole nor an input" with scenarios {
  join = """
    from pathlib import Path
    text = ""
    for f in Path("raw").iterdir():
        if f.suffix != ".csv":
            continue
        text += f.read_text()
        text += Path(f"depth/\{f.stem}.txt").read_text()
    Path("all.csv").write_text(text)
    """

  files = [
    ("join.py", join),
    ("raw/BH1.csv", ""),
    ("raw/BH2.csv", ""),
    ("depth/BH1.txt", ""),
    ("raw/README.txt", ""),
  ]

  with_lab(files, () => {
    expect run_command("rebuild lab all.csv") == printed(1, """
      Original inputs:
        depth/BH1.txt
        raw/BH1.csv
        raw/BH2.csv

      Scripts to run, in order:
        1. join.py

      Missing inputs:
        depth/BH2.txt, which join.py:7 reads
      """)
  })
}

test "a test of the ending may ignore its case" with scenarios {
  join = """
    import os
    text = ""
    for name in os.listdir("raw"):
        if name.lower().endswith(".las"):
            hole = name[:-4]
            text += open("raw/" + name).read()
            text += open(f"depth/\{hole}.txt").read()
    open("all.csv", "w").write(text)
    """

  files = [
    ("join.py", join),
    ("raw/BH1.las", ""),
    ("raw/BH2.LAS", ""),
    ("raw/README.txt", ""),
    ("depth/BH1.txt", ""),
  ]

  with_lab(files, () => {
    expect run_command("rebuild lab all.csv") == printed(1, """
      Original inputs:
        depth/BH1.txt
        raw/BH1.las
        raw/BH2.LAS

      Scripts to run, in order:
        1. join.py

      Missing inputs:
        depth/BH2.txt, which join.py:7 reads
      """)
  })
}

test "a glob doesn't find a hidden file" with scenarios {
  join_code = """
    import glob, os
    text = ""
    for f in glob.glob("raw/*.csv"):
        hole = os.path.basename(f)[:-4]
        text += open(f).read()
        text += open(f"depth/\{hole}.txt").read()
    open("all.csv", "w").write(text)
    """

  files = [
    ("join.py", join_code),
    ("raw/BH1.csv", ""),
    ("raw/._BH1.csv", ""),
    ("depth/BH1.txt", ""),
  ]

  with_lab(files, () => {
    expect run_command("rebuild lab all.csv") == printed(0, """
      Original inputs:
        depth/BH1.txt
        raw/BH1.csv

      Scripts to run, in order:
        1. join.py
      """)
  })
}

test "a name that's skipped by its start or its whole text is neither a borehole nor an input"
    with scenarios {
  join_code = """
    import os
    text = ""
    for name in os.listdir("raw"):
        if name.startswith(".") or name == "README":
            continue
        hole = os.path.splitext(name)[0]
        text += open("raw/" + name).read()
        text += open(f"depth/\{hole}.txt").read()
    open("all.csv", "w").write(text)
    """

  files = [
    ("join.py", join_code),
    ("raw/BH1.csv", ""),
    ("raw/BH2.csv", ""),
    ("raw/._BH1.csv", ""),
    ("raw/.DS_Store", ""),
    ("raw/README", ""),
    ("depth/BH1.txt", ""),
  ]

  with_lab(files, () => {
    expect run_command("rebuild lab all.csv") == printed(1, """
      Original inputs:
        depth/BH1.txt
        raw/BH1.csv
        raw/BH2.csv

      Scripts to run, in order:
        1. join.py

      Missing inputs:
        depth/BH2.txt, which join.py:8 reads
      """)
  })
}

test "a file that a test of its ending skips isn't a borehole" {
  (condition, holes) = each(
    ("f.endswith('.csv')", "B"),
    ("f.endswith(('.csv', '.las'))", "B D"),
    ("not f.endswith('.las')", "B C E"),
    ("any(f.endswith(e) for e in ['.csv', '.las'])", "B D"),
    ("f.casefold().endswith('csv')", "B C"),
    ("f.lower().endswith('.CSV') or f.endswith('.las')", "D"),
    ("f[-4:] == '.csv' and input()", "B"),
    ("f[-3:].upper() != 'CSV'", "D E"),
    ("os.path.splitext(f.lower())[1] == '.csv'", "B C"),
    ("os.path.splitext(f)[1][1:] in \{'csv': 1, 'las': 2}", "B D"),
    ("os.path.splitext(f)[1] == ''", "E"),
    ("f.upper().split('.')[-1] == 'CSV'", "B C"),
    ("not h.endswith('B')", "C D E"),
  )

  reads = stems + "if {condition}: " + `open(f"depth/{h}")`
  expect lost(reads, mixed) == holes.words().map(hole => "depth/{hole}")
}

test "a match on the ending is such a test" {
  reads = stems + """
    match os.path.splitext(f)[1].lower():
        case '.las' | '': pass
        case _: open('depth/' + h)
    """

  expect lost(reads, mixed) == ["depth/B", "depth/C"]
}

test "a test that can't be followed skips nothing" {
  condition = each(
    "os.path.getsize('raw/' + f) > 0",
    "f.endswith(input())",
    "f.endswith('.csv') or input()",
    "f[1:4] == 'csv'",
    "os.path.isdir('depth/' + f)",
  )

  expect lost(stems + "if {condition}: " + `open(f"depth/{h}")`, mixed)
    == ["depth/B", "depth/C", "depth/D", "depth/E"]
}

test "a test goes with the name, into a list or out of a function" {
  start = each(
    "for f in [f for f in os.listdir('raw') if is_csv(f)]:",
    "for f in sorted(filter(is_csv, os.listdir('raw'))):",
    "fs = []\n{lists}if is_csv(f): fs.append(f)\nfor f in fs:",
    "def fs():\n {lists}ok = is_csv(f)\n  if ok: yield f\nfor f in fs():",
    "def kept(f): return f if is_csv(f) else None\n{lists}f = kept(f)",
    "import fnmatch\nfor f in fnmatch.filter(filter(is_csv, os.listdir('raw')), '*.*'):",
  )

  reads = "def is_csv(f): return f.lower().endswith('.csv')\n{start}\n  "
    + `open("depth/" + os.path.splitext(f)[0])`
  expect lost(reads, mixed) == ["depth/B", "depth/C"]
}

test "each branch has its own boreholes, and after them all count" {
  reads = stems + `if f[-4:] == ".csv": open(f"a/{h}")` + "\n  " + `else: open(f"b/{h}")`
  expect lost(reads + "\n  " + `open(f"c/{h}")`, "raw/A.csv raw/B.las a/x b/x c/x")
    == ["a/A", "b/B", "c/A", "c/B"]
}

test "a file that's opened in either branch is one read" {
  reads = lists + "if f[-4:] == '.csv': open('raw/' + f)\n  else: open('raw/' + f, 'rb')"
  expect lost(reads, "raw/A.csv") == []
}

test "a test may choose folders or files" {
  (condition, name) = each(("isdir", "depth/A"), ("isfile", "depth/B"))
  reads = lists + "if os.path.{condition}('raw/' + f): open('depth/' + f)"
  expect lost(reads, "raw/A/log raw/B depth/x") == [name]
}

test "a script isn't fed by one that only writes what it skips" {
  join = stems + `if f.lower().endswith(".csv"): open("raw/" + f); open(f"depth/{h}")` + total
  notes = asks + `open(f"field/{h}"); open(f"raw/{h}.txt", "w")`
  expect reports.rebuild(lab([join, notes], "raw/A.CSV raw/B.txt depth/A"), "all", false).text()
    == "Original inputs:\n  depth/A\n  raw/A.CSV\n\nScripts to run, in order:\n  1. 0.py\n"
}

test "a borehole that's asked for only needs the reads that its own found file gets to" {
  join = stems
    + `if f[-4:] == ".las": open(f"cal/{h}")`
    + "\n  "
    + `open("raw/" + f); open(f"clean/{h}", "w")`
  files = "raw/A.csv raw/B.las raw/C.las cal/C"
  expect lost_for(each("clean/A", "clean/C"), [join], files) == []
  expect lost_for("clean/B", [join], files) == ["cal/B"]
  expect lost_for("clean/D", [join], files) == ["cal/D", `raw/D{.*}`]
}

test "a script that copies only some endings doesn't make a file with another" {
  tidy = lists + `if f.endswith((".csv", ".las")): open("raw/" + f); open("tidy/" + f, "w")`
  expect lost_for("all", [tidy, "open('tidy/notes.txt')" + total], "raw/A.csv")
    == ["tidy/notes.txt"]
  expect reports.rebuild(
    lab([tidy], "raw/A.csv"),
    "tidy/A.png",
    false,
  ) fails reports.UnknownResult {}
}

test "a test of a borehole's start isn't taken for one of its file's" {
  expect lost(
    stems + `if not h.startswith("B."): open(f"depth/{h}")`,
    "raw/A.csv raw/B.csv depth/A",
  ) == ["depth/B"]
}

test "a read under a test of the start is only needed by the boreholes that pass it" {
  (start, names) = each(("csv", ""), ("B", "depth/B"))
  condition = each("f.startswith('{start}')", "f[:{start.size}] == '{start}'")
  expect lost(stems + "if {condition}: " + `open(f"depth/{h}")`, mixed).join(" ") == names
}

test "a long list of names to skip is followed" {
  names = List.filled_by(200, at => "'N{at}'").join(", ")
  condition = each("f in [{names}]", "f.startswith(({names.cut_text(", 'N30'").0}))")
  reads = lists + "if {condition}: print(f)\n  else: open('depth/' + f)\n  open('raw/' + f)"
  expect lost(reads, "raw/A raw/B raw/N7 depth/A") == ["depth/B"]
}

test "only the glob module's wildcards pass over a leading dot, and only unless asked" {
  (search, holes) = each(
    ("glob.glob('raw/*')", "B"),
    ("glob.iglob('?', root_dir='raw')", "B"),
    ("glob.glob('raw/.*')", ".C"),
    ("glob.glob('raw/*', include_hidden=True)", ".C B"),
    ("glob.glob('raw/*', include_hidden=input())", ".C B"),
    ("Path('raw').glob('*')", ".C B"),
    ("fnmatch.filter(os.listdir('raw'), '*')", ".C B"),
  )

  reads = "import fnmatch\nfrom pathlib import Path\nfor f in {search}: "
    + "open('depth/' + os.path.basename(f))"
  expect lost(reads, "raw/A raw/B raw/.C depth/A depth/.A")
    == holes.words().map(hole => "depth/{hole}")
}

test "a glob doesn't look in a hidden folder, unless it's named" {
  files = "raw/1/A raw/.old/B raw/1/.old/C"
  (search, input) =
    each(("raw/*/*", "raw/1/A"), ("raw/**", "raw/1/A"), ("raw/.old/**", "raw/.old/B"))
  expect plan_of("all", ["for f in glob.glob('{search}'): open(f)" + total], files)
    == "{input}; 1. 0.py"
}

test "a hidden file makes no link, and doesn't spoil a cut" {
  join = "for f in glob.glob('raw/*'): open(f); open('depth/' + f[4:-4])" + total
  files = "raw/A.csv raw/.DS_Store depth/A depth/._A"
  expect plan_of("all", [join, "open('raw/.log', 'w')"], files) == "depth/A; raw/A.csv; 1. 0.py"
}
