// Boreholes that are taken from the names that a search or a listing finds.
import server/scenarios { run_command }
import ../main { printed, with_lab }
import ../reports
import ./labs { lab, lists, lost, lost_for, stems, total, total_script, unsure }

const listing_script = """
  import os
  for name in os.listdir("raw"):
      hole = os.path.splitext(name)[0]
      text = open(os.path.join("raw", name)).read()
      text += open(f"depth/\{hole}.txt").read()
      os.makedirs("clean", exist_ok=True)
      open(f"clean/\{hole}.csv", "w").write(text)
  """

test "check reports the lost file of a borehole that's cut from a listed name" with scenarios {
  files = [
    ("join.py", listing_script),
    ("raw/BH1.csv", ""),
    ("raw/BH2.csv", ""),
    ("depth/BH1.txt", ""),
    ("depth/BH3.txt", ""),
  ]

  with_lab(files, () => {
    expect run_command("check lab") == printed(1, """
      Missing inputs:
        depth/BH2.txt, which join.py:5 reads

      Outputs that aren't there:
        clean/\{hole}.csv, which join.py:7 writes
      """)
  })
}

test "a listed file is tied to its borehole" with scenarios {
  files = [
    ("join.py", listing_script),
    ("raw/BH1.csv", ""),
    ("raw/BH2.csv", ""),
    ("depth/BH1.txt", ""),
    ("raw/BH10.csv", ""),
    ("depth/BH2.txt", ""),
    ("depth/BH10.txt", ""),
  ]

  with_lab(files, () => {
    expect run_command("rebuild lab clean/BH1.csv") == printed(0, """
      Original inputs:
        depth/BH1.txt
        raw/BH1.csv

      Scripts to run, in order:
        1. join.py
      """)
  })
}

test "a walk says which boreholes count, whatever their endings" with scenarios {
  join = """
    import os
    for root, folders, names in os.walk("raw"):
        for name in names:
            hole = name.rsplit(".", 1)[0]
            text = open(os.path.join(root, name)).read()
            text += open(f"depth/\{hole}.txt").read()
            os.makedirs("clean", exist_ok=True)
            open(f"clean/\{hole}.csv", "w").write(text)
    """

  files = [
    ("join.py", join),
    ("total.py", total_script),
    ("raw/1987/BH1.csv", ""),
    ("raw/1992/BH2.dat", ""),
    ("depth/BH1.txt", ""),
  ]

  with_lab(files, () => {
    expect run_command("rebuild lab all.csv") == printed(1, """
      Original inputs:
        depth/BH1.txt
        raw/1987/BH1.csv
        raw/1992/BH2.dat

      Scripts to run, in order:
        1. join.py
        2. total.py

      Missing inputs:
        depth/BH2.txt, which join.py:6 reads
      """)
  })
}

test "a search says which boreholes count even if its files are never opened" with scenarios {
  join = """
    from pathlib import Path
    holes = sorted(f.stem for f in Path("raw").glob("*.csv"))
    text = ""
    for hole in holes:
        text += open(f"depth/\{hole}.txt").read()
    open("all.csv", "w").write(text)
    """

  files = [("join.py", join), ("raw/BH1.csv", ""), ("raw/BH2.csv", ""), ("depth/BH1.txt", "")]

  with_lab(files, () => {
    expect run_command("rebuild lab all.csv") == printed(1, """
      Original inputs:
        depth/BH1.txt

      Scripts to run, in order:
        1. join.py

      Missing inputs:
        depth/BH2.txt, which join.py:5 reads
      """)
  })
}

test "each listed folder is a borehole, and a plain file isn't" with scenarios {
  join = """
    import os
    text = ""
    for hole in os.listdir("holes"):
        if os.path.isdir(f"holes/\{hole}"):
            text += open(f"holes/\{hole}/gamma.las").read()
    open("all.csv", "w").write(text)
    """

  files = [
    ("join.py", join),
    ("holes/BH1/gamma.las", ""),
    ("holes/BH2/notes.txt", ""),
    ("holes/README.txt", ""),
  ]

  with_lab(files, () => {
    expect run_command("rebuild lab all.csv") == printed(1, """
      Original inputs:
        holes/BH1/gamma.las

      Scripts to run, in order:
        1. join.py

      Missing inputs:
        holes/BH2/gamma.las, which join.py:5 reads
      """)
  })
}

test "a borehole that's taken from a found name in some other way is reported" with scenarios {
  join = """
    import glob, re
    for f in glob.glob("raw/*.csv"):
        hole = re.search("BH[0-9]+", f).group(0)
        text = open(f).read()
        text += open(f"depth/\{hole}.txt").read()
        open("all.csv", "a").write(text)
    """

  files = [("join.py", join), ("raw/BH1.csv", ""), ("raw/BH2.csv", ""), ("depth/BH1.txt", "")]

  with_lab(files, () => {
    expect run_command("check lab") == printed(1, """
      Not understood:
        join.py:5 reads depth/\{hole}.txt, whose boreholes can't be worked out

      Outputs that aren't there:
        all.csv, which join.py:6 writes
      """)
  })
}

test "a borehole that's cut from a walked folder keeps its inputs" with scenarios {
  script = """
    import os
    os.makedirs('out', exist_ok=True)
    for root, dirs, files in os.walk('raw'):
        for f in files:
            hole = root.split('/')[-1]
            open(f'out/\{hole}.txt', 'a').write(open(os.path.join(root, f)).read())
    """

  files = [("a.py", script), ("raw/BH1/a.csv", ""), ("raw/BH1/b.csv", "")]

  with_lab(files, () => {
    outcome = run_command("rebuild lab out/BH1.txt")
    expect outcome == printed(0, """
      Original inputs:
        raw/BH1/a.csv
        raw/BH1/b.csv

      Scripts to run, in order:
        1. a.py
      """)
  })
}

test "a listing says which boreholes count, even if a name's ending is cut off and put back" {
  cut = each("f[:-4]", "os.path.splitext(f)[0]", "f.replace('.csv', '')", "f.split('.')[0]")
  reads = lists + "h = {cut}; " + `open(f"raw/{h}.csv"); open(f"depth/{h}.csv")`
  expect lost(reads, "raw/A.csv raw/B.csv depth/A.csv depth/spare.csv") == ["depth/B.csv"]
}

test "an ending starts at the last dot, and a name with no dot is kept whole" {
  expect lost(stems + `open(f"depth/{h}")`, "raw/A.csv raw/B.1.las raw/C raw/.D depth/A")
    == ["depth/.D", "depth/B.1", "depth/C"]
}

test "a name that's used as a folder is a folder's, and one that's opened is a file's" {
  files = "raw/A/log raw/B/old/notes raw/C raw/D depth/A/log depth/C"
  expect lost(lists + `open(f"raw/{f}/log")`, files) == ["raw/B/log"]
  expect lost(lists + `open(f"depth/{f}/log")`, files) == ["depth/B/log"]
  expect lost(lists + `open(f"raw/{f}"); open(f"depth/{f}")`, files) == ["depth/D"]
  expect lost(lists + `open(f"depth/{f}")`, files) == ["depth/A", "depth/B", "depth/D"]
  expect lost(lists + `open(f"depth/{f}/log")`, "raw/A raw/B depth/A/log") == ["depth/B/log"]
}

test "a walk's folders are boreholes, and its first step has only those at the top" {
  files = "raw/A/log raw/B/old/notes raw/C"
  expect lost(`for h in next(os.walk("raw"))[1]: open(f"raw/{h}/log")`, files) == ["raw/B/log"]
  expect lost(`for d, hs, _ in os.walk("raw"): [open(f"{d}/{h}/log") for h in hs]`, files)
    == ["raw/B/log", "raw/B/old/log"]
}

test "an unopened search says which boreholes count, and one inside it which runs" {
  runs = `for g in glob.glob(f"logs/{h}/*.las"): open("cal/" + os.path.basename(g)[:-4])`
  files = "raw/A.csv raw/B.csv logs/A/1.las logs/A/2.las logs/spare/3.las cal/1 depth/A"
  expect lost(stems + runs, files) == ["cal/2"]
  expect lost(stems + `[open(g) for g in glob.glob(f"logs/{h}/*.las")]; open(f"depth/{h}")`, files)
    == [`logs/B/{*}.las`, "depth/B"]
}

test "a borehole that's asked for needs its own found file, whatever the ending" {
  join = stems + `open("raw/" + f); open(f"depth/{h}"); open(f"clean/{h}", "w")`
  files = "raw/A.las raw/B.1.csv raw/B0.csv raw/C.1 depth/A depth/B depth/C.1"
  expect lost_for("clean/A", [join], files) == []
  expect lost_for("clean/B", [join], files) == [`raw/B{.*}`]
  expect lost_for("clean/C.1", [join], files) == [`raw/C.1{.*}`]
}

test "a borehole is followed through scripts that keep its ending" {
  tidy = lists + `open("raw/" + f); open("cal/" + os.path.splitext(f)[0]); open("tidy/" + f, "w")`
  join =
    stems.replace("raw", "tidy") + `open("tidy/" + f); open(f"depth/{h}"); open(f"out/{h}", "w")`
  gather = "[open(f) for f in glob.glob('out/*')]" + total
  files = "raw/A.csv raw/B.las raw/C cal/A cal/C depth/A depth/B"
  expect lost_for("out/A", [tidy, join], files) == []
  expect lost_for("out/B", [tidy, join], files) == ["cal/B"]
  expect lost_for("all", [tidy, join, gather], files) == ["cal/B", "depth/C"]
}

test "a cut that's only right for some names is followed unless another is found" {
  (cut, odd_name) = each(
    ("f[:-4]", "C.xlsx"),
    ("f[:-len('.csv')]", "C.1.a"),
    ("f.replace('.csv', '')", "C.las"),
    ("f.removesuffix('.las').removesuffix('.csv')", "C.txt"),
    ("f.split('.')[0]", "C.1.csv"),
    ("f.partition('.')[0]", "C.1.csv"),
    ("f.rpartition('.')[0]", "C"),
    ("f[:f.rfind('.')]", "C"),
    ("f.rsplit('.', 1)[0]", ".keep"),
  )

  reads = lists + "h = {cut}; " + `open("depth/" + h)`
  expect lost(reads, "raw/A.csv raw/B.csv depth/A") == ["depth/B"]
  expect reports.check(lab([reads], "raw/A.csv raw/{odd_name} depth/A")).text().starts_with(unsure)
  expect reports.check(lab([reads, "open('raw/{odd_name}', 'w')"], "depth/A"))
    .text()
    .starts_with(unsure)
}

test "a name that's skipped doesn't spoil a cut, and one that's tested may have a longer ending" {
  (ending, size) = each((".las", 4), ("_log.las", 8), (".las.gz", 7))
  join = lists
    + "if f.lower().endswith('{ending}'): h = f[:-{size}]; "
    + `open("raw/" + f); open("depth/" + h); open("out/" + h, "w")`
  files = "raw/A{ending} raw/B{ending.upper_ascii()} raw/README depth/A"
  expect lost(join, files) == ["depth/B"]
  expect reports.rebuild(lab([join], files), "out/A", false)
    .text()
    .starts_with("Original inputs:\n  depth/A\n  raw/A{ending}\n\n")
}

test "a cut that's right for one tested ending isn't trusted for another" {
  reads = lists + `if f.endswith((".csv", ".las")): open("depth/" + f.removesuffix(".csv"))`
  expect lost(reads, "raw/A.csv raw/B.csv depth/A") == ["depth/B"]
  expect reports.check(lab([reads], "raw/A.csv raw/B.las depth/A"))
    .text()
    .starts_with("Not understood")
}

test "a read with names from two listings needs a file for each pair" {
  reads = stems + `for t in os.listdir("tools"): open(f"logs/{h}/{t}")`
  opening = each("", `; open("raw/" + f); open("tools/" + t)`)
  expect lost(reads + opening, "raw/A.csv raw/B.csv tools/x tools/y logs/A/x logs/A/y logs/B/x")
    == ["logs/B/y"]
}

test "one borehole's result isn't held up by the others of a second search in the same loop" {
  join =
    "for f in glob.glob('raw/*.csv') + glob.glob('raw/*.las'):\n  h = os.path.basename(f)[:-4]\n  "
      + `open(f"depth/{h}"); open(f"clean/{h}", "w")`
  gather = "[open(f) for f in glob.glob('clean/*')]" + total
  files = "raw/A.csv raw/B.csv raw/C.las depth/A"
  expect lost_for("clean/A", [join], files) == []
  expect lost_for("all", [join, gather], files) == ["depth/B", "depth/C"]
}

test "a folder may be given by name, and cut from the path along with the ending" {
  start = each(
    "for f in os.listdir(path='raw'): h = f[:-4]",
    "for f in glob.glob('*.csv', root_dir='raw'): h = f[:-4]",
    "for f in next(os.walk(top='raw'))[2]: h = f[:-4]",
    "for f in glob.glob('raw/*'): h = f[4:-4]",
  )

  expect lost("{start}; open('depth/' + h)", "raw/A.csv raw/B.csv depth/A") == ["depth/B"]
}
