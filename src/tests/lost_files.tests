// Which boreholes count, and which of their files are listed as missing.
import server/scenarios { run_command }
import ../main { printed, with_lab }
import ../reports
import ./labs { asks, lab, lost, lost_for, names_in, searches, total, total_script, with_depths }

const join_script = """
  import glob, os
  for f in glob.glob("raw/*.csv"):
      hole = os.path.basename(f)[:-4]
      text = open(f).read()
      text += open(f"depth/\{hole}.txt").read()
      os.makedirs("clean", exist_ok=True)
      open(f"clean/\{hole}.csv", "w").write(text)
  """

const summary_script = """
  import glob, os
  text = ""
  for f in sorted(glob.glob("raw/*.csv")):
      hole = os.path.basename(f)[:-4]
      text += open(f"depth/\{hole}.txt").read()
      text += open(f).read()
  open("all.csv", "w").write(text)
  """

// A script that turns each borehole's .dat file in one folder into a file in another.
fn converter(source: Str, target: Str, extension: Str) -> Text {
  """
    import glob, os
    os.makedirs("{target}", exist_ok=True)
    for f in glob.glob("{source}/*.dat"):
        hole = os.path.basename(f)[:-4]
        open(f"{target}/\{hole}.{extension}", "w").write(open(f).read())
    """
}

const lost_depths: [(Str, Str)] = [
  ("join.py", join_script),
  ("total.py", total_script),
  ("raw/BH1.csv", ""),
  ("raw/BH2.csv", ""),
  ("depth/BH1.txt", ""),
]

test "a result that covers every borehole reports the file that one has lost" with scenarios {
  with_lab(lost_depths, () => {
    expect run_command("rebuild lab all.csv") == printed(1, """
      Original inputs:
        depth/BH1.txt
        raw/BH1.csv
        raw/BH2.csv

      Scripts to run, in order:
        1. join.py
        2. total.py

      Missing inputs:
        depth/BH2.txt, which join.py:5 reads
      """)
  })
}

test "check reports the file that one borehole has lost" with scenarios {
  with_lab(lost_depths, () => {
    expect run_command("check lab") == printed(1, """
      Missing inputs:
        depth/BH2.txt, which join.py:5 reads

      Outputs that aren't there:
        clean/\{hole}.csv, which join.py:7 writes
        all.csv, which total.py:3 writes
      """)
  })
}

test "one borehole's result isn't held up by another's lost file" with scenarios {
  with_lab(lost_depths, () => {
    expect run_command("rebuild lab clean/BH1.csv") == printed(0, """
      Original inputs:
        depth/BH1.txt
        raw/BH1.csv

      Scripts to run, in order:
        1. join.py
      """)
  })
}

test "a spare file doesn't add a borehole to those that a search finds" with scenarios {
  files = [
    ("summary.py", summary_script),
    ("raw/BH1.csv", ""),
    ("depth/BH1.txt", ""),
    ("depth/BH3.txt", ""),
  ]

  with_lab(files, () => {
    expect run_command("rebuild lab all.csv") == printed(0, """
      Original inputs:
        depth/BH1.txt
        depth/BH3.txt
        raw/BH1.csv

      Scripts to run, in order:
        1. summary.py
      """)
  })
}

test "a borehole counts if an earlier step would make its file" with scenarios {
  convert = converter("field", "raw", "csv")
  files: List<(Str, Str)> = [
    ("convert.py", convert),
    ("summary.py", summary_script),
    ("field/BH1.dat", ""),
    ("field/BH2.dat", ""),
    ("depth/BH1.txt", ""),
  ]

  with_lab(files, () => {
    expect run_command("rebuild lab all.csv") == printed(1, """
      Original inputs:
        depth/BH1.txt
        field/BH1.dat
        field/BH2.dat

      Scripts to run, in order:
        1. convert.py
        2. summary.py

      Missing inputs:
        depth/BH2.txt, which summary.py:5 reads
      """)
  })
}

test "if another script makes a borehole's file, it's that script's input that's missing"
    with scenarios {
  depths = converter("survey", "depth", "txt")
  files: List<(Str, Str)> = [
    ("depths.py", depths),
    ("summary.py", summary_script),
    ("raw/BH1.csv", ""),
    ("raw/BH2.csv", ""),
    ("survey/BH1.dat", ""),
  ]

  with_lab(files, () => {
    expect run_command("rebuild lab all.csv") == printed(1, """
      Original inputs:
        raw/BH1.csv
        raw/BH2.csv
        survey/BH1.dat

      Scripts to run, in order:
        1. depths.py
        2. summary.py

      Missing inputs:
        survey/BH2.dat, which depths.py:5 reads
      """)
  })
}

test "if no read opens what was listed, a borehole counts if any of them has its file"
    with scenarios {
  logs = """
    import os
    text = ""
    for hole in sorted(os.listdir("holes")):
        text += open(f"holes/\{hole}/gamma.csv").read()
        text += open(f"holes/\{hole}/density.csv").read()
    open("all.csv", "w").write(text)
    """

  files = [
    ("logs.py", logs),
    ("holes/BH1/gamma.csv", ""),
    ("holes/BH1/density.csv", ""),
    ("holes/BH2/density.csv", ""),
    ("holes/BH3/density.csv", ""),
  ]

  with_lab(files, () => {
    expect run_command("rebuild lab all.csv") == printed(1, """
      Original inputs:
        holes/BH1/density.csv
        holes/BH1/gamma.csv
        holes/BH2/density.csv
        holes/BH3/density.csv

      Scripts to run, in order:
        1. logs.py

      Missing inputs:
        holes/BH2/gamma.csv, which logs.py:4 reads
        holes/BH3/gamma.csv, which logs.py:4 reads
      """)
  })
}

test "a read with no file at all has one line, with its pattern" with scenarios {
  with_lab([("summary.py", summary_script), ("raw/BH1.csv", ""), ("raw/BH2.csv", "")], () => {
    expect run_command("rebuild lab all.csv") == printed(1, """
      Original inputs:
        raw/BH1.csv
        raw/BH2.csv

      Scripts to run, in order:
        1. summary.py

      Missing inputs:
        depth/\{hole}.txt, which summary.py:5 reads
      """)
  })
}

test "a blank that isn't shared stays a blank" {
  expect lost(
    searches + `r = input(); open(f"logs/{h}/{r}.las")`,
    "raw/A.csv raw/B.csv logs/A/1.las",
  ) == [`logs/B/{r}.las`]
  expect lost(asks + `open(f"raw/{h}"); open(f"cal/{r}")`, "raw/A raw/B cal/A") == []
}

test "each read has its own lines, in order of name" {
  reads = asks + `open(f"z/{h}.a"); open(f"y/{h}"); open(f"x/{h}"); open(f"w/{h}")`
  expect lost(reads, "z/M.a x/M w/M w/B w/A+ w/A")
    == ["z/A+.a", "z/A.a", "z/B.a", `y/{h}`, "x/A", "x/A+", "x/B"]
}

test "with two shared blanks, each pair that has a file needs the others, and is listed once" {
  reads = asks + `open(f"a/{h}/{r}"); open(f"b/{h}/{r}"); open(f"depth/{h}")`
  expect lost(reads, "a/A/1 b/A/1 depth/A a/B/2 depth/B depth/C") == [`a/C/{r}`, "b/B/2", `b/C/{r}`]
}

test "a search says which boreholes count, but not which runs" {
  reads = searches + `r = input(); open(f"a/{h}/{r}"); open(f"b/{h}/{r}")`
  expect lost(reads, "raw/A.csv a/A/1 a/A/2 b/A/1 a/spare/1") == ["b/A/2"]
}

test "of two searches, the one that found the borehole says which count" {
  reads = searches + `[open(g) for g in glob.glob(f"logs/{h}/*.las")]`
  expect lost(reads, "raw/A.csv raw/B.csv logs/A/1.las logs/spare/1.las") == [`logs/B/{*}.las`]
}

test "if a name can be split in two ways, a file for either will do" {
  reads = asks + `open(f"raw/{h}_{r}"); open(f"depth/{h}")`
  expect lost(reads, "raw/BH_1_a depth/BH_1") == []
  expect lost(reads, "raw/BH_1_a depth/BH_1 raw/BH_2_a") == ["depth/BH or depth/BH_2"]
  expect lost(reads + `; open(f"cal/{h}")`, "raw/BH_1_a depth/BH_1 cal/BH_1 raw/BH_2_a cal/BH_2")
    == ["depth/BH_2"]
}

test "a file outside the folder isn't checked" {
  expect lost(searches + `open(f"/mnt/{h}")`, "raw/A.csv") == []
}

test "a script that writes one borehole's file doesn't excuse another's" {
  surveyed = lab([with_depths, "open('depth/A', 'w')"], "raw/A.csv raw/B.csv")
  expect names_in(reports.check(surveyed)) == ["depth/B"]
  expect names_in(reports.rebuild(surveyed, "all", false)) == ["depth/B"]
}

test "a borehole counts if an earlier script names its file" {
  expect lost_for("all", [with_depths, "open('raw/B.csv', 'w')"], "raw/A.csv depth/A")
    == ["depth/B"]
}

test "a borehole counts even if the rest of its file's name isn't known yet" {
  split = asks + `open(f"field/{h}"); open(f"raw/{h}_{r}", "w")`
  gather = asks + `open(f"raw/{h}_{r}"); open(f"depth/{h}")` + total
  expect lost_for("all", [split, gather], "field/A field/B depth/A") == ["depth/B"]
}

test "nothing is missing for a borehole that only a run could name" {
  download = asks + `open(f"raw/BH{h}.csv", "w")`
  expect lost_for("all", [with_depths, download], "depth/A") == []
}

test "a result for one site needs each of that site's boreholes, and no other's" {
  script = asks + `open(f"raw/{r}/{h}"); open(f"depth/{r}/{h}"); open(f"site/{r}", "w")`
  files = "raw/N/A raw/N/B raw/S/B raw/S/C depth/N/A depth/S/B"
  expect lost_for("site/N", [script], files) == ["depth/N/B"]
  expect lost_for("site/S", [script], files) == ["depth/S/C"]
}

test "another site's file doesn't stand in for the one that the result names" {
  script = "r = input()\n" + searches + `open(f"depth/{r}/{h}"); open(f"site/{r}", "w")`
  expect lost_for("site/N", [script], "raw/A.csv raw/B.csv depth/N/A depth/S/B") == ["depth/N/B"]
}

test "a result that gathers some boreholes isn't held up by the rest" {
  join = searches + `open(f"depth/{h}"); open(f"clean/{h}", "w")`
  gather = "[open(f) for f in glob.glob('clean/N*')]" + total
  expect lost_for("all", [join, gather], "raw/N1.csv raw/N2.csv raw/S1.csv depth/N1")
    == ["depth/N2"]
}

test "a search within a borehole that was found in no folder alone says which count" {
  reads = asks + `[open(g) for g in glob.glob(f"logs/{h}/*.las")]; open(f"depth/{h}")`
  expect lost(reads, "logs/A/1.las logs/B/1.las depth/A depth/C") == ["depth/B"]
}
