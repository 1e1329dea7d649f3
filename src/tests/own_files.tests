// Files that one script both reads and writes.
import server/scenarios { run_command }
import ../main { printed, refused, run_with, with_lab }
import ../reports
import ./labs { asks, lab, lists, lost, lost_for, plan_of, searches, stems, total }

fn one_step(inputs: Str) -> Text {
  "Original inputs:\n  {inputs}\n\nScripts to run, in order:\n  1. a.py"
}

const appends = "open('master', 'a'); open('master')" + total

const merges = "\nfor f in glob.glob('data/*'): open(f)"

test "a file that's changed in place is an original, and a scratch file isn't" with scenarios {
  code = "import glob\nopen('t.csv'); open('tmp/a', 'w')\nfor f in glob.glob('tmp/*'): open(f)\nopen('t.csv', 'w')"
  with_lab([("fix.py", code), ("t.csv", ""), ("tmp/a", "")], () => {
    expect run_command("rebuild lab t.csv")
      == printed(0, "Original inputs:\n  t.csv\n\nScripts to run, in order:\n  1. fix.py")
  })
}

test "an input isn't hidden by an output that its script opens first" with scenarios {
  code = `h, r = input(); open(f"data/{h}_{r}.csv", "w"); open(f"data/{h}_raw.csv")`
  with_lab([("a.py", code), ("data/BH1_raw.csv", "")], () => {
    expect run_command("rebuild lab data/BH1_a.csv") == printed(0, one_step("data/BH1_raw.csv"))
    expect run_command("rebuild lab data/BH2_a.csv") == printed(1, """
      Scripts to run, in order:
        1. a.py

      Missing inputs:
        data/BH2_raw.csv, which a.py:1 reads
      """)
  })
}

test "an input isn't hidden by having a name like one of its script's results" with scenarios {
  code = `h, r = input(); open(f"{h}.csv"); open(f"{h}_{r}.csv", "w"); open("all", "w")`
  with_lab([("a.py", code), ("BH_01.csv", "")], () => {
    result = each("BH_01_2.csv", "all")
    expect run_command("rebuild lab {result}") == printed(0, one_step("BH_01.csv"))
    expect run_command("check lab").exit_code == 0
  })
}

test "a script's own result is an input if it's asked for by name" with scenarios {
  code = `h = input(); open(f"{h}.csv"); open(f"{h}_old.csv", "w"); open(f"plots/{h}", "w")`
  with_lab([("a.py", code), ("BH1.csv", ""), ("BH1_old.csv", "")], () => {
    expect run_command("rebuild lab plots/BH1_old") == printed(0, one_step("BH1_old.csv"))
  })
}

test "a file that its script appends to and then reads is an original" with scenarios {
  update_code = """
    with open("master.csv", "a") as out:
        out.write(open("new.csv").read())
    rows = open("master.csv").read()
    open("r.txt", "w").write(rows)
    open("log.txt", "a").write("done")
    """

  files = [("update.py", update_code), ("master.csv", ""), ("new.csv", ""), ("log.txt", "")]

  with_lab(files, () => {
    expect run_command("rebuild lab r.txt") == printed(0, """
      Original inputs:
        master.csv
        new.csv

      Scripts to run, in order:
        1. update.py
      """)
  })
}

test "the files that a script merges into their own folder are inputs, apart from the result"
    with scenarios {
  merge_code = """
    import glob, sys
    name = sys.argv[1]
    out = open(f"data/\{name}.csv", "w")
    for f in sorted(glob.glob("data/*.csv")):
        out.write(open(f).read())
    """

  files = [
    ("merge.py", merge_code),
    ("data/BH1.csv", ""),
    ("data/BH2.csv", ""),
    ("data/all.csv", ""),
  ]

  with_lab(files, () => {
    expect run_command("rebuild lab data/all.csv") == printed(0, """
      Original inputs:
        data/BH1.csv
        data/BH2.csv

      Scripts to run, in order:
        1. merge.py
      """)
  })
}

test "a file that only gets a default is an original if it's there, and isn't missing if not"
    with scenarios {
  script = """
    import os
    if not os.path.exists('cal.txt'):
        open('cal.txt', 'w').write('1.0')
    text = open('cal.txt').read()
    for f in os.listdir('raw'):
        hole = os.path.splitext(f)[0]
        if not os.path.exists(f'depth/\{hole}.txt'):
            open(f'depth/\{hole}.txt', 'w').write('0')
        text += open(f'depth/\{hole}.txt').read() + open('raw/' + f).read()
    open('all.txt', 'w').write(text)
    """

  files = [
    ("a.py", script),
    ("cal.txt", ""),
    ("raw/BH1.csv", ""),
    ("raw/BH2.csv", ""),
    ("depth/BH1.txt", ""),
  ]

  with_lab(files, () => {
    outcome = run_command("rebuild lab all.txt")
    expect outcome == printed(0, """
      Original inputs:
        cal.txt
        depth/BH1.txt
        raw/BH1.csv
        raw/BH2.csv

      Scripts to run, in order:
        1. a.py
      """)
  })
}

test "in a flat folder, neither another read's file nor the script's own result is a borehole" {
  reads = asks + `open(f"{h}.csv"); open(f"{h}_depth.csv"); open(f"{h}_clean.csv", "w")`
  expect lost(reads, "A.csv A_depth.csv A_clean.csv") == []
  expect lost(reads, "A.csv A_depth.csv B.csv C_depth.csv") == ["C.csv", "B_depth.csv"]
}

test "a script's own results aren't boreholes in a listing either" {
  reads = stems + `open(f"depth/{h}"); open(f"raw/{h}_clean.csv", "w"); open("raw/log.txt", "w")`
  expect lost(reads, "raw/A.csv raw/A_clean.csv raw/log.txt raw/B.csv depth/A") == ["depth/B"]
  expect lost(
    stems + `open(f"depth/{h}"); open(f"raw/{h}.csv", "w")`,
    "raw/A.csv raw/B.csv depth/A",
  ) == ["depth/B"]
}

test "a file that the script changes in place is needed, but not one that it may write first" {
  files = "raw/A.csv raw/B.csv state/A"
  expect lost(searches + `open(f"state/{h}", "r+")`, files) == ["state/B"]
  expect lost(searches + `open(f"state/{h}", "a"); open(f"state/{h}")`, files) == []
}

test "a file that's there isn't missing, even if it looks like a script's result" {
  clean = asks + `open(f"{h}.csv"); open(f"{h}_clean.csv", "w"); open(f"plots/{h}", "w")`
  expect lost_for("plots/A_clean", [clean], "A.csv A_clean.csv") == []

  join = searches + `open(f"depth/{h}"); open(f"depth/{h}_old", "w")`
  expect lost(join, "raw/A.csv raw/A_old.csv depth/A depth/A_old") == []
}

test "nor is a found file missing if it's there with an ending that the script writes" {
  convert = stems + `open("raw/" + f); open(f"raw/{h}.csv", "w")`
  expect lost_for("raw/A.csv", [convert], "raw/A.csv raw/B.las") == []
  expect lost_for("raw/C.csv", [convert], "raw/A.csv raw/B.las") == [`raw/C{.*}`]
}

test "a plan has each file that its one script reads, in a folder that the script writes to" {
  (input, output) = each(
    (`{h}_raw.csv`, `{h}_{r}.csv`),
    (`{h}.csv`, `{h}_{r}.csv`),
    (`{h}.csv`, `{h}_clean.csv`),
    (`{h}.csv`, `{h}{r}.csv`),
    (`{h}_depth.csv`, `{h}.csv`),
    ("scale.csv", `{h}.csv`),
  )

  hole = each("A", "A_1", "A_1_2")
  steps = ["open(f'{input}')", "open(f'{output}', 'w')"].list()
  start = each("h, r = input()\n", "for h, r in input(): ")
  code = start + each(steps, steps.reversed()).join("; ") + `; open(f"plots/{h}", "w")`

  name = input.replace(`{h}`, hole)
  expect reports.rebuild(lab([code], name), "plots/{hole}", false).text()
    == "Original inputs:\n  {name}\n\nScripts to run, in order:\n  1. 0.py\n"
}

test "what a finished loop has made is no input, even under a fuller name" {
  code = lists + `open("raw/" + f); open("clean/" + f, "w")` + "\nopen('clean/A.csv')" + total
  expect reports.rebuild(lab([code], each("raw/A.csv", "raw/A.csv clean/A.csv")), "all", false)
      .text()
    == "Original inputs:\n  raw/A.csv\n\nScripts to run, in order:\n  1. 0.py\n"
}

test "a result with a blank of its own is no input while the file that it came from is there" {
  code = asks + `open(f"{h}.csv"); open(f"{h}_{r}.csv", "w")` + total
  expect reports.rebuild(lab([code], "A_1.csv A_1_2.csv"), "all", false).text()
    == "Original inputs:\n  A_1.csv\n\nScripts to run, in order:\n  1. 0.py\n"
}

test "a copy of a listed file may be read back with its ending spelled out" {
  expect lost(stems + `open("raw/" + f); open("tmp/" + f, "w"); open(f"tmp/{h}.csv")`, "raw/A.csv")
    == []
}

test "a file that's appended to and read is an original if it's there, and isn't missing if not" {
  code = each(
    appends,
    "f = open('master', 'a+'); f.seek(0); f.read()" + total,
    "import h5py; h5py.File('master', 'a')['depths']" + total,
    "input().to_csv('master', mode='a'); open('master')" + total,
  )

  expect plan_of(each("all", "master"), [code], "master") == "master; 1. 0.py"
  expect plan_of("all", [code], "") == "1. 0.py"
}

test "but not if it's never read, is replaced first, or another script writes it" {
  code = each("open('master', 'a+').write('a')", "open('master', 'w'); " + appends)
  expect plan_of("all", [code + total], "master") == "1. 0.py"
  expect plan_of("all", [appends, "open('master', 'w')"], "master") == "1. 1.py; 2. 0.py"
}

test "a file that's read before it's appended to is missing if it's gone" {
  expect lost("open('master'); open('master', 'a')", "") == ["master"]
}

test "a found file that's appended to is still a borehole" {
  expect lost(
    lists + "open('raw/' + f, 'a'); open('raw/' + f); open('depth/' + f)",
    "raw/A raw/B depth/A",
  ) == ["depth/B"]
}

test "merged files are a script's own results if a read shares their output's blank" {
  code = asks + `open(f"raw/{h}"); open(f"data/{h}", "w")` + merges
  expect plan_of("data/A", [code], "raw/A data/A data/B") == "raw/A; 1. 0.py"
}

test "the result of a merge is an input if its script reads it first" {
  code = asks + `open("data/all"); open(f"data/{h}", "w")` + merges
  expect plan_of("data/all", [code], "data/A data/all") == "data/A; data/all; 1. 0.py"
}

test "a file that's only written on the way to an exit is an input, or is missing" {
  code = "if input():\n  open('cal', 'w'); exit()\nopen('cal')"
  expect plan_of("all", [code + total], "cal") == "cal; 1. 0.py"
  expect lost(code, "") == ["cal"]
  expect lost("if input(): open('cal', 'w')\n{code}", "") == []
}

test "a file that one script gives a default, and only another reads, is no original"
    with scenarios {
  files = [
    ("a.py", "import os\nif not os.path.exists('cal.txt'):\n    open('cal.txt', 'w').write('1.0')"),
    ("b.py", "open('o.txt', 'w').write(open('cal.txt').read() + open('raw.csv').read())"),
    ("cal.txt", ""),
    ("raw.csv", ""),
  ]

  with_lab(files, () => {
    expect run_command("rebuild lab o.txt --inputs-only") == printed(0, "raw.csv")
    expect run_with("original cal.txt", "rebuild lab o.txt")
      == refused("1: cal.txt is no original, since a.py:3 writes it")
  })
}
