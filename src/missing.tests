// The odd cases of what's listed under "Missing inputs". These go through the real Python.
import ./reports
import ./tests/labs { asks, lab, lists, lost, lost_for, plan_of, searches, stems, total }

const appends = "open('master', 'a'); open('master')" + total

const merges = "\nfor f in glob.glob('data/*'): open(f)"

test "in a flat folder, neither another read's file nor the script's own result is a borehole" {
  reads = asks + `open(f"{h}.csv"); open(f"{h}_depth.csv"); open(f"{h}_clean.csv", "w")`
  expect lost(reads, "A.csv A_depth.csv A_clean.csv") == []
  expect lost(reads, "A.csv A_depth.csv B.csv C_depth.csv") == ["C.csv", "B_depth.csv"]
}

test "a file that the script changes in place is needed, but not one that it may write first" {
  files = "raw/A.csv raw/B.csv state/A"
  expect lost(searches + `open(f"state/{h}", "r+")`, files) == ["state/B"]
  expect lost(searches + `open(f"state/{h}", "a"); open(f"state/{h}")`, files) == []
}

test "a file that's there isn't missing, even if it looks like a script's result" {
  clean = asks + `open(f"{h}.csv"); open(f"{h}_clean.csv", "w"); open(f"plots/{h}", "w")`
  expect lost_for("plots/A_clean", [clean], "A.csv A_clean.csv") == []

  join = searches + `open(f"depth/{h}"); open(f"depth/{h}_old", "w")`
  expect lost(join, "raw/A.csv raw/A_old.csv depth/A depth/A_old") == []
}

test "a script's own results aren't boreholes in a listing either" {
  reads = stems + `open(f"depth/{h}"); open(f"raw/{h}_clean.csv", "w"); open("raw/log.txt", "w")`
  expect lost(reads, "raw/A.csv raw/A_clean.csv raw/log.txt raw/B.csv depth/A") == ["depth/B"]
  expect lost(
    stems + `open(f"depth/{h}"); open(f"raw/{h}.csv", "w")`,
    "raw/A.csv raw/B.csv depth/A",
  ) == ["depth/B"]
}

test "nor is a found file missing if it's there with an ending that the script writes" {
  convert = stems + `open("raw/" + f); open(f"raw/{h}.csv", "w")`
  expect lost_for("raw/A.csv", [convert], "raw/A.csv raw/B.las") == []
  expect lost_for("raw/C.csv", [convert], "raw/A.csv raw/B.las") == [`raw/C{.*}`]
}

test "a plan has each file that its one script reads, in a folder that the script writes to" {
  (input, output) = each(
    (`{h}_raw.csv`, `{h}_{r}.csv`),
    (`{h}.csv`, `{h}_{r}.csv`),
    (`{h}.csv`, `{h}_clean.csv`),
    (`{h}.csv`, `{h}{r}.csv`),
    (`{h}_depth.csv`, `{h}.csv`),
    ("scale.csv", `{h}.csv`),
  )

  hole = each("A", "A_1", "A_1_2")
  steps = ["open(f'{input}')", "open(f'{output}', 'w')"].list()
  start = each("h, r = input()\n", "for h, r in input(): ")
  code = start + each(steps, steps.reversed()).join("; ") + `; open(f"plots/{h}", "w")`

  name = input.replace(`{h}`, hole)
  expect reports.rebuild(lab([code], name), "plots/{hole}", false).text()
    == "Original inputs:\n  {name}\n\nScripts to run, in order:\n  1. 0.py\n"
}

test "what a finished loop has made is no input, even under a fuller name" {
  code = lists + `open("raw/" + f); open("clean/" + f, "w")` + "\nopen('clean/A.csv')" + total
  expect reports.rebuild(lab([code], each("raw/A.csv", "raw/A.csv clean/A.csv")), "all", false)
      .text()
    == "Original inputs:\n  raw/A.csv\n\nScripts to run, in order:\n  1. 0.py\n"
}

test "a result with a blank of its own is no input while the file that it came from is there" {
  code = asks + `open(f"{h}.csv"); open(f"{h}_{r}.csv", "w")` + total
  expect reports.rebuild(lab([code], "A_1.csv A_1_2.csv"), "all", false).text()
    == "Original inputs:\n  A_1.csv\n\nScripts to run, in order:\n  1. 0.py\n"
}

test "a copy of a listed file may be read back with its ending spelled out" {
  expect lost(stems + `open("raw/" + f); open("tmp/" + f, "w"); open(f"tmp/{h}.csv")`, "raw/A.csv")
    == []
}

test "a file that's appended to and read is an original if it's there, and isn't missing if not" {
  code = each(
    appends,
    "f = open('master', 'a+'); f.seek(0); f.read()" + total,
    "import h5py; h5py.File('master', 'a')['depths']" + total,
    "input().to_csv('master', mode='a'); open('master')" + total,
  )

  expect plan_of(each("all", "master"), [code], "master") == "master; 1. 0.py"
  expect plan_of("all", [code], "") == "1. 0.py"
}

test "but not if it's never read, is replaced first, or another script writes it" {
  code = each("open('master', 'a+').write('a')", "open('master', 'w'); " + appends)
  expect plan_of("all", [code + total], "master") == "1. 0.py"
  expect plan_of("all", [appends, "open('master', 'w')"], "master") == "1. 1.py; 2. 0.py"
}

test "a file that's read before it's appended to is missing if it's gone" {
  expect lost("open('master'); open('master', 'a')", "") == ["master"]
}

test "a found file that's appended to is still a borehole" {
  expect lost(
    lists + "open('raw/' + f, 'a'); open('raw/' + f); open('depth/' + f)",
    "raw/A raw/B depth/A",
  ) == ["depth/B"]
}

test "merged files are a script's own results if a read shares their output's blank" {
  code = asks + `open(f"raw/{h}"); open(f"data/{h}", "w")` + merges
  expect plan_of("data/A", [code], "raw/A data/A data/B") == "raw/A; 1. 0.py"
}

test "the result of a merge is an input if its script reads it first" {
  code = asks + `open("data/all"); open(f"data/{h}", "w")` + merges
  expect plan_of("data/all", [code], "data/A data/all") == "data/A; data/all; 1. 0.py"
}

test "a file that's only written on the way to an exit is an input, or is missing" {
  code = "if input():\n  open('cal', 'w'); exit()\nopen('cal')"
  expect plan_of("all", [code + total], "cal") == "cal; 1. 0.py"
  expect lost(code, "") == ["cal"]
  expect lost("if input(): open('cal', 'w')\n{code}", "") == []
}
