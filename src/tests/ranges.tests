// Boreholes that are numbered by a range, and the numbers that a loop skips.
import server/scenarios { run_command }
import ../main { printed, with_lab }
import ../reports
import ./labs { lab, lost, lost_for, plan_of, searches, total, unsure, with_depths }

const counts = "for n in range(1, 4):\n  "
const numbered = `open(f"raw/{n:02d}")`

test "a numbered borehole's lost file is reported" with scenarios {
  total_code = """
    text = ""
    for n in range(1, 4):
        text += open(f"raw/BH\{n:02d}.csv").read()
    open("all.csv", "w").write(text)
    """

  files = [("total.py", total_code), ("raw/BH01.csv", ""), ("raw/BH03.csv", "")]

  with_lab(files, () => {
    expect run_command("rebuild lab all.csv") == printed(1, """
      Original inputs:
        raw/BH01.csv
        raw/BH03.csv

      Scripts to run, in order:
        1. total.py

      Missing inputs:
        raw/BH02.csv, which total.py:3 reads
      """)
  })
}

test "a number that a loop skips isn't missed" with scenarios {
  script = """
    text = ''
    for n in range(1, 7):
        if n == 2:
            continue
        if n not in (4, 5):
            text += open(f'raw/BH\{n:02d}.csv').read()
    open('all.txt', 'w').write(text)
    """

  files = [("a.py", script), ("raw/BH01.csv", ""), ("raw/BH03.csv", "")]

  with_lab(files, () => {
    outcome = run_command("rebuild lab all.txt")
    expect outcome == printed(1, """
      Original inputs:
        raw/BH01.csv
        raw/BH03.csv

      Scripts to run, in order:
        1. a.py

      Missing inputs:
        raw/BH06.csv, which a.py:6 reads
      """)
  })
}

test "a fixed range says which boreholes count, in each form of its number" {
  reads = counts + numbered + `; open("depth/%d" % n); open(f"steps/{n}_{n + 1}")`
  expect lost(reads, "raw/01 raw/09 depth/3 depth/8 steps/1_2 steps/3_4")
    == ["raw/02", "raw/03", "depth/1", "depth/2", "steps/2_3"]
  expect lost(counts + numbered, "") == [`raw/{n:02d}`]
  expect lost(counts + `open(f"{n:02}/log")`, "01/log 03/log") == ["02/log"]
}

test "a range may have 10,000 numbers, and no more" {
  (last, count) = each((10_000, 9_999), (10_001, 0), (1_000_000_000_000_000_000, 0))
  expect lost("for n in range(1, {last} + 1): {numbered}", "raw/01").size == count
}

test "a range that isn't fixed, or isn't gone through in full, says nothing" {
  start = each(
    "for n in range(1, int(input())):",
    "for n in range(1, 3 if input() else 4):",
    "for n in range(1, 4, 0):",
    "for n in range(1, 9)[:1]:",
    "for n, _ in zip(range(1, 9), ['a']):",
    "n = min(range(1, 4))\nif n:",
    "for n in range(-2, 2): pass\nif n:",
  )

  expect lost("{start} {numbered}", "raw/01") == []
}

test "nor does a loop that tests whether a file exists, catches errors or has a break" {
  body = each(
    "if os.path.exists('out'): {numbered}",
    "try: {numbered}\n  except OSError: pass",
    "{numbered}\n  if False: break",
  )

  expect lost(counts + body, "raw/01 raw/03") == []
}

test "a range goes with other ranges and searches" {
  expect lost(counts + `for r in range(2): open(f"{n}_{r}")`, "1_0 1_1 2_0 3_0 3_1 4_0") == ["2_1"]
  expect lost(searches + `for r in range(2): open(f"{h}_{r}")`, "raw/A.csv raw/B.csv A_0 A_1 B_0")
    == ["B_1"]
  expect lost(counts + `[open(f) for f in glob.glob(f"logs/{n}/*")]`, "logs/1/a logs/3/a")
    == [`logs/2/{*}`]
}

test "one numbered borehole's result isn't held up by the others" {
  start = each(counts, "for n in [*range(1, 2), *range(2, 4)]:\n  ")
  join = start + numbered + `; open(f"clean/{n:02d}", "w")`
  gather = "[open(f) for f in glob.glob('clean/*')]" + total
  expect lost_for("clean/01", [join], "raw/01 raw/03") == []
  expect lost_for(each("clean/02", "all"), [join, gather], "raw/01 raw/03").has("raw/02")
}

test "what an earlier step's range would make counts" {
  make = counts + `open(f"raw/{n}.csv", "w")`
  expect lost_for("all", [make, with_depths], "depth/1 depth/3") == ["depth/2"]
}

test "what an earlier turn through a range has written isn't missing" {
  reads = counts + `open(f"state/{n}"); open(f"depth/{n}"); open(f"state/{n + 1}", "w")`
  expect lost(reads, "state/1 depth/1 depth/3") == ["depth/2"]
  expect lost(reads, "state/2 depth/1 depth/2 depth/3") == ["state/1"]
  expect lost(counts + `open(f"raw/{n}", "r+")`, "raw/1 raw/3") == ["raw/2"]
}

test "a borehole that's made from a range's number in an unknown way is reported" {
  reads = counts + "h = {each("chr(64 + n)", "'ab'[n:]")}; " + `open("depth/" + h)`
  expect reports.check(lab([reads], "depth/A")).text().starts_with(unsure)
  expect lost(counts + `h = input()[n]; open("depth/" + h)`, "depth/A") == []
}

test "only a test of the very number against fixed ones skips it" {
  condition = each("n > 1", "n % 2 == 0", "n + 1 == 3", "n == int(input())", "n in [2, input()]")
  expect lost(counts + "if {condition}: continue\n  {numbered}", "raw/01 raw/03") == ["raw/02"]

  grows = "wanted = [1]\n{counts}if n in wanted: {numbered}; wanted.append(n + 1)"
  expect lost(grows, "raw/01 raw/03") == ["raw/02"]
}

test "a skipped number isn't missed for its own result, or where the range says nothing" {
  skips = counts + "if n != 2: {numbered}\n  "
  output = each(`open(f"clean/{n:02d}", "w")`, `open(f"clean/0{n}", "w")`)
  expect lost_for("clean/02", [skips + output], "raw/01 raw/03") == []
  expect lost_for("clean/03", [skips + output], "raw/01") == ["raw/03"]

  guarded = skips + `open(f"depth/{n:02d}"); os.path.exists("log")`
  expect lost(guarded, "raw/01 depth/01 depth/02 depth/03") == ["raw/03"]
}

test "a skipped number isn't missed for any borehole, and an earlier step makes nothing for it" {
  runs = searches + "for r in range(3):\n    if r != 1: " + `open(f"{h}_{r}")`
  expect lost(runs, "raw/A.csv raw/B.csv A_0 A_2 B_0") == ["B_2"]

  make = counts + "if n != 2: " + `open(f"raw/{n}.csv", "w")`
  expect lost_for("all", [make, with_depths], "depth/1") == ["depth/3"]
}

test "a name that's kept from one turn is still an input in another" {
  keeps = counts + `if n == 1: first = f"raw/{n}"` + "\n  if n == 3: open(first)"
  expect plan_of("all", [keeps + total], "raw/1 raw/2 raw/3") == "raw/1; raw/2; raw/3; 1. 0.py"
}

test "a loop that skips one number still needs the files of the others" {
  copies = counts + "if n != 2: " + `open(f"raw/{n}")` + "\n  " + `open(f"clean/{n}", "w")`
  hole = each("1", "3")
  expect plan_of("clean/{hole}", [copies], "raw/1 raw/2 raw/3") == "raw/{hole}; 1. 0.py"
}

// This is why the claim on a plan's inputs can't cover raw/25, which the script never opens.
test "a read that's skipped for all the wanted numbers needs no file from outside its range" {
  copies = `for n in range(22): n in (20, 21) or open(f"raw/{n}"); open(f"clean/{n}", "w")`
  gather = "[open(f) for f in glob.glob('clean/2?')]" + total
  expect plan_of("all", [copies, gather], "raw/20 raw/25") == "1. 0.py; 2. 1.py"
}

test "a file that stands in for a skipped number's result is an input" {
  copies = counts + "if n == 2: continue\n  " + `open(f"raw/{n}"); open(f"clean/{n}", "w")`
  gather = "[open(f) for f in glob.glob('clean/*')]" + total
  expect plan_of("all", [copies, gather], "raw/1 raw/3 clean/1 clean/2")
    == "clean/2; raw/1; raw/3; 1. 0.py; 2. 1.py"
}
