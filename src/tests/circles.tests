// Scripts that feed each other, and --assume-no-feedback.
import server/scenarios { run_command }
import ../main { printed, with_lab }
import ../reports
import ./labs { asks, lab, lists, lost_for, names_in, total }

test "scripts that feed each other get no order, even if the names grow each time round"
    with scenarios {
  files = [
    ("a.py", `h = input(); open(f"b/{h}{h}"); open(f"a/{h}", "w")`),
    ("b.py", `h = input(); open(f"a/{h}_old"); open(f"b/{h}", "w")`),
  ]

  with_lab(files, () => {
    expect run_command("rebuild lab a/1") == printed(1, """
      There's no order, because these scripts feed each other:
        a.py:1 writes a/\{h}, and b.py:1 reads a/\{h}_old
        b.py:1 writes b/\{h}, and a.py:1 reads b/\{h}\{h}
      """)
  })
}

test "a circle that may be an accident of naming is only broken if the user says so"
    with scenarios {
  files = [
    ("clean.py", `h = input(); open(f"{h}.csv"); open(f"{h}_clean.csv", "w")`),
    ("stats.py", `h = input(); open(f"{h}_clean.csv"); open(f"{h}_stats.csv", "w")`),
    ("total.py", `h = input(); open(f"{h}_stats.csv"); open("total.txt", "w")`),
    ("BH1.csv", ""),
    ("BH1_clean.csv", ""),
    ("BH1_stats.csv", ""),
  ]

  with_lab(files, () => {
    expect run_command("rebuild lab total.txt") == printed(1, """
      There's no order, because these scripts feed each other:
        clean.py:1 writes \{h}_clean.csv, and stats.py:1 reads \{h}_clean.csv
        stats.py:1 writes \{h}_stats.csv, and clean.py:1 reads \{h}.csv
      If the names only overlap by accident, try --assume-no-feedback.
      """)

    expect run_command("rebuild lab total.txt --assume-no-feedback") == printed(0, """
      Original inputs:
        BH1.csv

      Scripts to run, in order:
        1. clean.py
        2. stats.py
        3. total.py

      Assumed to be different files:
        stats.py:1 writes \{h}_stats.csv, and clean.py:1 reads \{h}.csv
      """)
  })
}

test "the user's word doesn't break a circle through a name that's written out" with scenarios {
  files = [
    ("a.py", "open('b'); open('a', 'w')"),
    ("b.py", "open('a'); open('b', 'w')"),
    ("a", ""),
    ("b", ""),
  ]
  with_lab(files, () => {
    expect run_command("rebuild lab a --assume-no-feedback").stdout.starts_with("There's no order")
  })
}

test "a circle through a listing gets no order, unless the user rules out feedback" with scenarios {
  files = [
    ("a.py", "import os\nfor h in os.listdir('raw'): open('depth/' + h); open('depths', 'w')"),
    ("b.py", "open('depths'); open('raw/total', 'w')"),
    ("raw/BH1", ""),
    ("depth/BH1", ""),
  ]

  with_lab(files, () => {
    expect run_command("rebuild lab raw/total") == printed(1, """
      There's no order, because these scripts feed each other:
        a.py:2 writes depths, and b.py:1 reads depths
        b.py:1 writes raw/total, and a.py looks for raw/\{h}
      If the names only overlap by accident, try --assume-no-feedback.
      """)

    expect run_command("rebuild lab raw/total --assume-no-feedback") == printed(0, """
      Original inputs:
        depth/BH1

      Scripts to run, in order:
        1. a.py
        2. b.py

      Assumed to be different files:
        b.py:1 writes raw/total, and a.py looks for raw/\{h}
      """)
  })
}

test "a write that adds no name to a listing makes no circle" with scenarios {
  loop_start = "import os\nfor h in os.listdir('holes'): "
  (log, later) = each(
    (`holes/{h}/log`, loop_start + `open(f"depth/{h}"); open(f"holes/{h}/stats", "w")`),
    (`holes/{h}/log`, `h = input(); open(f"holes/{h}/log"); open(f"holes/{h}/plots/a", "w")`),
    (`holes/{h}`, `h = input(); open(f"holes/{h}"); open(f"holes/{h}", "w")`),
  )

  first = loop_start + `open(f"depth/{h}"); open("depths", "w")`
  second = later + "; open('depths'); open('all', 'w')"
  name = log.replace(`{h}`, "BH1")
  with_lab([("b.py", first), ("a.py", second), (name, ""), ("depth/BH1", "")], () => {
    result = run_command("rebuild lab all")
    expect result.exit_code == 0 and result.stdout.ends_with("  1. b.py\n  2. a.py\n")
  })
}

test "a later script's result isn't a borehole once the user rules out feedback" {
  codes = [
    asks + `open(f"{h}.csv"); open(f"depth/{h}"); open(f"clean/{h}", "w")`,
    asks + `open(f"clean/{h}"); open(f"{h}_stats.csv", "w")` + total,
  ]

  surveyed = lab(codes, "A.csv A_stats.csv B.csv depth/A")
  expect reports.rebuild(surveyed, "all", false).text().starts_with("There's no order")
  expect names_in(reports.rebuild(surveyed, "all", true)) == ["depth/B"]
}

test "scripts that aren't in the order add nothing to a listing, even if they feed each other" {
  codes = [
    lists + `open("depth/" + f)` + "\nopen('clean/A')" + total,
    asks + `open(f"x/{h}"); open(f"clean/{h}", "r+")`,
    asks + `open(f"y/{h}"); open(f"x/B{h}", "w")`,
    asks + `open(f"x/B{h}"); open(f"y/{h}", "w")`,
  ].map(code => code.replace("'raw'", "'clean'"))

  files = "x/A x/B1 x/C y/2 depth/A clean/A clean/B1 clean/C"
  expect lost_for("all", codes, files) == ["depth/B1", "depth/C"]

  // If the second one fills the listing, and doesn't just rewrite its files, they're all needed.
  filling = codes.map(code => code.replace("r+", "w"))
  expect reports.rebuild(lab(filling, files), "all", false).text().starts_with("There's no order")
}
