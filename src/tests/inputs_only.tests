// The list that --inputs-only prints.
import server/scenarios { CommandResult, run_command, write_file }
import ../main { listed, printed, run_with, with_lab }

const totals_lab: [(Str, Str)] = [
  (
    "clean.py",
    """
      import sys
      hole = sys.argv[1]
      open('calibration.txt')
      open(f'raw/\{hole}.csv')
      open(f'clean/\{hole}.csv', 'w')
      """,
  ),
  (
    "total.py",
    """
      import glob
      for f in glob.glob('clean/*.csv'):
          open(f)
      open('calibration.txt')
      open('total.csv', 'w')
      """,
  ),
  ("calibration.txt", ""),
  ("raw/BH1.csv", ""),
  ("raw/BH2.csv", ""),
  ("clean/BH1.csv", ""),
  ("notes.txt", ""),
]

const gather_code = "import glob\nfor f in glob.glob('raw/*'): open(f)\nopen('all', 'w')"

test "--inputs-only prints each of the plan's inputs once, and nothing else" with scenarios {
  with_lab(totals_lab, () => {
    expect run_command("rebuild lab total.csv --inputs-only")
      == printed(0, "calibration.txt\nraw/BH1.csv\nraw/BH2.csv")
    expect run_command("rebuild --inputs-only lab clean/BH2.csv")
      == printed(0, "calibration.txt\nraw/BH2.csv")
  })
}

test "a result that no script writes is its own list, if it's there" with scenarios {
  with_lab(totals_lab, () => {
    expect run_command("rebuild lab ./raw/BH1.csv --inputs-only")
      == listed(0, "raw/BH1.csv\n", "No script was found that writes raw/BH1.csv.")
    expect run_with("original clean/BH1.csv", "rebuild lab clean/BH1.csv --inputs-only")
      == listed(0, "clean/BH1.csv\n", "No script was found that writes clean/BH1.csv.")

    write_file("lab/any.py", "open(input(), 'w')")
    doubt = "Not understood:\n  any.py:1 writes a file whose name can't be worked out"
    expect run_command("rebuild lab notes.txt --inputs-only")
      == listed(1, "notes.txt\n", "No script was found that writes notes.txt.\n\n{doubt}")
    expect run_command("rebuild lab typo.txt --inputs-only")
      == listed(1, "", "No script was found that writes typo.txt.\n\n{doubt}")
  })
}

test "a listed name starts at the folder's top, and keeps its spaces and accents" with scenarios {
  code = """
    import glob
    for f in glob.glob('../core logs/*.las'):
        open(f)
    open('weights.txt')
    open('../sum.csv', 'w')
    """

  files = [
    ("bin/sum.py", code),
    ("bin/weights.txt", ""),
    ("core logs/Bjørnøya 1.las", ""),
    ("core logs/O'Neil 2.las", ""),
  ]

  with_lab(files, () => {
    expect run_command("rebuild lab sum.csv --inputs-only")
      == printed(0, "bin/weights.txt\ncore logs/Bjørnøya 1.las\ncore logs/O'Neil 2.las")
  })
}

test "a result that's made from no file has an empty list, even if it's there" with scenarios {
  with_lab([("grid.py", "open('grid.csv', 'w').write('0,0')"), (each("a", "grid.csv"), "")], () => {
    expect run_command("rebuild lab grid.csv --inputs-only") == CommandResult { exit_code: 0 }
  })
}

test "the list goes by the facts" with scenarios {
  start = "import sys\nhole = sys.argv[1]\n"
  code = start + `open(f'D:/Core Data/raw/{hole}.csv'); open(f'D:/Core Data/por/{hole}.csv', 'w')`
  old_code = start + `open(f'old/{hole}.csv'); open(f'por/{hole}.csv', 'w')`
  files = [
    ("porosity.py", code[..]),
    ("porosity_old.py", old_code[..]),
    ("report.py", "open('por/BH1.csv')\nopen('por/lab_plugs.csv')\nopen('report.txt', 'w')"),
    ("raw/BH1.csv", ""),
    ("old/BH1.csv", ""),
    ("por/lab_plugs.csv", ""),
  ]

  stated = "path D:\\Core Data = .\nretired porosity_old.py\noriginal por/lab_plugs.csv\n"
  with_lab(files, () => {
    expect run_with(stated, "rebuild lab report.txt --inputs-only")
      == printed(0, "por/lab_plugs.csv\nraw/BH1.csv")
  })
}

test "what exits with 2 prints no list" with scenarios {
  (command, word) = each(
    ("rebuild lab nothing.csv", "result"),
    ("rebuild lab raw", "result"),
    ("rebuild lab", "RESULT"),
    ("rebuild gone total.csv", "gone"),
    ("rebuild lab total.csv --facts facts.txt", "facts.txt:1"),
    ("check lab", "--inputs-only"),
    ("scan lab", "--inputs-only"),
  )

  with_lab(totals_lab, () => {
    write_file("facts.txt", "retired gone.py")
    outcome = run_command("{command} --inputs-only")
    expect outcome.exit_code == 2 and outcome.stdout == "" and outcome.stderr.contains(word)
  })
}

test "a list's problems go to standard error, and show in the exit code" with scenarios {
  (script, code, notes) = each(
    ("b.py", "open('gone'); open('b', 'w')", "Missing inputs:\n  gone, which b.py:1 reads"),
    ("b.py", "open('all', 'w'); open('b', 'w')", "Conflicts:\n  a.py:1 and b.py:1 both write all"),
    ("c.py", "open(", "Not understood:\n  c.py:1 can't be parsed: '(' was never closed"),
  )

  files = [
    ("a.py", "open('raw'); open('b'); open('all', 'w')"),
    ("b.py", "open('b', 'w')"),
    ("raw", ""),
  ]

  with_lab(files, () => {
    write_file("lab/{script}", code)
    expect run_command("rebuild lab all --inputs-only") == listed(1, "raw\n", notes)
  })
}

test "inputs that are outside the folder, or optional and gone, are only noted" with scenarios {
  with_lab(
    [("a.py", "open('raw'); open('/etc/x')\nopen('xrf')\nopen('all', 'w')"), ("raw", "")],
    () => {
      expect run_with("optional a.py:2", "rebuild lab all --inputs-only") == listed(
        0,
        "raw\n",
        """
          Inputs outside the folder, not checked:
            /etc/x, which a.py:1 reads

          Optional inputs that aren't there:
            xrf, which a.py:2 reads
          """,
      )
    },
  )
}

test "a circle gives no list, unless the user rules out feedback" with scenarios {
  files = [
    ("clean.py", `h = input(); open(f"{h}.csv"); open(f"{h}_clean.csv", "w")`),
    ("stats.py", `h = input(); open(f"{h}_clean.csv"); open(f"{h}_stats.csv", "w")`),
    ("total.py", `h = input(); open("scale"); open(f"{h}_stats.csv"); open("total.txt", "w")`),
    ("BH1.csv", ""),
    ("scale", ""),
    ("total.txt", ""),
  ]

  with_lab(files, () => {
    circle = run_command("rebuild lab total.txt").stdout
    expect circle.starts_with("There's no order")
    expect run_command("rebuild lab total.txt --inputs-only")
      == CommandResult { exit_code: 1, stderr: circle }

    expect run_command("rebuild lab total.txt --inputs-only --assume-no-feedback") == listed(
      0,
      "BH1.csv\nscale\n",
      """
        Assumed to be different files:
          stats.py:1 writes \{h}_stats.csv, and clean.py:1 reads \{h}.csv
        """,
    )
  })
}

test "a listed name keeps the characters that a report replaces" with scenarios {
  files = [("a.py", gather_code), ("raw/a\tb", ""), ("raw/a\u{1b}b", ""), ("raw/a\u{200f}b ", "")]
  with_lab(files, () => {
    expect run_command("rebuild lab all --inputs-only")
      == printed(0, "raw/a\tb\nraw/a\u{1b}b\nraw/a\u{200f}b ")
  })
}

test "a name with a line break is reported, and adds no line to the list" with scenarios {
  with_lab([("a.py", gather_code), ("raw/a", ""), (each("raw/b\nc", "raw/b\rc"), "")], () => {
    expect run_command("rebuild lab all --inputs-only") == listed(
      1,
      "raw/a\n",
      """
        Inputs left out of the list, because their names have line breaks:
          raw/b\u{fffd}c
        """,
    )
  })
}

test "the list has what the plan does, for a file that's rewritten or merged into" with scenarios {
  (code, names) = each(
    ("open('raw/all'); open('raw/all', 'w')", "raw/all"),
    ("open(f'raw/\{input()}', 'w')\nfor f in glob.glob('raw/*'): open(f)", "raw/b"),
  )

  with_lab([("a.py", "import glob\n{code}"[..]), ("raw/all", ""), ("raw/b", "")], () => {
    expect run_command("rebuild lab raw/all --inputs-only") == printed(0, names)
  })
}
