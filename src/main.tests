// These tests run the real main, and the real Python, on a simulated machine. The tests of each
// group of rules are in tests/, and use these helpers.
import server/scenarios { CommandResult, run_command, write_file }
import ./tests/labs { missing_in }

// Runs a test's commands with these files in the folder lab.
pub fn with_lab(files: [(Str, Str)], scene: fn()) {
  scenarios.run(main, autostart: false, () => {
    for (name, text) in files { write_file("lab/{name}", text) }
    scene()
  })
}

pub fn printed(exit_code: Int, text: Str) -> CommandResult {
  CommandResult { exit_code, stdout: "{text}\n" }
}

pub fn listed(exit_code: Int, names: Str, notes: Str) -> CommandResult {
  CommandResult { exit_code, stdout: names, stderr: "{notes}\n" }
}

// Runs a command on the folder lab, with these facts.
pub fn run_with(stated: Str, command: Str) -> CommandResult {
  write_file("facts.txt", stated)
  run_command("{command} --facts facts.txt")
}

pub fn refused(message: Str) -> CommandResult {
  CommandResult { exit_code: 2, stderr: "lineage: facts.txt:{message}\n" }
}

const porosity_code = """
  import sys
  h = sys.argv[1]
  open(f'clean/\{h}.csv').read()
  open(f'por/\{h}.csv', 'w')
  """

const report_code = """
  import glob
  for p in glob.glob('por/*.csv'):
      open(p).read()
  open('report.txt', 'w')
  """

const totals_lab: [(Str, Str)] = [
  (
    "clean.py",
    """
      import sys
      hole = sys.argv[1]
      open('calibration.txt')
      open(f'raw/\{hole}.csv')
      open(f'clean/\{hole}.csv', 'w')
      """,
  ),
  (
    "total.py",
    """
      import glob
      for f in glob.glob('clean/*.csv'):
          open(f)
      open('calibration.txt')
      open('total.csv', 'w')
      """,
  ),
  ("calibration.txt", ""),
  ("raw/BH1.csv", ""),
  ("raw/BH2.csv", ""),
  ("clean/BH1.csv", ""),
  ("notes.txt", ""),
]

const gather_code = "import glob\nfor f in glob.glob('raw/*'): open(f)\nopen('all', 'w')"

test "scan lists each script's reads and writes" with scenarios {
  files = [
    (
      "clean.py",
      "hole = input()\nopen('raw/' + hole + '.csv')\nopen('clean/' + hole + '.csv', 'w')",
    ),
    ("plot.py", "open('clean/BH1.csv'); open('/www/BH1.png', 'w')"),
    ("old/broken.py", "x = 1\nopen("),
    (".venv/site.py", "open('never.txt')"),
    ("raw/BH1.csv", ""),
  ]

  with_lab(files, () => {
    expect run_command("scan lab") == printed(1, """
      clean.py:
        reads raw/\{hole}.csv (line 2, 1 file)
        writes clean/\{hole}.csv (line 3, 0 files)

      plot.py:
        reads clean/BH1.csv (line 1, 0 files) from clean.py
        writes /www/BH1.png (line 1, outside the folder)

      Not understood:
        old/broken.py:2 can't be parsed: '(' was never closed
      """)
  })
}

test "a name can't add lines to a report" with scenarios {
  with_lab([("a.py", `open("x\ny\x1b")`)], () => {
    expect run_command("scan lab")
      == printed(0, "a.py:\n  reads x\u{fffd}y\u{fffd} (line 1, 0 files)")
  })
}

test "a folder that isn't there, or a wrong command line, exits with 2" with scenarios {
  with_lab([], () => {
    expect run_command("scan x")
      == CommandResult { exit_code: 2, stderr: "lineage: \"x\": no such file or folder\n" }
    expect run_command("scan").exit_code == 2
    expect run_command("--help").stdout.contains("usage")
  })
}

test "check compares the scripts with the files that are there" with scenarios {
  files = [
    (
      "a.py",
      `h = input(); open(f"raw/{h}/{h}.csv"); open("/etc/x"); open("out", "w"); open("out", "a")`,
    ),
    ("raw/BH1/BH2.csv", ""),
    ("out", ""),
  ]

  with_lab(files, () => {
    unused = "Files that no script uses:\n  raw/BH1/BH2.csv"
    expect run_command("check lab")
      == printed(1, "Missing inputs:\n  raw/\{h}/\{h}.csv, which a.py:1 reads\n\n{unused}")
    write_file("lab/raw/BH1/BH1.csv", "")
    expect run_command("check lab") == printed(0, "No problems were found.\n\n{unused}")
  })
}

test "a stated original that a search finds is an input, and isn't made again" with scenarios {
  files = [
    ("porosity.py", porosity_code),
    ("report.py", report_code),
    ("clean/BH1.csv", ""),
    ("por/BH1.csv", ""),
    ("por/lab_plugs.csv", ""),
  ]

  with_lab(files, () => {
    expect run_with("original por/lab_plugs.csv\n", "rebuild lab report.txt") == printed(0, """
      Original inputs:
        clean/BH1.csv
        por/lab_plugs.csv

      Scripts to run, in order:
        1. porosity.py
        2. report.py
      """)

    expect run_with("original por/lab_plugs.csv", "scan lab").stdout
      .contains(`writes por/{h}.csv (line 4, 1 file)`)
    expect run_with("original por/lab_plugs.csv", "rebuild lab por/lab_plugs.csv")
      == printed(0, "No script was found that writes por/lab_plugs.csv.")
  })
}

test "a read of a stated original's name has no producer" with scenarios {
  files = [
    ("porosity.py", porosity_code),
    ("report.py", "open('por/lab_plugs.csv')\nopen('por/standards.csv')\nopen('report.txt', 'w')"),
    ("clean/BH1.csv", ""),
    ("por/standards.csv", ""),
  ]

  stated = "original por/lab_plugs.csv\noriginal por/standards.csv\n"
  with_lab(files, () => {
    expect run_with(stated, "rebuild lab report.txt") == printed(1, """
      Original inputs:
        por/standards.csv

      Scripts to run, in order:
        1. report.py

      Missing inputs:
        por/lab_plugs.csv, which report.py:1 reads
      """)

    expect not run_with(stated, "scan lab").stdout.contains("from")
  })
}

test "a result that's tied to a stated original needs no script for it" with scenarios {
  start = each(
    `h = input(); open(f"por/{h}.csv")`,
    `for f in os.listdir("por"): h = os.path.splitext(f)[0]; open("por/" + f)`,
  )

  files = [
    ("porosity.py", porosity_code),
    ("plot.py", "import os\n{start}; open(f'plots/\{h}.png', 'w')"[..]),
    ("por/plugs.csv", ""),
  ]

  with_lab(files, () => {
    expect run_with("original por/plugs.csv", "rebuild lab plots/plugs.png")
      == printed(0, "Original inputs:\n  por/plugs.csv\n\nScripts to run, in order:\n  1. plot.py")
  })
}

test "a script doesn't make a stated original for itself" with scenarios {
  code = `for h in input(): open(f"por/{h}.csv", "w")` + "\nopen('por/plugs.csv'); open('out', 'w')"
  with_lab([("a.py", code[..])], () => {
    command = each("check lab", "rebuild lab out")
    expect run_with("original por/plugs.csv", command).stdout
      .contains("Missing inputs:\n  por/plugs.csv, which a.py:2 reads\n")
  })
}

test "a stated original that looks like a script's result is a borehole" with scenarios {
  code = """
    import glob
    for f in glob.glob('data/*.csv'):
        open(f[:-4] + '.txt'); open(f[:-4] + '_clean.csv', 'w')
    """

  with_lab(
    [("a.py", code), ("data/A.csv", ""), ("data/A.txt", ""), ("data/B_clean.csv", "")],
    () => {
      expect run_command("check lab").exit_code == 0
      expect run_with("original data/B_clean.csv", "check lab").stdout
        .starts_with("Missing inputs:\n  data/B_clean.txt, which a.py:3 reads\n")
    },
  )
}

test "a stated original leaves a conflict as it is" with scenarios {
  files = [
    ("porosity.py", porosity_code),
    ("rival.py", each(porosity_code, `open(f"p{input()}/plugs.csv", "w")`)),
    ("report.py", report_code),
    ("por/plugs.csv", ""),
  ]

  with_lab(files, () => {
    conflicts = run_command("check lab").stdout.cut_text("\n\n").0
    expect conflicts.contains("may both write por/plugs.csv")
    expect run_with("original por/plugs.csv", "check lab").stdout.starts_with(conflicts)
  })
}

test "an original has to fit a read, and no exact write that's still run" with scenarios {
  files = [("report.py", report_code), ("old.py", "open('por/a.csv', 'a')"), ("por/a.txt", "")]
  with_lab(files, () => {
    name = each("por/a.txt", "por/.a.csv", "report.txt", ".")
    expect run_with("original {name}", "scan lab")
      == refused("1: no script has a read that fits {name}")
    expect run_with("original por/a.csv", "scan lab")
      == refused("1: por/a.csv is no original, since old.py:1 writes it")
    expect run_with("original por/a.csv\nretired old.py\nretired report.py", "scan lab")
      == CommandResult { exit_code: 0 }
  })
}

test "a stated original that's gone is missed by a read or a search that needs it" with scenarios {
  by_read = "por/plugs.csv, which a.py:2 reads"
  (code, line) = each(
    (`for f in glob.glob("por/*.csv"): open(f)`, by_read),
    (`open("por/" + input() + ".csv")`, by_read),
    (`for f in os.listdir("por"): open("por/" + f[:-4] + ".csv")`, by_read),
    (`for f in os.listdir("clean"): open("por/" + f[:-4] + ".csv")`, ""),
    (`for f in os.listdir("all"): open("por/" + f[:-4] + ".csv")`, by_read),
    (`print(os.listdir("por"))`, "por/plugs.csv, which a.py looks for"),
  )

  files = [
    ("porosity.py", porosity_code),
    ("a.py", "import glob, os\n{code}\nopen('out', 'w')"[..]),
    ("all/plugs.txt", ""),
    ("clean/BH1.csv", ""),
    ("por/BH1.csv", ""),
  ]

  with_lab(files, () => {
    for command in ["check lab", "rebuild lab out"] {
      expect missing_in(run_with("original por/plugs.csv", command)) == line
    }

    write_file("lab/por/plugs.csv", "")
    outcome = run_with("original por/plugs.csv", "rebuild lab out")
    expect outcome.exit_code == 0
      and outcome.stdout.starts_with("Original inputs:\n  clean/BH1.csv\n  por/plugs.csv\n\n")
  })
}

test "a stated original that's gone may be optional, and doesn't hold up another borehole"
    with scenarios {
  code = "import os\nfor f in os.listdir('por'): open('por/' + f); open('plots/' + f, 'w')"
  with_lab([("a.py", code), ("por/A", "")], () => {
    expect run_with("original por/B", "rebuild lab plots/A").exit_code == 0
    expect missing_in(run_with("original por/B", "rebuild lab plots/B"))
      == "por/B, which a.py:2 reads"
    outcome = run_with("original por/B\noptional a.py:2", "check lab")
    expect outcome.exit_code == 0 and outcome.stdout.ends_with("  por/B, which a.py:2 reads\n")
  })
}

test "nothing is needed for making a stated original, however far back" with scenarios {
  loop_line = each(
    "for h in sys.argv:",
    "for h in [os.path.basename(f)[:-4] for f in glob.glob('clean/*.csv')]:",
    "for h in [os.path.splitext(f)[0] for f in os.listdir('clean')]:",
  )

  code = """
    import glob, os, sys
    {loop_line}
        open(f'clean/\{h}.csv'); open(f'depth/\{h}.txt'); open(f'por/\{h}.csv', 'w')
    """

  left_over = each("raw/BH2.las", "logs/BH2/a", "clean/BH2.csv", "depth/BH2.txt")
  files = [
    (
      "clean.py",
      `h = input(); open(f"raw/{h}.las"); open(f"logs/{h}/{input()}"); open(f"clean/{h}.csv", "w")`,
    ),
    ("fix.py", "open('by_hand.txt'); open('clean/BH3.csv', 'w')"),
    ("porosity.py", code[..]),
    ("report.py", report_code),
    ("depth/BH1.txt", ""),
    ("logs/BH1/a", ""),
    ("por/BH2.csv", ""),
    ("por/BH3.csv", ""),
    ("raw/BH1.las", ""),
    (left_over, ""),
  ]

  stated = "original por/BH2.csv\noriginal por/BH3.csv"
  (exit_code, warning) = if left_over == "clean/BH2.csv" and loop_line.contains("clean") {
    (1, "\n\nOriginals that would be overwritten:\n  por/BH2.csv, which porosity.py:3 writes")
  } else {
    (0, "")
  }

  with_lab(files, () => {
    expect run_with(stated, "rebuild lab report.txt") == printed(exit_code, """
      Original inputs:
        depth/BH1.txt
        logs/BH1/a
        por/BH2.csv
        por/BH3.csv
        raw/BH1.las

      Scripts to run, in order:
        1. clean.py
        2. porosity.py
        3. report.py{warning}
      """)
  })
}

test "a stated original's would-be input is still needed for anything else" with scenarios {
  files = [
    ("porosity.py", porosity_code),
    ("report.py", "{report_code}\nopen('count.txt')"[..]),
    ("count.py", "import glob\nfor f in glob.glob('clean/*'): open(f)\nopen('count.txt', 'w')"),
    ("clean/BH1.csv", ""),
    ("clean/BH2.csv", ""),
    ("por/BH2.csv", ""),
  ]

  with_lab(files, () => {
    expect run_with("original por/BH2.csv", "rebuild lab report.txt").stdout
      .starts_with("Original inputs:\n  clean/BH1.csv\n  clean/BH2.csv\n  por/BH2.csv\n\n")
  })
}

test "--inputs-only prints each of the plan's inputs once, and nothing else" with scenarios {
  with_lab(totals_lab, () => {
    expect run_command("rebuild lab total.csv --inputs-only")
      == printed(0, "calibration.txt\nraw/BH1.csv\nraw/BH2.csv")
    expect run_command("rebuild --inputs-only lab clean/BH2.csv")
      == printed(0, "calibration.txt\nraw/BH2.csv")
  })
}

test "a result that no script writes is its own list, if it's there" with scenarios {
  with_lab(totals_lab, () => {
    expect run_command("rebuild lab ./raw/BH1.csv --inputs-only")
      == listed(0, "raw/BH1.csv\n", "No script was found that writes raw/BH1.csv.")
    expect run_with("original clean/BH1.csv", "rebuild lab clean/BH1.csv --inputs-only")
      == listed(0, "clean/BH1.csv\n", "No script was found that writes clean/BH1.csv.")

    write_file("lab/any.py", "open(input(), 'w')")
    doubt = "Not understood:\n  any.py:1 writes a file whose name can't be worked out"
    expect run_command("rebuild lab notes.txt --inputs-only")
      == listed(1, "notes.txt\n", "No script was found that writes notes.txt.\n\n{doubt}")
    expect run_command("rebuild lab typo.txt --inputs-only")
      == listed(1, "", "No script was found that writes typo.txt.\n\n{doubt}")
  })
}

test "a listed name starts at the folder's top, and keeps its spaces and accents" with scenarios {
  code = """
    import glob
    for f in glob.glob('../core logs/*.las'):
        open(f)
    open('weights.txt')
    open('../sum.csv', 'w')
    """

  files = [
    ("bin/sum.py", code),
    ("bin/weights.txt", ""),
    ("core logs/Bjørnøya 1.las", ""),
    ("core logs/O'Neil 2.las", ""),
  ]

  with_lab(files, () => {
    expect run_command("rebuild lab sum.csv --inputs-only")
      == printed(0, "bin/weights.txt\ncore logs/Bjørnøya 1.las\ncore logs/O'Neil 2.las")
  })
}

test "a result that's made from no file has an empty list, even if it's there" with scenarios {
  with_lab([("grid.py", "open('grid.csv', 'w').write('0,0')"), (each("a", "grid.csv"), "")], () => {
    expect run_command("rebuild lab grid.csv --inputs-only") == CommandResult { exit_code: 0 }
  })
}

test "the list goes by the facts" with scenarios {
  start = "import sys\nhole = sys.argv[1]\n"
  code = start + `open(f'D:/Core Data/raw/{hole}.csv'); open(f'D:/Core Data/por/{hole}.csv', 'w')`
  old_code = start + `open(f'old/{hole}.csv'); open(f'por/{hole}.csv', 'w')`
  files = [
    ("porosity.py", code[..]),
    ("porosity_old.py", old_code[..]),
    ("report.py", "open('por/BH1.csv')\nopen('por/lab_plugs.csv')\nopen('report.txt', 'w')"),
    ("raw/BH1.csv", ""),
    ("old/BH1.csv", ""),
    ("por/lab_plugs.csv", ""),
  ]

  stated = "path D:\\Core Data = .\nretired porosity_old.py\noriginal por/lab_plugs.csv\n"
  with_lab(files, () => {
    expect run_with(stated, "rebuild lab report.txt --inputs-only")
      == printed(0, "por/lab_plugs.csv\nraw/BH1.csv")
  })
}

test "what exits with 2 prints no list" with scenarios {
  (command, word) = each(
    ("rebuild lab nothing.csv", "result"),
    ("rebuild lab raw", "result"),
    ("rebuild lab", "RESULT"),
    ("rebuild gone total.csv", "gone"),
    ("rebuild lab total.csv --facts facts.txt", "facts.txt:1"),
    ("check lab", "--inputs-only"),
    ("scan lab", "--inputs-only"),
  )

  with_lab(totals_lab, () => {
    write_file("facts.txt", "retired gone.py")
    outcome = run_command("{command} --inputs-only")
    expect outcome.exit_code == 2 and outcome.stdout == "" and outcome.stderr.contains(word)
  })
}

test "a list's problems go to standard error, and show in the exit code" with scenarios {
  (script, code, notes) = each(
    ("b.py", "open('gone'); open('b', 'w')", "Missing inputs:\n  gone, which b.py:1 reads"),
    ("b.py", "open('all', 'w'); open('b', 'w')", "Conflicts:\n  a.py:1 and b.py:1 both write all"),
    ("c.py", "open(", "Not understood:\n  c.py:1 can't be parsed: '(' was never closed"),
  )

  files = [
    ("a.py", "open('raw'); open('b'); open('all', 'w')"),
    ("b.py", "open('b', 'w')"),
    ("raw", ""),
  ]

  with_lab(files, () => {
    write_file("lab/{script}", code)
    expect run_command("rebuild lab all --inputs-only") == listed(1, "raw\n", notes)
  })
}

test "inputs that are outside the folder, or optional and gone, are only noted" with scenarios {
  with_lab(
    [("a.py", "open('raw'); open('/etc/x')\nopen('xrf')\nopen('all', 'w')"), ("raw", "")],
    () => {
      expect run_with("optional a.py:2", "rebuild lab all --inputs-only") == listed(
        0,
        "raw\n",
        """
          Inputs outside the folder, not checked:
            /etc/x, which a.py:1 reads

          Optional inputs that aren't there:
            xrf, which a.py:2 reads
          """,
      )
    },
  )
}

test "a circle gives no list, unless the user rules out feedback" with scenarios {
  files = [
    ("clean.py", `h = input(); open(f"{h}.csv"); open(f"{h}_clean.csv", "w")`),
    ("stats.py", `h = input(); open(f"{h}_clean.csv"); open(f"{h}_stats.csv", "w")`),
    ("total.py", `h = input(); open("scale"); open(f"{h}_stats.csv"); open("total.txt", "w")`),
    ("BH1.csv", ""),
    ("scale", ""),
    ("total.txt", ""),
  ]

  with_lab(files, () => {
    circle = run_command("rebuild lab total.txt").stdout
    expect circle.starts_with("There's no order")
    expect run_command("rebuild lab total.txt --inputs-only")
      == CommandResult { exit_code: 1, stderr: circle }

    expect run_command("rebuild lab total.txt --inputs-only --assume-no-feedback") == listed(
      0,
      "BH1.csv\nscale\n",
      """
        Assumed to be different files:
          stats.py:1 writes \{h}_stats.csv, and clean.py:1 reads \{h}.csv
        """,
    )
  })
}

test "a listed name keeps the characters that a report replaces" with scenarios {
  files = [("a.py", gather_code), ("raw/a\tb", ""), ("raw/a\u{1b}b", ""), ("raw/a\u{200f}b ", "")]
  with_lab(files, () => {
    expect run_command("rebuild lab all --inputs-only")
      == printed(0, "raw/a\tb\nraw/a\u{1b}b\nraw/a\u{200f}b ")
  })
}

test "a name with a line break is reported, and adds no line to the list" with scenarios {
  with_lab([("a.py", gather_code), ("raw/a", ""), (each("raw/b\nc", "raw/b\rc"), "")], () => {
    expect run_command("rebuild lab all --inputs-only") == listed(
      1,
      "raw/a\n",
      """
        Inputs left out of the list, because their names have line breaks:
          raw/b\u{fffd}c
        """,
    )
  })
}

test "the list has what the plan does, for a file that's rewritten or merged into" with scenarios {
  (code, names) = each(
    ("open('raw/all'); open('raw/all', 'w')", "raw/all"),
    ("open(f'raw/\{input()}', 'w')\nfor f in glob.glob('raw/*'): open(f)", "raw/b"),
  )

  with_lab([("a.py", "import glob\n{code}"[..]), ("raw/all", ""), ("raw/b", "")], () => {
    expect run_command("rebuild lab raw/all --inputs-only") == printed(0, names)
  })
}

test "a folder called site-packages is skipped, and the rest of its environment isn't"
    with scenarios {
  files = [
    ("venv/mine.py", "open('o.txt', 'w').write(open('raw.csv').read())"),
    ("venv/lib/python3.11/site-packages/pkg/broken.py", "def (:"),
    ("venv/lib/python3.11/site-packages/pkg/demo.py", "open('o.txt', 'w')"),
    ("raw.csv", ""),
    ("venv/pyvenv.cfg", ""),
  ]

  with_lab(files, () => {
    outcome = run_command("rebuild lab o.txt")
    expect outcome == printed(0, """
      Original inputs:
        raw.csv

      Scripts to run, in order:
        1. venv/mine.py
      """)
  })
}

test "a step that would overwrite a stated original is reported, whichever borehole is wanted"
    with scenarios {
  script = """
    import os
    for f in os.listdir('raw'):
        open('por/' + f, 'w').write(open('raw/' + f).read())
    """

  files = [
    ("a.py", script),
    ("b.py", "open('o.txt', 'w').write(open('por/BH1.csv').read() + open('por/plugs.csv').read())"),
    ("raw/BH1.csv", ""),
    ("raw/BH2.csv", ""),
    ("por/BH1.csv", ""),
    ("por/plugs.csv", ""),
  ]

  with_lab(files, () => {
    outcome = run_with("original por/BH1.csv\noriginal por/plugs.csv", "rebuild lab por/BH2.csv")
    expect outcome == printed(1, """
      Original inputs:
        raw/BH2.csv

      Scripts to run, in order:
        1. a.py

      Originals that would be overwritten:
        por/BH1.csv, which a.py:3 writes
      """)
  })
}

test "check reports a stated original that a range would overwrite" with scenarios {
  script = """
    for n in range(1, 3):
        text = open(f'raw/BH\{n}.csv').read()
        open(f'por/BH\{n}.csv', 'w').write(text)
    """

  files = [
    ("a.py", script),
    ("b.py", "open('o.txt', 'w').write(open('por/BH1.csv').read() + open('por/BH7.csv').read())"),
    ("raw/BH1.csv", ""),
    ("por/BH1.csv", ""),
    ("por/BH2.csv", ""),
    ("por/BH7.csv", ""),
    ("o.txt", ""),
  ]

  with_lab(files, () => {
    outcome = run_with("original por/BH1.csv\noriginal por/BH7.csv", "check lab")
    expect outcome == printed(1, """
      Missing inputs:
        raw/BH2.csv, which a.py:2 reads

      Originals that would be overwritten:
        por/BH1.csv, which a.py:3 writes
      """)
  })
}

test "overwritten originals are sorted, and a plan only has its own steps'" with scenarios {
  twice = "for n in range(1, 4): " + `open(f"por/{n}", "w")` + "\n"
  files = [
    ("a.py", "{twice}{twice}open('a', 'w')"[..]),
    ("b.py", `[open(f"por/{n}", "a") for n in range(2)]`),
    ("c.py", `import os; [open("por/" + f.strip(), "w") for f in os.listdir("raw")]`),
    ("d.py", "open('por/1'); open('por/2'); open('por/3')"),
    ("por/1", ""),
    ("por/2", ""),
  ]

  stated = "original por/2\noriginal por/1\noriginal por/3"
  with_lab(files, () => {
    expect run_with(stated, "check lab").stdout.contains("""
      Missing inputs:
        por/3, which d.py:1 reads

      Originals that would be overwritten:
        por/1, which a.py:1 writes
        por/1, which a.py:2 writes
        por/1, which b.py:1 writes
        por/2, which a.py:1 writes
        por/2, which a.py:2 writes

      Not understood:
        c.py:1 may overwrite por/1, since its boreholes can't be worked out
        c.py:1 may overwrite por/2, since its boreholes can't be worked out
      """)

    expect run_with(stated, "rebuild lab a --inputs-only") == listed(
      1,
      "",
      """
        Originals that would be overwritten:
          por/1, which a.py:1 writes
          por/1, which a.py:2 writes
          por/2, which a.py:1 writes
          por/2, which a.py:2 writes
        """,
    )
  })
}
