// Files that are stated to be originals.
import server/scenarios { CommandResult, run_command, write_file }
import ../main { printed, refused, run_with, with_lab }
import ./labs { missing_in }

const porosity_code = """
  import sys
  h = sys.argv[1]
  open(f'clean/\{h}.csv').read()
  open(f'por/\{h}.csv', 'w')
  """

const report_code = """
  import glob
  for p in glob.glob('por/*.csv'):
      open(p).read()
  open('report.txt', 'w')
  """

test "a stated original that a search finds is an input, and isn't made again" with scenarios {
  files = [
    ("porosity.py", porosity_code),
    ("report.py", report_code),
    ("clean/BH1.csv", ""),
    ("por/BH1.csv", ""),
    ("por/lab_plugs.csv", ""),
  ]

  with_lab(files, () => {
    expect run_with("original por/lab_plugs.csv\n", "rebuild lab report.txt") == printed(0, """
      Original inputs:
        clean/BH1.csv
        por/lab_plugs.csv

      Scripts to run, in order:
        1. porosity.py
        2. report.py
      """)

    expect run_with("original por/lab_plugs.csv", "scan lab").stdout
      .contains(`writes por/{h}.csv (line 4, 1 file)`)
    expect run_with("original por/lab_plugs.csv", "rebuild lab por/lab_plugs.csv")
      == printed(0, "No script was found that writes por/lab_plugs.csv.")
  })
}

test "a read of a stated original's name has no producer" with scenarios {
  files = [
    ("porosity.py", porosity_code),
    ("report.py", "open('por/lab_plugs.csv')\nopen('por/standards.csv')\nopen('report.txt', 'w')"),
    ("clean/BH1.csv", ""),
    ("por/standards.csv", ""),
  ]

  stated = "original por/lab_plugs.csv\noriginal por/standards.csv\n"
  with_lab(files, () => {
    expect run_with(stated, "rebuild lab report.txt") == printed(1, """
      Original inputs:
        por/standards.csv

      Scripts to run, in order:
        1. report.py

      Missing inputs:
        por/lab_plugs.csv, which report.py:1 reads
      """)

    expect not run_with(stated, "scan lab").stdout.contains("from")
  })
}

test "a result that's tied to a stated original needs no script for it" with scenarios {
  start = each(
    `h = input(); open(f"por/{h}.csv")`,
    `for f in os.listdir("por"): h = os.path.splitext(f)[0]; open("por/" + f)`,
  )

  files = [
    ("porosity.py", porosity_code),
    ("plot.py", "import os\n{start}; open(f'plots/\{h}.png', 'w')"[..]),
    ("por/plugs.csv", ""),
  ]

  with_lab(files, () => {
    expect run_with("original por/plugs.csv", "rebuild lab plots/plugs.png")
      == printed(0, "Original inputs:\n  por/plugs.csv\n\nScripts to run, in order:\n  1. plot.py")
  })
}

test "a script doesn't make a stated original for itself" with scenarios {
  code = `for h in input(): open(f"por/{h}.csv", "w")` + "\nopen('por/plugs.csv'); open('out', 'w')"
  with_lab([("a.py", code[..])], () => {
    command = each("check lab", "rebuild lab out")
    expect run_with("original por/plugs.csv", command).stdout
      .contains("Missing inputs:\n  por/plugs.csv, which a.py:2 reads\n")
  })
}

test "a stated original that looks like a script's result is a borehole" with scenarios {
  code = """
    import glob
    for f in glob.glob('data/*.csv'):
        open(f[:-4] + '.txt'); open(f[:-4] + '_clean.csv', 'w')
    """

  with_lab(
    [("a.py", code), ("data/A.csv", ""), ("data/A.txt", ""), ("data/B_clean.csv", "")],
    () => {
      expect run_command("check lab").exit_code == 0
      expect run_with("original data/B_clean.csv", "check lab").stdout
        .starts_with("Missing inputs:\n  data/B_clean.txt, which a.py:3 reads\n")
    },
  )
}

test "a stated original leaves a conflict as it is" with scenarios {
  files = [
    ("porosity.py", porosity_code),
    ("rival.py", each(porosity_code, `open(f"p{input()}/plugs.csv", "w")`)),
    ("report.py", report_code),
    ("por/plugs.csv", ""),
  ]

  with_lab(files, () => {
    conflicts = run_command("check lab").stdout.cut_text("\n\n").0
    expect conflicts.contains("may both write por/plugs.csv")
    expect run_with("original por/plugs.csv", "check lab").stdout.starts_with(conflicts)
  })
}

test "an original has to fit a read, and no exact write that's still run" with scenarios {
  files = [("report.py", report_code), ("old.py", "open('por/a.csv', 'a')"), ("por/a.txt", "")]
  with_lab(files, () => {
    name = each("por/a.txt", "por/.a.csv", "report.txt", ".")
    expect run_with("original {name}", "scan lab")
      == refused("1: no script has a read that fits {name}")
    expect run_with("original por/a.csv", "scan lab")
      == refused("1: por/a.csv is no original, since old.py:1 writes it")
    expect run_with("original por/a.csv\nretired old.py\nretired report.py", "scan lab")
      == CommandResult { exit_code: 0 }
  })
}

test "a stated original that's gone is missed by a read or a search that needs it" with scenarios {
  by_read = "por/plugs.csv, which a.py:2 reads"
  (code, line) = each(
    (`for f in glob.glob("por/*.csv"): open(f)`, by_read),
    (`open("por/" + input() + ".csv")`, by_read),
    (`for f in os.listdir("por"): open("por/" + f[:-4] + ".csv")`, by_read),
    (`for f in os.listdir("clean"): open("por/" + f[:-4] + ".csv")`, ""),
    (`for f in os.listdir("all"): open("por/" + f[:-4] + ".csv")`, by_read),
    (`print(os.listdir("por"))`, "por/plugs.csv, which a.py looks for"),
  )

  files = [
    ("porosity.py", porosity_code),
    ("a.py", "import glob, os\n{code}\nopen('out', 'w')"[..]),
    ("all/plugs.txt", ""),
    ("clean/BH1.csv", ""),
    ("por/BH1.csv", ""),
  ]

  with_lab(files, () => {
    for command in ["check lab", "rebuild lab out"] {
      expect missing_in(run_with("original por/plugs.csv", command)) == line
    }

    write_file("lab/por/plugs.csv", "")
    outcome = run_with("original por/plugs.csv", "rebuild lab out")
    expect outcome.exit_code == 0
      and outcome.stdout.starts_with("Original inputs:\n  clean/BH1.csv\n  por/plugs.csv\n\n")
  })
}

test "a stated original that's gone may be optional, and doesn't hold up another borehole"
    with scenarios {
  code = "import os\nfor f in os.listdir('por'): open('por/' + f); open('plots/' + f, 'w')"
  with_lab([("a.py", code), ("por/A", "")], () => {
    expect run_with("original por/B", "rebuild lab plots/A").exit_code == 0
    expect missing_in(run_with("original por/B", "rebuild lab plots/B"))
      == "por/B, which a.py:2 reads"
    outcome = run_with("original por/B\noptional a.py:2", "check lab")
    expect outcome.exit_code == 0 and outcome.stdout.ends_with("  por/B, which a.py:2 reads\n")
  })
}

test "nothing is needed for making a stated original, however far back" with scenarios {
  loop_line = each(
    "for h in sys.argv:",
    "for h in [os.path.basename(f)[:-4] for f in glob.glob('clean/*.csv')]:",
    "for h in [os.path.splitext(f)[0] for f in os.listdir('clean')]:",
  )

  code = """
    import glob, os, sys
    {loop_line}
        open(f'clean/\{h}.csv'); open(f'depth/\{h}.txt'); open(f'por/\{h}.csv', 'w')
    """

  left_over = each("raw/BH2.las", "logs/BH2/a", "clean/BH2.csv", "depth/BH2.txt")
  files = [
    (
      "clean.py",
      `h = input(); open(f"raw/{h}.las"); open(f"logs/{h}/{input()}"); open(f"clean/{h}.csv", "w")`,
    ),
    ("fix.py", "open('by_hand.txt'); open('clean/BH3.csv', 'w')"),
    ("porosity.py", code[..]),
    ("report.py", report_code),
    ("depth/BH1.txt", ""),
    ("logs/BH1/a", ""),
    ("por/BH2.csv", ""),
    ("por/BH3.csv", ""),
    ("raw/BH1.las", ""),
    (left_over, ""),
  ]

  stated = "original por/BH2.csv\noriginal por/BH3.csv"
  (exit_code, warning) = if left_over == "clean/BH2.csv" and loop_line.contains("clean") {
    (1, "\n\nOriginals that would be overwritten:\n  por/BH2.csv, which porosity.py:3 writes")
  } else {
    (0, "")
  }

  with_lab(files, () => {
    expect run_with(stated, "rebuild lab report.txt") == printed(exit_code, """
      Original inputs:
        depth/BH1.txt
        logs/BH1/a
        por/BH2.csv
        por/BH3.csv
        raw/BH1.las

      Scripts to run, in order:
        1. clean.py
        2. porosity.py
        3. report.py{warning}
      """)
  })
}

test "a stated original's would-be input is still needed for anything else" with scenarios {
  files = [
    ("porosity.py", porosity_code),
    ("report.py", "{report_code}\nopen('count.txt')"[..]),
    ("count.py", "import glob\nfor f in glob.glob('clean/*'): open(f)\nopen('count.txt', 'w')"),
    ("clean/BH1.csv", ""),
    ("clean/BH2.csv", ""),
    ("por/BH2.csv", ""),
  ]

  with_lab(files, () => {
    expect run_with("original por/BH2.csv", "rebuild lab report.txt").stdout
      .starts_with("Original inputs:\n  clean/BH1.csv\n  clean/BH2.csv\n  por/BH2.csv\n\n")
  })
}
