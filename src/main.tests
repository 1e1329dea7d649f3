// These tests run the real main, and the real Python, on a simulated machine. The tests of each
// group of rules are in tests/, and use these helpers.
import random
import server/scenarios { CommandResult, run_command, write_file }
import ./tests/labs { doubts_in, missing_in }

// Runs a test's commands with these files in the folder lab.
pub fn with_lab(files: [(Str, Str)], scene: fn()) {
  scenarios.run(main, autostart: false, () => {
    for (name, text) in files { write_file("lab/{name}", text) }
    scene()
  })
}

pub fn printed(exit_code: Int, text: Str) -> CommandResult {
  CommandResult { exit_code, stdout: "{text}\n" }
}

pub fn listed(exit_code: Int, names: Str, notes: Str) -> CommandResult {
  CommandResult { exit_code, stdout: names, stderr: "{notes}\n" }
}

// Runs a command on the folder lab, with these facts.
pub fn run_with(stated: Str, command: Str) -> CommandResult {
  write_file("facts.txt", stated)
  run_command("{command} --facts facts.txt")
}

pub fn refused(message: Str) -> CommandResult {
  CommandResult { exit_code: 2, stderr: "lineage: facts.txt:{message}\n" }
}

const xrf_code = """
  import glob, os
  for p in glob.glob('raw/*.csv'):
      h = os.path.basename(p)[:-4]
      open(p).read()
      if os.path.exists(f'xrf/\{h}.txt'):
          open(f'xrf/\{h}.txt').read()
  open('all.csv', 'w')
  """

const porosity_code = """
  import sys
  h = sys.argv[1]
  open(f'clean/\{h}.csv').read()
  open(f'por/\{h}.csv', 'w')
  """

const report_code = """
  import glob
  for p in glob.glob('por/*.csv'):
      open(p).read()
  open('report.txt', 'w')
  """

// Each of these is only accepted, or only has its effect, along with some of the others.
const linked_facts: [Str] = [
  "path D:/cores = .",
  "path D:/cores/out = por",
  "runs-from bin/report.py = bin",
  "retired old.py",
  "original por/plugs.csv",
  "original por/gone.csv",
  "original por/lost.csv",
  "optional porosity.py:3",
]

const totals_lab: [(Str, Str)] = [
  (
    "clean.py",
    """
      import sys
      hole = sys.argv[1]
      open('calibration.txt')
      open(f'raw/\{hole}.csv')
      open(f'clean/\{hole}.csv', 'w')
      """,
  ),
  (
    "total.py",
    """
      import glob
      for f in glob.glob('clean/*.csv'):
          open(f)
      open('calibration.txt')
      open('total.csv', 'w')
      """,
  ),
  ("calibration.txt", ""),
  ("raw/BH1.csv", ""),
  ("raw/BH2.csv", ""),
  ("clean/BH1.csv", ""),
  ("notes.txt", ""),
]

const gather_code = "import glob\nfor f in glob.glob('raw/*'): open(f)\nopen('all', 'w')"

test "scan lists each script's reads and writes" with scenarios {
  files = [
    (
      "clean.py",
      "hole = input()\nopen('raw/' + hole + '.csv')\nopen('clean/' + hole + '.csv', 'w')",
    ),
    ("plot.py", "open('clean/BH1.csv'); open('/www/BH1.png', 'w')"),
    ("old/broken.py", "x = 1\nopen("),
    (".venv/site.py", "open('never.txt')"),
    ("raw/BH1.csv", ""),
  ]

  with_lab(files, () => {
    expect run_command("scan lab") == printed(1, """
      clean.py:
        reads raw/\{hole}.csv (line 2, 1 file)
        writes clean/\{hole}.csv (line 3, 0 files)

      plot.py:
        reads clean/BH1.csv (line 1, 0 files) from clean.py
        writes /www/BH1.png (line 1, outside the folder)

      Not understood:
        old/broken.py:2 can't be parsed: '(' was never closed
      """)
  })
}

test "a name can't add lines to a report" with scenarios {
  with_lab([("a.py", `open("x\ny\x1b")`)], () => {
    expect run_command("scan lab")
      == printed(0, "a.py:\n  reads x\u{fffd}y\u{fffd} (line 1, 0 files)")
  })
}

test "a folder that isn't there, or a wrong command line, exits with 2" with scenarios {
  with_lab([], () => {
    expect run_command("scan x")
      == CommandResult { exit_code: 2, stderr: "lineage: \"x\": no such file or folder\n" }
    expect run_command("scan").exit_code == 2
    expect run_command("--help").stdout.contains("usage")
  })
}

test "check compares the scripts with the files that are there" with scenarios {
  files = [
    (
      "a.py",
      `h = input(); open(f"raw/{h}/{h}.csv"); open("/etc/x"); open("out", "w"); open("out", "a")`,
    ),
    ("raw/BH1/BH2.csv", ""),
    ("out", ""),
  ]

  with_lab(files, () => {
    unused = "Files that no script uses:\n  raw/BH1/BH2.csv"
    expect run_command("check lab")
      == printed(1, "Missing inputs:\n  raw/\{h}/\{h}.csv, which a.py:1 reads\n\n{unused}")
    write_file("lab/raw/BH1/BH1.csv", "")
    expect run_command("check lab") == printed(0, "No problems were found.\n\n{unused}")
  })
}

test "a subfolder's script that would climb out of the folder runs from its own" with scenarios {
  clean_code = """
    text = open("cal.txt").read()
    text += open("../raw/a.csv").read()
    open("../clean/a.csv", "w").write(text)
    """

  plot_code = """
    open("p.txt", "w").write(open("clean/a.csv").read())
    """

  files = [
    ("bin/clean.py", clean_code),
    ("bin/plot.py", plot_code),
    ("bin/cal.txt", ""),
    ("cal.txt", ""),
    ("raw/a.csv", ""),
    ("clean/a.csv", ""),
  ]

  with_lab(files, () => {
    expect run_command("rebuild lab p.txt") == printed(0, """
      Original inputs:
        bin/cal.txt
        raw/a.csv

      Scripts to run, in order:
        1. bin/clean.py (run from bin)
        2. bin/plot.py
      """)
  })
}

test "an absolute write that may be of a file that's read by its relative name is reported"
    with scenarios {
  clean_code = """
    open(r"D:\\cores\\clean\\a.csv", "w").write(open("raw/a.csv").read())
    open(r"D:\\scratch\\log.txt", "w").write("done")
    """

  plot_code = """
    open("p.txt", "w").write(open("clean/a.csv").read())
    """

  files = [("clean.py", clean_code), ("plot.py", plot_code), ("raw/a.csv", ""), ("clean/a.csv", "")]

  with_lab(files, () => {
    expect run_command("rebuild lab p.txt") == printed(1, """
      Original inputs:
        clean/a.csv

      Scripts to run, in order:
        1. plot.py

      Not understood:
        clean.py:1 writes D:/cores/clean/a.csv, which may be inside the folder
      """)
  })
}

test "a retired script is left out, but a script that imports it gets what it does" with scenarios {
  old_code = """
    def load():
        return open('cal.txt').read()
    if __name__ == '__main__':
        open('old.csv').read()
        open('clean.csv', 'w')
        open('tops.csv', 'w')
    """

  new_code = """
    from clean_old import load
    load()
    open('raw.csv').read()
    open('tops.csv').read()
    open('clean.csv', 'w')
    """

  files = [
    ("clean_old.py", old_code),
    ("clean.py", new_code),
    ("broken.py", "def (:\n"),
    ("cal.txt", ""),
    ("raw.csv", ""),
  ]

  stated = "retired clean_old.py\nretired broken.py\n"
  with_lab(files, () => {
    expect run_with(stated, "check lab") == printed(1, """
      Missing inputs:
        tops.csv, which clean.py:4 reads

      Outputs that aren't there:
        clean.csv, which clean.py:5 writes
      """)

    write_file("lab/tops.csv", "")
    expect run_with(stated, "rebuild lab clean.csv") == printed(0, """
      Original inputs:
        cal.txt
        raw.csv
        tops.csv

      Scripts to run, in order:
        1. clean.py
      """)
  })
}

test "a retired script casts no doubt on the others" with scenarios {
  new_code = """
    import os
    for f in os.listdir('raw'): open('depth/' + f[:-4])
    open('D:/cores/sum.csv', 'w')
    """

  files = [
    ("old.py", "open('sum.csv'); open('raw/notes.html', 'w')"),
    ("new.py", new_code),
    ("raw/BH1.csv", ""),
  ]

  with_lab(files, () => {
    expect doubts_in(run_command("scan lab")).lines().size == 2
    expect run_with("retired old.py", "scan lab").exit_code == 0
  })
}

test "facts may have comments, spaces, backslashes and Windows line ends" with scenarios {
  stated = each(
    "\u{feff}retired old scripts/a.py\r\n",
    "# Not run\r\n\r\n \t\n  retired\t old scripts\\a.py  ",
    "retired ./old scripts//a.py\nretired x/../old scripts/a.py",
  )

  with_lab([("old scripts/a.py", "open('a.csv')")], () => {
    expect run_with(stated, "check lab") == printed(0, "No problems were found.")
  })
}

test "the first wrong fact is refused, whatever is wrong with it" with scenarios {
  with_lab([("a.py", ""), ("a.csv", "")], () => {
    expect run_with("retired a.py\n\nretired a.csv\nnonsense", "scan lab")
      == refused("3: the folder has no script called a.csv")
    expect run_with("retired ../lab/a.py\nretired b.py\nnonsense", "rebuild lab a.csv")
      == refused("1: ../lab/a.py is outside the folder. Start at the folder's top")

    write_file("facts.txt", concat(["# caf", [0xe9], "\nretired caf", [0xe9]]))
    expect run_command("check lab --facts facts.txt") == refused("2: the line isn't UTF-8")
    expect run_command("check lab --facts gone.txt")
      == CommandResult { exit_code: 2, stderr: "lineage: \"gone.txt\": no such file or folder\n" }
  })
}

test "a script runs from the folder that's stated, whatever the guess would be" with scenarios {
  files = [("bin/a.py", "open('../in.csv'); open('out.csv', 'w')"), ("data/in.csv", "")]
  with_lab(files, () => {
    expect run_with("runs-from bin/a.py = data/new", "rebuild lab data/new/out.csv")
      == printed(0, """
        Original inputs:
          data/in.csv

        Scripts to run, in order:
          1. bin/a.py (run from data/new)
        """)

    expect run_with("runs-from bin/a.py = .", "rebuild lab out.csv") == printed(0, """
      Inputs outside the folder, not checked:
        ../in.csv, which bin/a.py:1 reads

      Scripts to run, in order:
        1. bin/a.py
      """)

    expect run_with("runs-from a.py = bin", "scan lab")
      == refused("1: the folder has no script called a.py")
  })
}

test "a name under an old path is the name inside, for searches and lost files too" with scenarios {
  clean_code = """
    import glob, os
    BASE = r'D:\\Core Data'
    for p in glob.glob(os.path.join(BASE, 'raw', '*.las')):
        h = os.path.basename(p)[:-4]
        open(p).read()
        open(os.path.join(BASE, 'depth', h + '.txt')).read()
        open(os.path.join(BASE, 'clean', h + '.csv'), 'w')
    """

  files = [
    ("clean.py", clean_code),
    ("total.py", "import glob\nfor p in glob.glob('clean/*.csv'): open(p)\nopen('total.csv', 'w')"),
    ("raw/BH1.las", ""),
    ("raw/BH2.las", ""),
    ("depth/BH1.txt", ""),
    ("clean/BH1.csv", ""),
  ]

  stated = "# The old lab computer\r\n\r\npath D:\\Core Data = .\r\n"
  with_lab(files, () => {
    expect run_with(stated, "rebuild lab total.csv") == printed(1, """
      Original inputs:
        depth/BH1.txt
        raw/BH1.las
        raw/BH2.las

      Scripts to run, in order:
        1. clean.py (expects D:/Core Data)
        2. total.py

      Missing inputs:
        depth/BH2.txt, which clean.py:6 reads
      """)
  })
}

test "only whole folder names match an old path, and the longest match wins" with scenarios {
  files = [
    (
      "a.py",
      "open('D:/cores2/k.txt')\nopen('D:/cores/raw/a.csv')\nopen('D:/cores/out/sum.csv', 'w')",
    ),
    ("b.py", "open('results/sum.csv').read()\nopen('plot.png', 'wb')"),
    ("raw/a.csv", ""),
  ]

  with_lab(files, () => {
    expect run_with("path D:\\cores = .\npath D:\\cores\\out = results\n", "scan lab")
      == printed(0, """
        a.py:
          reads D:/cores2/k.txt (line 1, outside the folder)
          reads raw/a.csv (line 2, 1 file)
          writes results/sum.csv (line 3, 0 files)

        b.py:
          reads results/sum.csv (line 1, 0 files) from a.py
          writes plot.png (line 2, 0 files)
        """)

    expect run_with("path D:/core = .", "scan lab") == refused("1: no script uses D:/core")
    expect run_with("path D:/cores/raw = a\npath D:/cores = b\npath D:/cores/out = c", "scan lab")
      == refused("2: no script uses D:/cores")
    expect run_with("path D:/cores = .\nretired a.py", "scan lab").exit_code == 0
  })
}

test "a step gives each old path that its script expects" with scenarios {
  code = """
    import os
    open('/in.csv'); open('a.csv')
    os.chdir('D:/cores')
    open('../k.txt'); open('out/sum.csv', 'w'); convert('out/b.csv')
    """

  stated = "path D:/cores/out = out\nruns-from a.py = bin\npath D:/cores = old\npath / = root"
  with_lab([("a.py", code), ("root/in.csv", ""), ("bin/a.csv", "")], () => {
    expect run_with(stated, "rebuild lab out/sum.csv") == printed(1, """
      Original inputs:
        bin/a.csv
        root/in.csv

      Inputs outside the folder, not checked:
        D:/k.txt, which a.py:4 reads

      Scripts to run, in order:
        1. a.py (run from bin) (expects /) (expects D:/cores) (expects D:/cores/out)

      Not understood:
        a.py:4 passes out/b.csv to convert, which may read or write it
      """)
  })
}

test "a name that may be under an old path is reported, if that may hide a link" with scenarios {
  (code, doubt) = each(
    (
      `open(f"D:/{input()}/a.csv", "w")`,
      `b.py:1 uses D:/{input}/a.csv, which may be under D:/cores`,
    ),
    (`open(f"D:/cores{input()}/a.csv")`, ""),
    (`open(f"D:/{input()}/b.csv")`, ""),
    (`open(f"{input()}/a.csv")`, ""),
    (
      `open(f"{input()}/cores/a.csv")`,
      `b.py:1 uses {input/}cores/a.csv, which may be under D:/cores`,
    ),
    (
      `import glob; print(glob.glob("D:/*/*.csv"))`,
      `b.py uses D:/{*}/{*#2}.csv, which may be under D:/cores`,
    ),
  )

  with_lab([("a.py", "open('D:/cores/a.csv', 'w')"), ("b.py", code), ("b.csv", "")], () => {
    expect doubts_in(run_with("path D:/cores = .", "scan lab")) == doubt
  })
}

test "a name that may be under a longer path is reported, if that may hide a file" with scenarios {
  files = [
    (
      "a.py",
      "import glob\nfor f in glob.glob('D:/cores/*/*.csv'): open(f)\nopen('D:/cores/x/a.txt')",
    ),
    ("raw/a.csv", ""),
    ("more/x/a.txt", ""),
    ("x2/b.csv", ""),
  ]

  with_lab(files, () => {
    stated = "path D:/cores = .\npath D:/cores/x ="
    expect doubts_in(run_with("{stated} x2", "check lab")) == ""
    expect doubts_in(run_with("{stated} more/x", "check lab")) == ""
    write_file("lab/more/x/b.csv", "")
    expect doubts_in(run_with("{stated} more/x", "check lab"))
      == `a.py:2 uses D:/cores/{*}/{*#2}.csv, which may be under D:/cores/x`
  })
}

test "an optional input that isn't there is no problem" with scenarios {
  files = [
    ("site_a/join.py", xrf_code),
    ("site_a/raw/BH1.csv", ""),
    ("site_a/raw/BH2.csv", ""),
    ("site_a/xrf/BH1.txt", ""),
  ]

  stated = "optional site_a/join.py:6\nruns-from site_a/join.py = site_a\n"
  with_lab(files, () => {
    expect run_with(stated, "rebuild lab site_a/all.csv") == printed(0, """
      Original inputs:
        site_a/raw/BH1.csv
        site_a/raw/BH2.csv
        site_a/xrf/BH1.txt

      Scripts to run, in order:
        1. site_a/join.py (run from site_a)

      Optional inputs that aren't there:
        site_a/xrf/BH2.txt, which site_a/join.py:6 reads
      """)
  })
}

test "another script still misses a file that's optional for one" with scenarios {
  files = [
    ("join.py", xrf_code),
    ("plot.py", "open('xrf/BH2.txt').read()\nopen('plot.png', 'wb')\n"),
    ("raw/BH1.csv", ""),
    ("raw/BH2.csv", ""),
    ("xrf/BH1.txt", ""),
    ("all.csv", ""),
  ]

  with_lab(files, () => {
    expect run_with("optional join.py:6\n", "check lab") == printed(1, """
      Missing inputs:
        xrf/BH2.txt, which plot.py:1 reads

      Outputs that aren't there:
        plot.png, which plot.py:2 writes

      Optional inputs that aren't there:
        xrf/BH2.txt, which join.py:6 reads
      """)

    expect run_with("optional join.py:6\n\noptional join.py:3\nretired gone.py\n", "check lab")
      == refused("3: join.py has no read on line 3")
    expect run_with("optional join.py:7", "check lab")
      == refused("1: join.py has no read on line 7")
    expect run_with("optional join.py:6\nretired join.py", "scan lab").exit_code == 0
  })
}

test "another line of the same script still misses the file too" with scenarios {
  with_lab([("a.py", "open('x.txt')\nopen('x.txt')")], () => {
    expect run_with("optional a.py:1", "check lab") == printed(1, """
      Missing inputs:
        x.txt, which a.py:2 reads

      Optional inputs that aren't there:
        x.txt, which a.py:1 reads
      """)

    expect run_with("optional a.py:2", "check lab") == run_command("check lab")
    expect run_with("optional a.py:2\noptional a.py:1", "check lab") == printed(0, """
      No problems were found.

      Optional inputs that aren't there:
        x.txt, which a.py:1 reads
      """)
  })
}

test "a borehole that only gets to the optional one of two reads isn't missed" with scenarios {
  code = """
    import os
    for f in os.listdir('raw'):
        h = os.path.splitext(f)[0]
        if f.endswith('.las'): open(f'cal/\{h}.txt')
        else: open(f'cal/\{h}.txt')
    """

  with_lab([("a.py", code), ("raw/A.las", ""), ("raw/B.csv", ""), ("cal/A.txt", "")], () => {
    outcome = run_with("optional a.py:5", "check lab")
    expect outcome.exit_code == 0
      and outcome.stdout.ends_with("there:\n  cal/B.txt, which a.py:5 reads\n")
  })
}

test "an optional input's producer is in the plan, and still misses its own" with scenarios {
  files = [
    ("a.py", "open('x.txt'); open('y.txt')\nopen('out', 'w'); convert('a.csv')"),
    ("b.py", "open('raw.txt'); open('x.txt', 'w')"),
  ]

  with_lab(files, () => {
    expect run_with("optional a.py:1", "rebuild lab out") == printed(1, """
      Scripts to run, in order:
        1. b.py
        2. a.py

      Missing inputs:
        raw.txt, which b.py:1 reads

      Not understood:
        a.py:2 passes a.csv to convert, which may read or write it

      Optional inputs that aren't there:
        y.txt, which a.py:1 reads
      """)
  })
}

test "a stated original that a search finds is an input, and isn't made again" with scenarios {
  files = [
    ("porosity.py", porosity_code),
    ("report.py", report_code),
    ("clean/BH1.csv", ""),
    ("por/BH1.csv", ""),
    ("por/lab_plugs.csv", ""),
  ]

  with_lab(files, () => {
    expect run_with("original por/lab_plugs.csv\n", "rebuild lab report.txt") == printed(0, """
      Original inputs:
        clean/BH1.csv
        por/lab_plugs.csv

      Scripts to run, in order:
        1. porosity.py
        2. report.py
      """)

    expect run_with("original por/lab_plugs.csv", "scan lab").stdout
      .contains(`writes por/{h}.csv (line 4, 1 file)`)
    expect run_with("original por/lab_plugs.csv", "rebuild lab por/lab_plugs.csv")
      == printed(0, "No script was found that writes por/lab_plugs.csv.")
  })
}

test "a read of a stated original's name has no producer" with scenarios {
  files = [
    ("porosity.py", porosity_code),
    ("report.py", "open('por/lab_plugs.csv')\nopen('por/standards.csv')\nopen('report.txt', 'w')"),
    ("clean/BH1.csv", ""),
    ("por/standards.csv", ""),
  ]

  stated = "original por/lab_plugs.csv\noriginal por/standards.csv\n"
  with_lab(files, () => {
    expect run_with(stated, "rebuild lab report.txt") == printed(1, """
      Original inputs:
        por/standards.csv

      Scripts to run, in order:
        1. report.py

      Missing inputs:
        por/lab_plugs.csv, which report.py:1 reads
      """)

    expect not run_with(stated, "scan lab").stdout.contains("from")
  })
}

test "a result that's tied to a stated original needs no script for it" with scenarios {
  start = each(
    `h = input(); open(f"por/{h}.csv")`,
    `for f in os.listdir("por"): h = os.path.splitext(f)[0]; open("por/" + f)`,
  )

  files = [
    ("porosity.py", porosity_code),
    ("plot.py", "import os\n{start}; open(f'plots/\{h}.png', 'w')"[..]),
    ("por/plugs.csv", ""),
  ]

  with_lab(files, () => {
    expect run_with("original por/plugs.csv", "rebuild lab plots/plugs.png")
      == printed(0, "Original inputs:\n  por/plugs.csv\n\nScripts to run, in order:\n  1. plot.py")
  })
}

test "a script doesn't make a stated original for itself" with scenarios {
  code = `for h in input(): open(f"por/{h}.csv", "w")` + "\nopen('por/plugs.csv'); open('out', 'w')"
  with_lab([("a.py", code[..])], () => {
    command = each("check lab", "rebuild lab out")
    expect run_with("original por/plugs.csv", command).stdout
      .contains("Missing inputs:\n  por/plugs.csv, which a.py:2 reads\n")
  })
}

test "a stated original that looks like a script's result is a borehole" with scenarios {
  code = """
    import glob
    for f in glob.glob('data/*.csv'):
        open(f[:-4] + '.txt'); open(f[:-4] + '_clean.csv', 'w')
    """

  with_lab(
    [("a.py", code), ("data/A.csv", ""), ("data/A.txt", ""), ("data/B_clean.csv", "")],
    () => {
      expect run_command("check lab").exit_code == 0
      expect run_with("original data/B_clean.csv", "check lab").stdout
        .starts_with("Missing inputs:\n  data/B_clean.txt, which a.py:3 reads\n")
    },
  )
}

test "a stated original leaves a conflict as it is" with scenarios {
  files = [
    ("porosity.py", porosity_code),
    ("rival.py", each(porosity_code, `open(f"p{input()}/plugs.csv", "w")`)),
    ("report.py", report_code),
    ("por/plugs.csv", ""),
  ]

  with_lab(files, () => {
    conflicts = run_command("check lab").stdout.cut_text("\n\n").0
    expect conflicts.contains("may both write por/plugs.csv")
    expect run_with("original por/plugs.csv", "check lab").stdout.starts_with(conflicts)
  })
}

test "an original has to fit a read, and no exact write that's still run" with scenarios {
  files = [("report.py", report_code), ("old.py", "open('por/a.csv', 'a')"), ("por/a.txt", "")]
  with_lab(files, () => {
    name = each("por/a.txt", "por/.a.csv", "report.txt", ".")
    expect run_with("original {name}", "scan lab")
      == refused("1: no script has a read that fits {name}")
    expect run_with("original por/a.csv", "scan lab")
      == refused("1: por/a.csv is no original, since old.py:1 writes it")
    expect run_with("original por/a.csv\nretired old.py\nretired report.py", "scan lab")
      == CommandResult { exit_code: 0 }
  })
}

test "a stated original that's gone is missed by a read or a search that needs it" with scenarios {
  by_read = "por/plugs.csv, which a.py:2 reads"
  (code, line) = each(
    (`for f in glob.glob("por/*.csv"): open(f)`, by_read),
    (`open("por/" + input() + ".csv")`, by_read),
    (`for f in os.listdir("por"): open("por/" + f[:-4] + ".csv")`, by_read),
    (`for f in os.listdir("clean"): open("por/" + f[:-4] + ".csv")`, ""),
    (`for f in os.listdir("all"): open("por/" + f[:-4] + ".csv")`, by_read),
    (`print(os.listdir("por"))`, "por/plugs.csv, which a.py looks for"),
  )

  files = [
    ("porosity.py", porosity_code),
    ("a.py", "import glob, os\n{code}\nopen('out', 'w')"[..]),
    ("all/plugs.txt", ""),
    ("clean/BH1.csv", ""),
    ("por/BH1.csv", ""),
  ]

  with_lab(files, () => {
    for command in ["check lab", "rebuild lab out"] {
      expect missing_in(run_with("original por/plugs.csv", command)) == line
    }

    write_file("lab/por/plugs.csv", "")
    outcome = run_with("original por/plugs.csv", "rebuild lab out")
    expect outcome.exit_code == 0
      and outcome.stdout.starts_with("Original inputs:\n  clean/BH1.csv\n  por/plugs.csv\n\n")
  })
}

test "a stated original that's gone may be optional, and doesn't hold up another borehole"
    with scenarios {
  code = "import os\nfor f in os.listdir('por'): open('por/' + f); open('plots/' + f, 'w')"
  with_lab([("a.py", code), ("por/A", "")], () => {
    expect run_with("original por/B", "rebuild lab plots/A").exit_code == 0
    expect missing_in(run_with("original por/B", "rebuild lab plots/B"))
      == "por/B, which a.py:2 reads"
    outcome = run_with("original por/B\noptional a.py:2", "check lab")
    expect outcome.exit_code == 0 and outcome.stdout.ends_with("  por/B, which a.py:2 reads\n")
  })
}

test "nothing is needed for making a stated original, however far back" with scenarios {
  loop_line = each(
    "for h in sys.argv:",
    "for h in [os.path.basename(f)[:-4] for f in glob.glob('clean/*.csv')]:",
    "for h in [os.path.splitext(f)[0] for f in os.listdir('clean')]:",
  )

  code = """
    import glob, os, sys
    {loop_line}
        open(f'clean/\{h}.csv'); open(f'depth/\{h}.txt'); open(f'por/\{h}.csv', 'w')
    """

  left_over = each("raw/BH2.las", "logs/BH2/a", "clean/BH2.csv", "depth/BH2.txt")
  files = [
    (
      "clean.py",
      `h = input(); open(f"raw/{h}.las"); open(f"logs/{h}/{input()}"); open(f"clean/{h}.csv", "w")`,
    ),
    ("fix.py", "open('by_hand.txt'); open('clean/BH3.csv', 'w')"),
    ("porosity.py", code[..]),
    ("report.py", report_code),
    ("depth/BH1.txt", ""),
    ("logs/BH1/a", ""),
    ("por/BH2.csv", ""),
    ("por/BH3.csv", ""),
    ("raw/BH1.las", ""),
    (left_over, ""),
  ]

  stated = "original por/BH2.csv\noriginal por/BH3.csv"
  (exit_code, warning) = if left_over == "clean/BH2.csv" and loop_line.contains("clean") {
    (1, "\n\nOriginals that would be overwritten:\n  por/BH2.csv, which porosity.py:3 writes")
  } else {
    (0, "")
  }

  with_lab(files, () => {
    expect run_with(stated, "rebuild lab report.txt") == printed(exit_code, """
      Original inputs:
        depth/BH1.txt
        logs/BH1/a
        por/BH2.csv
        por/BH3.csv
        raw/BH1.las

      Scripts to run, in order:
        1. clean.py
        2. porosity.py
        3. report.py{warning}
      """)
  })
}

test "a stated original's would-be input is still needed for anything else" with scenarios {
  files = [
    ("porosity.py", porosity_code),
    ("report.py", "{report_code}\nopen('count.txt')"[..]),
    ("count.py", "import glob\nfor f in glob.glob('clean/*'): open(f)\nopen('count.txt', 'w')"),
    ("clean/BH1.csv", ""),
    ("clean/BH2.csv", ""),
    ("por/BH2.csv", ""),
  ]

  with_lab(files, () => {
    expect run_with("original por/BH2.csv", "rebuild lab report.txt").stdout
      .starts_with("Original inputs:\n  clean/BH1.csv\n  clean/BH2.csv\n  por/BH2.csv\n\n")
  })
}

test "neither the order of the facts nor a repeat changes an answer" (seed: u8) with scenarios {
  code = """
    h = input()
    open(f'D:/cores/clean/\{h}.csv')
    open(f'D:/cores/xrf/\{h}.txt')
    open(f'D:/cores/out/\{h}.csv', 'w')
    """

  files = [
    ("porosity.py", code),
    ("old.py", "open('por/plugs.csv', 'w')"),
    ("bin/report.py", "import glob\nfor f in glob.glob('../por/*'): open(f)\nopen('report', 'w')"),
    ("clean/BH1.csv", ""),
    ("por/plugs.csv", ""),
  ]

  var rng = random.new(seed), lines = linked_facts.map(line => Text(line))
  lines.push(linked_facts[rng.below(linked_facts.size)])
  rng.shuffle(edit lines)

  with_lab(files, () => {
    expect run_with(lines.join("\n"), "rebuild lab bin/report") == printed(1, """
      Original inputs:
        clean/BH1.csv
        por/plugs.csv

      Scripts to run, in order:
        1. porosity.py (expects D:/cores) (expects D:/cores/out)
        2. bin/report.py (run from bin)

      Missing inputs:
        por/gone.csv, which bin/report.py:2 reads
        por/lost.csv, which bin/report.py:2 reads

      Optional inputs that aren't there:
        xrf/\{h}.txt, which porosity.py:3 reads
      """)

    for command in ["scan lab", "check lab"] {
      expect run_with(lines.join("\n"), command) == run_with(linked_facts.join("\n"), command)
    }
  })
}

test "--inputs-only prints each of the plan's inputs once, and nothing else" with scenarios {
  with_lab(totals_lab, () => {
    expect run_command("rebuild lab total.csv --inputs-only")
      == printed(0, "calibration.txt\nraw/BH1.csv\nraw/BH2.csv")
    expect run_command("rebuild --inputs-only lab clean/BH2.csv")
      == printed(0, "calibration.txt\nraw/BH2.csv")
  })
}

test "a result that no script writes is its own list, if it's there" with scenarios {
  with_lab(totals_lab, () => {
    expect run_command("rebuild lab ./raw/BH1.csv --inputs-only")
      == listed(0, "raw/BH1.csv\n", "No script was found that writes raw/BH1.csv.")
    expect run_with("original clean/BH1.csv", "rebuild lab clean/BH1.csv --inputs-only")
      == listed(0, "clean/BH1.csv\n", "No script was found that writes clean/BH1.csv.")

    write_file("lab/any.py", "open(input(), 'w')")
    doubt = "Not understood:\n  any.py:1 writes a file whose name can't be worked out"
    expect run_command("rebuild lab notes.txt --inputs-only")
      == listed(1, "notes.txt\n", "No script was found that writes notes.txt.\n\n{doubt}")
    expect run_command("rebuild lab typo.txt --inputs-only")
      == listed(1, "", "No script was found that writes typo.txt.\n\n{doubt}")
  })
}

test "a listed name starts at the folder's top, and keeps its spaces and accents" with scenarios {
  code = """
    import glob
    for f in glob.glob('../core logs/*.las'):
        open(f)
    open('weights.txt')
    open('../sum.csv', 'w')
    """

  files = [
    ("bin/sum.py", code),
    ("bin/weights.txt", ""),
    ("core logs/Bjørnøya 1.las", ""),
    ("core logs/O'Neil 2.las", ""),
  ]

  with_lab(files, () => {
    expect run_command("rebuild lab sum.csv --inputs-only")
      == printed(0, "bin/weights.txt\ncore logs/Bjørnøya 1.las\ncore logs/O'Neil 2.las")
  })
}

test "a result that's made from no file has an empty list, even if it's there" with scenarios {
  with_lab([("grid.py", "open('grid.csv', 'w').write('0,0')"), (each("a", "grid.csv"), "")], () => {
    expect run_command("rebuild lab grid.csv --inputs-only") == CommandResult { exit_code: 0 }
  })
}

test "the list goes by the facts" with scenarios {
  start = "import sys\nhole = sys.argv[1]\n"
  code = start + `open(f'D:/Core Data/raw/{hole}.csv'); open(f'D:/Core Data/por/{hole}.csv', 'w')`
  old_code = start + `open(f'old/{hole}.csv'); open(f'por/{hole}.csv', 'w')`
  files = [
    ("porosity.py", code[..]),
    ("porosity_old.py", old_code[..]),
    ("report.py", "open('por/BH1.csv')\nopen('por/lab_plugs.csv')\nopen('report.txt', 'w')"),
    ("raw/BH1.csv", ""),
    ("old/BH1.csv", ""),
    ("por/lab_plugs.csv", ""),
  ]

  stated = "path D:\\Core Data = .\nretired porosity_old.py\noriginal por/lab_plugs.csv\n"
  with_lab(files, () => {
    expect run_with(stated, "rebuild lab report.txt --inputs-only")
      == printed(0, "por/lab_plugs.csv\nraw/BH1.csv")
  })
}

test "what exits with 2 prints no list" with scenarios {
  (command, word) = each(
    ("rebuild lab nothing.csv", "result"),
    ("rebuild lab raw", "result"),
    ("rebuild lab", "RESULT"),
    ("rebuild gone total.csv", "gone"),
    ("rebuild lab total.csv --facts facts.txt", "facts.txt:1"),
    ("check lab", "--inputs-only"),
    ("scan lab", "--inputs-only"),
  )

  with_lab(totals_lab, () => {
    write_file("facts.txt", "retired gone.py")
    outcome = run_command("{command} --inputs-only")
    expect outcome.exit_code == 2 and outcome.stdout == "" and outcome.stderr.contains(word)
  })
}

test "a list's problems go to standard error, and show in the exit code" with scenarios {
  (script, code, notes) = each(
    ("b.py", "open('gone'); open('b', 'w')", "Missing inputs:\n  gone, which b.py:1 reads"),
    ("b.py", "open('all', 'w'); open('b', 'w')", "Conflicts:\n  a.py:1 and b.py:1 both write all"),
    ("c.py", "open(", "Not understood:\n  c.py:1 can't be parsed: '(' was never closed"),
  )

  files = [
    ("a.py", "open('raw'); open('b'); open('all', 'w')"),
    ("b.py", "open('b', 'w')"),
    ("raw", ""),
  ]

  with_lab(files, () => {
    write_file("lab/{script}", code)
    expect run_command("rebuild lab all --inputs-only") == listed(1, "raw\n", notes)
  })
}

test "inputs that are outside the folder, or optional and gone, are only noted" with scenarios {
  with_lab(
    [("a.py", "open('raw'); open('/etc/x')\nopen('xrf')\nopen('all', 'w')"), ("raw", "")],
    () => {
      expect run_with("optional a.py:2", "rebuild lab all --inputs-only") == listed(
        0,
        "raw\n",
        """
          Inputs outside the folder, not checked:
            /etc/x, which a.py:1 reads

          Optional inputs that aren't there:
            xrf, which a.py:2 reads
          """,
      )
    },
  )
}

test "a circle gives no list, unless the user rules out feedback" with scenarios {
  files = [
    ("clean.py", `h = input(); open(f"{h}.csv"); open(f"{h}_clean.csv", "w")`),
    ("stats.py", `h = input(); open(f"{h}_clean.csv"); open(f"{h}_stats.csv", "w")`),
    ("total.py", `h = input(); open("scale"); open(f"{h}_stats.csv"); open("total.txt", "w")`),
    ("BH1.csv", ""),
    ("scale", ""),
    ("total.txt", ""),
  ]

  with_lab(files, () => {
    circle = run_command("rebuild lab total.txt").stdout
    expect circle.starts_with("There's no order")
    expect run_command("rebuild lab total.txt --inputs-only")
      == CommandResult { exit_code: 1, stderr: circle }

    expect run_command("rebuild lab total.txt --inputs-only --assume-no-feedback") == listed(
      0,
      "BH1.csv\nscale\n",
      """
        Assumed to be different files:
          stats.py:1 writes \{h}_stats.csv, and clean.py:1 reads \{h}.csv
        """,
    )
  })
}

test "a listed name keeps the characters that a report replaces" with scenarios {
  files = [("a.py", gather_code), ("raw/a\tb", ""), ("raw/a\u{1b}b", ""), ("raw/a\u{200f}b ", "")]
  with_lab(files, () => {
    expect run_command("rebuild lab all --inputs-only")
      == printed(0, "raw/a\tb\nraw/a\u{1b}b\nraw/a\u{200f}b ")
  })
}

test "a name with a line break is reported, and adds no line to the list" with scenarios {
  with_lab([("a.py", gather_code), ("raw/a", ""), (each("raw/b\nc", "raw/b\rc"), "")], () => {
    expect run_command("rebuild lab all --inputs-only") == listed(
      1,
      "raw/a\n",
      """
        Inputs left out of the list, because their names have line breaks:
          raw/b\u{fffd}c
        """,
    )
  })
}

test "the list has what the plan does, for a file that's rewritten or merged into" with scenarios {
  (code, names) = each(
    ("open('raw/all'); open('raw/all', 'w')", "raw/all"),
    ("open(f'raw/\{input()}', 'w')\nfor f in glob.glob('raw/*'): open(f)", "raw/b"),
  )

  with_lab([("a.py", "import glob\n{code}"[..]), ("raw/all", ""), ("raw/b", "")], () => {
    expect run_command("rebuild lab raw/all --inputs-only") == printed(0, names)
  })
}

test "a folder called site-packages is skipped, and the rest of its environment isn't"
    with scenarios {
  files = [
    ("venv/mine.py", "open('o.txt', 'w').write(open('raw.csv').read())"),
    ("venv/lib/python3.11/site-packages/pkg/broken.py", "def (:"),
    ("venv/lib/python3.11/site-packages/pkg/demo.py", "open('o.txt', 'w')"),
    ("raw.csv", ""),
    ("venv/pyvenv.cfg", ""),
  ]

  with_lab(files, () => {
    outcome = run_command("rebuild lab o.txt")
    expect outcome == printed(0, """
      Original inputs:
        raw.csv

      Scripts to run, in order:
        1. venv/mine.py
      """)
  })
}

test "a step that would overwrite a stated original is reported, whichever borehole is wanted"
    with scenarios {
  script = """
    import os
    for f in os.listdir('raw'):
        open('por/' + f, 'w').write(open('raw/' + f).read())
    """

  files = [
    ("a.py", script),
    ("b.py", "open('o.txt', 'w').write(open('por/BH1.csv').read() + open('por/plugs.csv').read())"),
    ("raw/BH1.csv", ""),
    ("raw/BH2.csv", ""),
    ("por/BH1.csv", ""),
    ("por/plugs.csv", ""),
  ]

  with_lab(files, () => {
    outcome = run_with("original por/BH1.csv\noriginal por/plugs.csv", "rebuild lab por/BH2.csv")
    expect outcome == printed(1, """
      Original inputs:
        raw/BH2.csv

      Scripts to run, in order:
        1. a.py

      Originals that would be overwritten:
        por/BH1.csv, which a.py:3 writes
      """)
  })
}

test "check reports a stated original that a range would overwrite" with scenarios {
  script = """
    for n in range(1, 3):
        text = open(f'raw/BH\{n}.csv').read()
        open(f'por/BH\{n}.csv', 'w').write(text)
    """

  files = [
    ("a.py", script),
    ("b.py", "open('o.txt', 'w').write(open('por/BH1.csv').read() + open('por/BH7.csv').read())"),
    ("raw/BH1.csv", ""),
    ("por/BH1.csv", ""),
    ("por/BH2.csv", ""),
    ("por/BH7.csv", ""),
    ("o.txt", ""),
  ]

  with_lab(files, () => {
    outcome = run_with("original por/BH1.csv\noriginal por/BH7.csv", "check lab")
    expect outcome == printed(1, """
      Missing inputs:
        raw/BH2.csv, which a.py:2 reads

      Originals that would be overwritten:
        por/BH1.csv, which a.py:3 writes
      """)
  })
}

test "overwritten originals are sorted, and a plan only has its own steps'" with scenarios {
  twice = "for n in range(1, 4): " + `open(f"por/{n}", "w")` + "\n"
  files = [
    ("a.py", "{twice}{twice}open('a', 'w')"[..]),
    ("b.py", `[open(f"por/{n}", "a") for n in range(2)]`),
    ("c.py", `import os; [open("por/" + f.strip(), "w") for f in os.listdir("raw")]`),
    ("d.py", "open('por/1'); open('por/2'); open('por/3')"),
    ("por/1", ""),
    ("por/2", ""),
  ]

  stated = "original por/2\noriginal por/1\noriginal por/3"
  with_lab(files, () => {
    expect run_with(stated, "check lab").stdout.contains("""
      Missing inputs:
        por/3, which d.py:1 reads

      Originals that would be overwritten:
        por/1, which a.py:1 writes
        por/1, which a.py:2 writes
        por/1, which b.py:1 writes
        por/2, which a.py:1 writes
        por/2, which a.py:2 writes

      Not understood:
        c.py:1 may overwrite por/1, since its boreholes can't be worked out
        c.py:1 may overwrite por/2, since its boreholes can't be worked out
      """)

    expect run_with(stated, "rebuild lab a --inputs-only") == listed(
      1,
      "",
      """
        Originals that would be overwritten:
          por/1, which a.py:1 writes
          por/1, which a.py:2 writes
          por/2, which a.py:1 writes
          por/2, which a.py:2 writes
        """,
    )
  })
}
