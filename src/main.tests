// These tests run the real main, and the real Python, on a simulated machine. The tests of each
// group of rules are in tests/, and use these helpers.
import server/scenarios { CommandResult, run_command, write_file }

// Runs a test's commands with these files in the folder lab.
pub fn with_lab(files: [(Str, Str)], scene: fn()) {
  scenarios.run(main, autostart: false, () => {
    for (name, text) in files { write_file("lab/{name}", text) }
    scene()
  })
}

pub fn printed(exit_code: Int, text: Str) -> CommandResult {
  CommandResult { exit_code, stdout: "{text}\n" }
}

pub fn listed(exit_code: Int, names: Str, notes: Str) -> CommandResult {
  CommandResult { exit_code, stdout: names, stderr: "{notes}\n" }
}

// Runs a command on the folder lab, with these facts.
pub fn run_with(stated: Str, command: Str) -> CommandResult {
  write_file("facts.txt", stated)
  run_command("{command} --facts facts.txt")
}

pub fn refused(message: Str) -> CommandResult {
  CommandResult { exit_code: 2, stderr: "lineage: facts.txt:{message}\n" }
}

test "scan lists each script's reads and writes" with scenarios {
  files = [
    (
      "clean.py",
      "hole = input()\nopen('raw/' + hole + '.csv')\nopen('clean/' + hole + '.csv', 'w')",
    ),
    ("plot.py", "open('clean/BH1.csv'); open('/www/BH1.png', 'w')"),
    ("old/broken.py", "x = 1\nopen("),
    (".venv/site.py", "open('never.txt')"),
    ("raw/BH1.csv", ""),
  ]

  with_lab(files, () => {
    expect run_command("scan lab") == printed(1, """
      clean.py:
        reads raw/\{hole}.csv (line 2, 1 file)
        writes clean/\{hole}.csv (line 3, 0 files)

      plot.py:
        reads clean/BH1.csv (line 1, 0 files) from clean.py
        writes /www/BH1.png (line 1, outside the folder)

      Not understood:
        old/broken.py:2 can't be parsed: '(' was never closed
      """)
  })
}

test "a name can't add lines to a report" with scenarios {
  with_lab([("a.py", `open("x\ny\x1b")`)], () => {
    expect run_command("scan lab")
      == printed(0, "a.py:\n  reads x\u{fffd}y\u{fffd} (line 1, 0 files)")
  })
}

test "a folder that isn't there, or a wrong command line, exits with 2" with scenarios {
  with_lab([], () => {
    expect run_command("scan x")
      == CommandResult { exit_code: 2, stderr: "lineage: \"x\": no such file or folder\n" }
    expect run_command("scan").exit_code == 2
    expect run_command("--help").stdout.contains("usage")
  })
}

test "check compares the scripts with the files that are there" with scenarios {
  files = [
    (
      "a.py",
      `h = input(); open(f"raw/{h}/{h}.csv"); open("/etc/x"); open("out", "w"); open("out", "a")`,
    ),
    ("raw/BH1/BH2.csv", ""),
    ("out", ""),
  ]

  with_lab(files, () => {
    unused = "Files that no script uses:\n  raw/BH1/BH2.csv"
    expect run_command("check lab")
      == printed(1, "Missing inputs:\n  raw/\{h}/\{h}.csv, which a.py:1 reads\n\n{unused}")
    write_file("lab/raw/BH1/BH1.csv", "")
    expect run_command("check lab") == printed(0, "No problems were found.\n\n{unused}")
  })
}

test "a folder called site-packages is skipped, and the rest of its environment isn't"
    with scenarios {
  files = [
    ("venv/mine.py", "open('o.txt', 'w').write(open('raw.csv').read())"),
    ("venv/lib/python3.11/site-packages/pkg/broken.py", "def (:"),
    ("venv/lib/python3.11/site-packages/pkg/demo.py", "open('o.txt', 'w')"),
    ("raw.csv", ""),
    ("venv/pyvenv.cfg", ""),
  ]

  with_lab(files, () => {
    outcome = run_command("rebuild lab o.txt")
    expect outcome == printed(0, """
      Original inputs:
        raw.csv

      Scripts to run, in order:
        1. venv/mine.py
      """)
  })
}

test "scan counts only the files that have one text for a repeated blank" with scenarios {
  files = [
    ("a.py", `h = input(); open(f"raw/{h}/{h}.csv"); open(f"clean/{h}/{h}.csv", "w")`),
    ("b.py", "open('clean/BH1/BH1.csv')\nopen('clean/BH1/BH2.csv')"),
    ("raw/BH1/BH1.csv", ""),
    ("raw/BH1/BH2.csv", ""),
    ("clean/BH1/BH2.csv", ""),
  ]

  with_lab(files, () => {
    expect run_command("scan lab") == printed(0, """
      a.py:
        reads raw/\{h}/\{h}.csv (line 1, 1 file)
        writes clean/\{h}/\{h}.csv (line 1, 0 files)

      b.py:
        reads clean/BH1/BH1.csv (line 1, 0 files) from a.py
        reads clean/BH1/BH2.csv (line 2, 1 file)
      """)
  })
}
