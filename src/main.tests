// These tests run the real main, and the real Python, on a simulated machine.
import server/scenarios { CommandResult, run_command, write_file }

// Runs a test's commands with these files in the folder lab.
fn with_lab(files: [(Str, Str)], scene: fn()) {
  scenarios.run(main, autostart: false, () => {
    for (name, text) in files { write_file("lab/{name}", text) }
    scene()
  })
}

fn printed(exit_code: Int, text: Str) -> CommandResult {
  CommandResult { exit_code, stdout: "{text}\n" }
}

test "scan lists each script's reads and writes" with scenarios {
  files = [
    (
      "clean.py",
      "hole = input()\nopen('raw/' + hole + '.csv')\nopen('clean/' + hole + '.csv', 'w')",
    ),
    ("plot.py", "open('clean/BH1.csv'); open('/www/BH1.png', 'w')"),
    ("old/broken.py", "x = 1\nopen("),
    (".venv/site.py", "open('never.txt')"),
    ("raw/BH1.csv", ""),
  ]

  with_lab(files, () => {
    expect run_command("scan lab") == printed(1, """
      clean.py:
        reads raw/\{hole}.csv (line 2, 1 file)
        writes clean/\{hole}.csv (line 3, 0 files)

      plot.py:
        reads clean/BH1.csv (line 1, 0 files) from clean.py
        writes /www/BH1.png (line 1, outside the folder)

      Not understood:
        old/broken.py:2 can't be parsed: '(' was never closed
      """)
  })
}

test "a name can't add lines to a report" with scenarios {
  with_lab([("a.py", `open("x\ny\x1b")`)], () => {
    expect run_command("scan lab")
      == printed(0, "a.py:\n  reads x\u{fffd}y\u{fffd} (line 1, 0 files)")
  })
}

test "a folder that isn't there, or a wrong command line, exits with 2" with scenarios {
  with_lab([], () => {
    expect run_command("scan x")
      == CommandResult { exit_code: 2, stderr: "lineage: \"x\": no such file or folder\n" }
    expect run_command("scan").exit_code == 2
    expect run_command("--help").stdout.contains("usage")
  })
}

test "check reports scripts that may write the same file" with scenarios {
  files = [
    (
      "a.py",
      `h = input(); open(f"out/{h}.csv", "w"); open("log.txt", "a"); open(f"cores/{h}/{h}.png", "w")`,
    ),
    (
      "b.py",
      `open("out/BH%d.csv" % input(), "w"); open("log.txt", "a"); open("cores/BH1/BH2.png", "w")`,
    ),
    ("out/BH7.csv", ""),
    ("log.txt", ""),
  ]

  with_lab(files, () => {
    expect run_command("check lab") == printed(1, """
      Conflicts:
        a.py:1 and b.py:1 may both write out/BH7.csv, as out/\{h}.csv and out/BH\{input:d}.csv
        a.py:1 and b.py:1 both write log.txt

      Outputs that aren't there:
        cores/\{h}/\{h}.png, which a.py:1 writes
        cores/BH1/BH2.png, which b.py:1 writes
      """)
  })
}

test "check compares the scripts with the files that are there" with scenarios {
  files = [
    (
      "a.py",
      `h = input(); open(f"raw/{h}/{h}.csv"); open("/etc/x"); open("out", "w"); open("out", "a")`,
    ),
    ("raw/BH1/BH2.csv", ""),
    ("out", ""),
  ]

  with_lab(files, () => {
    unused = "Files that no script uses:\n  raw/BH1/BH2.csv"
    expect run_command("check lab")
      == printed(1, "Missing inputs:\n  raw/\{h}/\{h}.csv, which a.py:1 reads\n\n{unused}")
    write_file("lab/raw/BH1/BH1.csv", "")
    expect run_command("check lab") == printed(0, "No problems were found.\n\n{unused}")
  })
}
