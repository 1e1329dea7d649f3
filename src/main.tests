// These tests run the real main, and the real Python, on a simulated machine.
import server/scenarios { CommandResult, run_command, write_file }

// Runs a test's commands with these files in the folder lab.
fn with_lab(files: [(Str, Str)], scene: fn()) {
  scenarios.run(main, autostart: false, () => {
    for (name, text) in files { write_file("lab/{name}", text) }
    scene()
  })
}

fn printed(exit_code: Int, text: Str) -> CommandResult {
  CommandResult { exit_code, stdout: "{text}\n" }
}

test "scan lists each script's reads and writes" with scenarios {
  files = [
    (
      "clean.py",
      "hole = input()\nopen('raw/' + hole + '.csv')\nopen('clean/' + hole + '.csv', 'w')",
    ),
    ("old/broken.py", "x = 1\nopen("),
    (".venv/site.py", "open('never.txt')"),
    ("raw/BH1.csv", ""),
  ]

  with_lab(files, () => {
    expect run_command("scan lab") == printed(1, """
      clean.py:
        reads raw/\{hole}.csv (line 2)
        writes clean/\{hole}.csv (line 3)

      Not understood:
        old/broken.py:2 can't be parsed: '(' was never closed
      """)
  })
}

test "a name can't add lines to a report" with scenarios {
  with_lab([("a.py", `open("x\ny\x1b")`)], () => {
    expect run_command("scan lab") == printed(0, "a.py:\n  reads x\u{fffd}y\u{fffd} (line 1)")
  })
}

test "a folder that isn't there, or a wrong command line, exits with 2" with scenarios {
  with_lab([], () => {
    expect run_command("scan x")
      == CommandResult { exit_code: 2, stderr: "lineage: \"x\": no such file or folder\n" }
    expect run_command("scan").exit_code == 2
    expect run_command("--help").stdout.contains("usage")
  })
}
