// Scripts that may write the same file.
import server/scenarios { run_command, write_file }
import ../main { printed, with_lab }
import ./labs { asks, lost_for, pipeline, with_depths }

test "check reports scripts that may write the same file" with scenarios {
  files = [
    (
      "a.py",
      `h = input(); open(f"out/{h}.csv", "w"); open("log.txt", "a"); open(f"cores/{h}/{h}.png", "w")`,
    ),
    (
      "b.py",
      `open("out/BH%d.csv" % input(), "w"); open("log.txt", "a"); open("cores/BH1/BH2.png", "w")`,
    ),
    ("out/BH7.csv", ""),
    ("log.txt", ""),
  ]

  with_lab(files, () => {
    expect run_command("check lab") == printed(1, """
      Conflicts:
        a.py:1 and b.py:1 may both write out/BH7.csv, as out/\{h}.csv and out/BH\{input:d}.csv
        a.py:1 and b.py:1 both write log.txt

      Outputs that aren't there:
        cores/\{h}/\{h}.png, which a.py:1 writes
        cores/BH1/BH2.png, which b.py:1 writes
      """)
  })
}

test "a plan reports the conflicts that it depends on, and no others" with scenarios {
  with_lab(pipeline, () => {
    write_file("lab/patch.py", "open('clean/BH1.csv', 'w')")
    expect run_command("rebuild lab plots/BH2.png").exit_code == 0
    expect run_command("rebuild lab clean/BH1.csv") == printed(1, """
      Original inputs:
        raw/BH1/BH1.csv
        scale.txt

      Scripts to run, in order:
        1. c_clean.py
        2. patch.py

      Conflicts:
        c_clean.py:1 and patch.py:1 may both write clean/BH1.csv, as clean/\{h}.csv and clean/BH1.csv
      """)
  })
}

test "a file that two scripts may write needs what it does when it's asked for alone" {
  codes = [
    with_depths,
    asks + `open(f"old/{h}"); open(f"depth/{h}", "w")`,
    asks + `open(f"new/{h}"); open(f"depth/{h}", "w")`,
  ]

  expect lost_for(each("all", "depth/A"), codes, "raw/A.csv old/A new/B") == ["new/A"]
}

test "a Python 2 script that's in conflict is in the plan too, with its own inputs" with scenarios {
  files = [
    ("a.py", "open('o.txt', 'w').write(open('clean.csv').read())"),
    ("new.py", "open('clean.csv', 'w').write(open('raw.csv').read())"),
    ("old.py", "print 'cleaning'\nopen('D:/cores/cal.txt')\nopen('clean.csv', 'w')"),
    ("raw.csv", ""),
  ]

  with_lab(files, () => {
    expect run_command("rebuild lab o.txt") == printed(1, """
      Original inputs:
        raw.csv

      Inputs outside the folder, not checked:
        D:/cores/cal.txt, which old.py:2 reads

      Scripts to run, in order:
        1. new.py
        2. old.py
        3. a.py

      Conflicts:
        new.py:1 and old.py:3 both write clean.csv
      """)
  })
}
