// A plan's inputs and its steps.
import server/scenarios { run_command, write_file }
import ../main { printed, with_lab }
import ./labs { pipeline }

test "rebuild lists only the result's own inputs, and its scripts in order" with scenarios {
  with_lab(pipeline, () => {
    expect run_command("rebuild lab ./plots//BH2.png") == printed(0, """
      Original inputs:
        raw/BH2/BH2.csv
        scale.txt

      Inputs outside the folder, not checked:
        /etc/style, which b_plot.py:1 reads

      Scripts to run, in order:
        1. c_clean.py
        2. b_plot.py
      """)
  })
}

test "a summary needs every borehole, even one whose raw file has been lost" with scenarios {
  with_lab(pipeline, () => {
    plan = """
      Original inputs:
        raw/BH1/BH1.csv
        raw/BH2/BH2.csv
        scale.txt

      Scripts to run, in order:
        1. c_clean.py
        2. a_summary.py
      """

    expect run_command("rebuild lab summary.csv") == printed(0, plan)
    write_file("lab/clean/BH1.csv", "")
    write_file("lab/clean/BH3.csv", "")
    expect run_command("rebuild lab summary.csv")
      == printed(1, "{plan}\n\nMissing inputs:\n  raw/BH3/BH3.csv, which c_clean.py:1 reads")
  })
}

test "a result that no script writes" with scenarios {
  with_lab(pipeline, () => {
    expect run_command("rebuild lab scale.txt")
      == printed(0, "No script was found that writes scale.txt.")
    expect run_command("rebuild lab typo.txt").exit_code == 2
    write_file("lab/any.py", "open(input(), 'w')")
    expect run_command("rebuild lab typo.txt") == printed(1, """
      No script was found that writes typo.txt.

      Not understood:
        any.py:1 writes a file whose name can't be worked out
      """)
  })
}

test "the fallback after a dict's get is an input" with scenarios {
  script = """
    import os
    SPECIAL = \{'BH2': 'cal_bh2.txt'}
    text = ''
    for hole in os.listdir('raw'):
        cal = SPECIAL.get(hole)
        if cal is None:
            cal = 'cal.txt'
        text += open(cal).read() + open(f'raw/\{hole}/a.csv').read()
    open('all.txt', 'w').write(text)
    """

  files = [
    ("a.py", script),
    ("cal.txt", ""),
    ("cal_bh2.txt", ""),
    ("raw/BH1/a.csv", ""),
    ("raw/BH2/a.csv", ""),
  ]

  with_lab(files, () => {
    outcome = run_command("rebuild lab all.txt")
    expect outcome == printed(0, """
      Original inputs:
        cal.txt
        cal_bh2.txt
        raw/BH1/a.csv
        raw/BH2/a.csv

      Scripts to run, in order:
        1. a.py
      """)
  })
}
