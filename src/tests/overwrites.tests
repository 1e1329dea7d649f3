// Stated originals that a script would overwrite.
import server/scenarios
import ../main { listed, printed, run_with, with_lab }

test "a step that would overwrite a stated original is reported, whichever borehole is wanted"
    with scenarios {
  script = """
    import os
    for f in os.listdir('raw'):
        open('por/' + f, 'w').write(open('raw/' + f).read())
    """

  files = [
    ("a.py", script),
    ("b.py", "open('o.txt', 'w').write(open('por/BH1.csv').read() + open('por/plugs.csv').read())"),
    ("raw/BH1.csv", ""),
    ("raw/BH2.csv", ""),
    ("por/BH1.csv", ""),
    ("por/plugs.csv", ""),
  ]

  with_lab(files, () => {
    outcome = run_with("original por/BH1.csv\noriginal por/plugs.csv", "rebuild lab por/BH2.csv")
    expect outcome == printed(1, """
      Original inputs:
        raw/BH2.csv

      Scripts to run, in order:
        1. a.py

      Originals that would be overwritten:
        por/BH1.csv, which a.py:3 writes
      """)
  })
}

test "check reports a stated original that a range would overwrite" with scenarios {
  script = """
    for n in range(1, 3):
        text = open(f'raw/BH\{n}.csv').read()
        open(f'por/BH\{n}.csv', 'w').write(text)
    """

  files = [
    ("a.py", script),
    ("b.py", "open('o.txt', 'w').write(open('por/BH1.csv').read() + open('por/BH7.csv').read())"),
    ("raw/BH1.csv", ""),
    ("por/BH1.csv", ""),
    ("por/BH2.csv", ""),
    ("por/BH7.csv", ""),
    ("o.txt", ""),
  ]

  with_lab(files, () => {
    outcome = run_with("original por/BH1.csv\noriginal por/BH7.csv", "check lab")
    expect outcome == printed(1, """
      Missing inputs:
        raw/BH2.csv, which a.py:2 reads

      Originals that would be overwritten:
        por/BH1.csv, which a.py:3 writes
      """)
  })
}

test "overwritten originals are sorted, and a plan only has its own steps'" with scenarios {
  twice = "for n in range(1, 4): " + `open(f"por/{n}", "w")` + "\n"
  files = [
    ("a.py", "{twice}{twice}open('a', 'w')"[..]),
    ("b.py", `[open(f"por/{n}", "a") for n in range(2)]`),
    ("c.py", `import os; [open("por/" + f.strip(), "w") for f in os.listdir("raw")]`),
    ("d.py", "open('por/1'); open('por/2'); open('por/3')"),
    ("por/1", ""),
    ("por/2", ""),
  ]

  stated = "original por/2\noriginal por/1\noriginal por/3"
  with_lab(files, () => {
    expect run_with(stated, "check lab").stdout.contains("""
      Missing inputs:
        por/3, which d.py:1 reads

      Originals that would be overwritten:
        por/1, which a.py:1 writes
        por/1, which a.py:2 writes
        por/1, which b.py:1 writes
        por/2, which a.py:1 writes
        por/2, which a.py:2 writes

      Not understood:
        c.py:1 may overwrite por/1, since its boreholes can't be worked out
        c.py:1 may overwrite por/2, since its boreholes can't be worked out
      """)

    expect run_with(stated, "rebuild lab a --inputs-only") == listed(
      1,
      "",
      """
        Originals that would be overwritten:
          por/1, which a.py:1 writes
          por/1, which a.py:2 writes
          por/2, which a.py:1 writes
          por/2, which a.py:2 writes
        """,
    )
  })
}

test "a write whose boreholes can't be worked out may overwrite an original" with scenarios {
  script = """
    import os
    for f in os.listdir('raw'):
        hole = f.split('_')[0]
        open(f'por/\{hole}.csv', 'w').write(open('raw/' + f).read())
    """

  files = [
    ("a.py", script),
    ("b.py", "print(open('por/BH1.csv').read())"),
    ("raw/BH1_a.csv", ""),
    ("por/BH1.csv", ""),
  ]

  with_lab(files, () => {
    expect run_with("original por/BH1.csv", "check lab") == printed(1, """
      Not understood:
        a.py:4 may overwrite por/BH1.csv, since its boreholes can't be worked out

      Outputs that aren't there:
        por/\{hole}.csv, which a.py:4 writes
      """)
  })
}
