// Reads that are stated to do without their files.
import server/scenarios { run_command }
import ../main { printed, refused, run_with, with_lab }

const xrf_code = """
  import glob, os
  for p in glob.glob('raw/*.csv'):
      h = os.path.basename(p)[:-4]
      open(p).read()
      if os.path.exists(f'xrf/\{h}.txt'):
          open(f'xrf/\{h}.txt').read()
  open('all.csv', 'w')
  """

test "an optional input that isn't there is no problem" with scenarios {
  files = [
    ("site_a/join.py", xrf_code),
    ("site_a/raw/BH1.csv", ""),
    ("site_a/raw/BH2.csv", ""),
    ("site_a/xrf/BH1.txt", ""),
  ]

  stated = "optional site_a/join.py:6\nruns-from site_a/join.py = site_a\n"
  with_lab(files, () => {
    expect run_with(stated, "rebuild lab site_a/all.csv") == printed(0, """
      Original inputs:
        site_a/raw/BH1.csv
        site_a/raw/BH2.csv
        site_a/xrf/BH1.txt

      Scripts to run, in order:
        1. site_a/join.py (run from site_a)

      Optional inputs that aren't there:
        site_a/xrf/BH2.txt, which site_a/join.py:6 reads
      """)
  })
}

test "another script still misses a file that's optional for one" with scenarios {
  files = [
    ("join.py", xrf_code),
    ("plot.py", "open('xrf/BH2.txt').read()\nopen('plot.png', 'wb')\n"),
    ("raw/BH1.csv", ""),
    ("raw/BH2.csv", ""),
    ("xrf/BH1.txt", ""),
    ("all.csv", ""),
  ]

  with_lab(files, () => {
    expect run_with("optional join.py:6\n", "check lab") == printed(1, """
      Missing inputs:
        xrf/BH2.txt, which plot.py:1 reads

      Outputs that aren't there:
        plot.png, which plot.py:2 writes

      Optional inputs that aren't there:
        xrf/BH2.txt, which join.py:6 reads
      """)

    expect run_with("optional join.py:6\n\noptional join.py:3\nretired gone.py\n", "check lab")
      == refused("3: join.py has no read on line 3")
    expect run_with("optional join.py:7", "check lab")
      == refused("1: join.py has no read on line 7")
    expect run_with("optional join.py:6\nretired join.py", "scan lab").exit_code == 0
  })
}

test "another line of the same script still misses the file too" with scenarios {
  with_lab([("a.py", "open('x.txt')\nopen('x.txt')")], () => {
    expect run_with("optional a.py:1", "check lab") == printed(1, """
      Missing inputs:
        x.txt, which a.py:2 reads

      Optional inputs that aren't there:
        x.txt, which a.py:1 reads
      """)

    expect run_with("optional a.py:2", "check lab") == run_command("check lab")
    expect run_with("optional a.py:2\noptional a.py:1", "check lab") == printed(0, """
      No problems were found.

      Optional inputs that aren't there:
        x.txt, which a.py:1 reads
      """)
  })
}

test "a borehole that only gets to the optional one of two reads isn't missed" with scenarios {
  code = """
    import os
    for f in os.listdir('raw'):
        h = os.path.splitext(f)[0]
        if f.endswith('.las'): open(f'cal/\{h}.txt')
        else: open(f'cal/\{h}.txt')
    """

  with_lab([("a.py", code), ("raw/A.las", ""), ("raw/B.csv", ""), ("cal/A.txt", "")], () => {
    outcome = run_with("optional a.py:5", "check lab")
    expect outcome.exit_code == 0
      and outcome.stdout.ends_with("there:\n  cal/B.txt, which a.py:5 reads\n")
  })
}

test "an optional input's producer is in the plan, and still misses its own" with scenarios {
  files = [
    ("a.py", "open('x.txt'); open('y.txt')\nopen('out', 'w'); convert('a.csv')"),
    ("b.py", "open('raw.txt'); open('x.txt', 'w')"),
  ]

  with_lab(files, () => {
    expect run_with("optional a.py:1", "rebuild lab out") == printed(1, """
      Scripts to run, in order:
        1. b.py
        2. a.py

      Missing inputs:
        raw.txt, which b.py:1 reads

      Not understood:
        a.py:2 passes a.csv to convert, which may read or write it

      Optional inputs that aren't there:
        y.txt, which a.py:1 reads
      """)
  })
}
