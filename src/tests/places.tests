// The folder that a script runs from, absolute names and old paths.
import server/scenarios { run_command, write_file }
import ../main { printed, refused, run_with, with_lab }
import ./labs { doubts_in }

test "a subfolder's script that would climb out of the folder runs from its own" with scenarios {
  clean_code = """
    text = open("cal.txt").read()
    text += open("../raw/a.csv").read()
    open("../clean/a.csv", "w").write(text)
    """

  plot_code = """
    open("p.txt", "w").write(open("clean/a.csv").read())
    """

  files = [
    ("bin/clean.py", clean_code),
    ("bin/plot.py", plot_code),
    ("bin/cal.txt", ""),
    ("cal.txt", ""),
    ("raw/a.csv", ""),
    ("clean/a.csv", ""),
  ]

  with_lab(files, () => {
    expect run_command("rebuild lab p.txt") == printed(0, """
      Original inputs:
        bin/cal.txt
        raw/a.csv

      Scripts to run, in order:
        1. bin/clean.py (run from bin)
        2. bin/plot.py
      """)
  })
}

test "a script runs from the folder that's stated, whatever the guess would be" with scenarios {
  files = [("bin/a.py", "open('../in.csv'); open('out.csv', 'w')"), ("data/in.csv", "")]
  with_lab(files, () => {
    expect run_with("runs-from bin/a.py = data/new", "rebuild lab data/new/out.csv")
      == printed(0, """
        Original inputs:
          data/in.csv

        Scripts to run, in order:
          1. bin/a.py (run from data/new)
        """)

    expect run_with("runs-from bin/a.py = .", "rebuild lab out.csv") == printed(0, """
      Inputs outside the folder, not checked:
        ../in.csv, which bin/a.py:1 reads

      Scripts to run, in order:
        1. bin/a.py
      """)

    expect run_with("runs-from a.py = bin", "scan lab")
      == refused("1: the folder has no script called a.py")
  })
}

test "an absolute write that may be of a file that's read by its relative name is reported"
    with scenarios {
  clean_code = """
    open(r"D:\\cores\\clean\\a.csv", "w").write(open("raw/a.csv").read())
    open(r"D:\\scratch\\log.txt", "w").write("done")
    """

  plot_code = """
    open("p.txt", "w").write(open("clean/a.csv").read())
    """

  files = [("clean.py", clean_code), ("plot.py", plot_code), ("raw/a.csv", ""), ("clean/a.csv", "")]

  with_lab(files, () => {
    expect run_command("rebuild lab p.txt") == printed(1, """
      Original inputs:
        clean/a.csv

      Scripts to run, in order:
        1. plot.py

      Not understood:
        clean.py:1 writes D:/cores/clean/a.csv, which may be inside the folder
      """)
  })
}

test "a name under an old path is the name inside, for searches and lost files too" with scenarios {
  clean_code = """
    import glob, os
    BASE = r'D:\\Core Data'
    for p in glob.glob(os.path.join(BASE, 'raw', '*.las')):
        h = os.path.basename(p)[:-4]
        open(p).read()
        open(os.path.join(BASE, 'depth', h + '.txt')).read()
        open(os.path.join(BASE, 'clean', h + '.csv'), 'w')
    """

  files = [
    ("clean.py", clean_code),
    ("total.py", "import glob\nfor p in glob.glob('clean/*.csv'): open(p)\nopen('total.csv', 'w')"),
    ("raw/BH1.las", ""),
    ("raw/BH2.las", ""),
    ("depth/BH1.txt", ""),
    ("clean/BH1.csv", ""),
  ]

  stated = "# The old lab computer\r\n\r\npath D:\\Core Data = .\r\n"
  with_lab(files, () => {
    expect run_with(stated, "rebuild lab total.csv") == printed(1, """
      Original inputs:
        depth/BH1.txt
        raw/BH1.las
        raw/BH2.las

      Scripts to run, in order:
        1. clean.py (expects D:/Core Data)
        2. total.py

      Missing inputs:
        depth/BH2.txt, which clean.py:6 reads
      """)
  })
}

test "only whole folder names match an old path, and the longest match wins" with scenarios {
  files = [
    (
      "a.py",
      "open('D:/cores2/k.txt')\nopen('D:/cores/raw/a.csv')\nopen('D:/cores/out/sum.csv', 'w')",
    ),
    ("b.py", "open('results/sum.csv').read()\nopen('plot.png', 'wb')"),
    ("raw/a.csv", ""),
  ]

  with_lab(files, () => {
    expect run_with("path D:\\cores = .\npath D:\\cores\\out = results\n", "scan lab")
      == printed(0, """
        a.py:
          reads D:/cores2/k.txt (line 1, outside the folder)
          reads raw/a.csv (line 2, 1 file)
          writes results/sum.csv (line 3, 0 files)

        b.py:
          reads results/sum.csv (line 1, 0 files) from a.py
          writes plot.png (line 2, 0 files)
        """)

    expect run_with("path D:/core = .", "scan lab") == refused("1: no script uses D:/core")
    expect run_with("path D:/cores/raw = a\npath D:/cores = b\npath D:/cores/out = c", "scan lab")
      == refused("2: no script uses D:/cores")
    expect run_with("path D:/cores = .\nretired a.py", "scan lab").exit_code == 0
  })
}

test "a step gives each old path that its script expects" with scenarios {
  code = """
    import os
    open('/in.csv'); open('a.csv')
    os.chdir('D:/cores')
    open('../k.txt'); open('out/sum.csv', 'w'); convert('out/b.csv')
    """

  stated = "path D:/cores/out = out\nruns-from a.py = bin\npath D:/cores = old\npath / = root"
  with_lab([("a.py", code), ("root/in.csv", ""), ("bin/a.csv", "")], () => {
    expect run_with(stated, "rebuild lab out/sum.csv") == printed(1, """
      Original inputs:
        bin/a.csv
        root/in.csv

      Inputs outside the folder, not checked:
        D:/k.txt, which a.py:4 reads

      Scripts to run, in order:
        1. a.py (run from bin) (expects /) (expects D:/cores) (expects D:/cores/out)

      Not understood:
        a.py:4 passes out/b.csv to convert, which may read or write it
      """)
  })
}

test "a name that may be under an old path is reported, if that may hide a link" with scenarios {
  (code, doubt) = each(
    (
      `open(f"D:/{input()}/a.csv", "w")`,
      `b.py:1 uses D:/{input}/a.csv, which may be under D:/cores`,
    ),
    (`open(f"D:/cores{input()}/a.csv")`, ""),
    (`open(f"D:/{input()}/b.csv")`, ""),
    (`open(f"{input()}/a.csv")`, ""),
    (
      `open(f"{input()}/cores/a.csv")`,
      `b.py:1 uses {input/}cores/a.csv, which may be under D:/cores`,
    ),
    (
      `import glob; print(glob.glob("D:/*/*.csv"))`,
      `b.py uses D:/{*}/{*#2}.csv, which may be under D:/cores`,
    ),
  )

  with_lab([("a.py", "open('D:/cores/a.csv', 'w')"), ("b.py", code), ("b.csv", "")], () => {
    expect doubts_in(run_with("path D:/cores = .", "scan lab")) == doubt
  })
}

test "a name that may be under a longer path is reported, if that may hide a file" with scenarios {
  files = [
    (
      "a.py",
      "import glob\nfor f in glob.glob('D:/cores/*/*.csv'): open(f)\nopen('D:/cores/x/a.txt')",
    ),
    ("raw/a.csv", ""),
    ("more/x/a.txt", ""),
    ("x2/b.csv", ""),
  ]

  with_lab(files, () => {
    stated = "path D:/cores = .\npath D:/cores/x ="
    expect doubts_in(run_with("{stated} x2", "check lab")) == ""
    expect doubts_in(run_with("{stated} more/x", "check lab")) == ""
    write_file("lab/more/x/b.csv", "")
    expect doubts_in(run_with("{stated} more/x", "check lab"))
      == `a.py:2 uses D:/cores/{*}/{*#2}.csv, which may be under D:/cores/x`
  })
}
