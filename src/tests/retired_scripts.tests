// Scripts that are stated never to be run.
import server/scenarios { run_command, write_file }
import ../main { printed, run_with, with_lab }
import ./labs { doubts_in }

test "a retired script is left out, but a script that imports it gets what it does" with scenarios {
  old_code = """
    def load():
        return open('cal.txt').read()
    if __name__ == '__main__':
        open('old.csv').read()
        open('clean.csv', 'w')
        open('tops.csv', 'w')
    """

  new_code = """
    from clean_old import load
    load()
    open('raw.csv').read()
    open('tops.csv').read()
    open('clean.csv', 'w')
    """

  files = [
    ("clean_old.py", old_code),
    ("clean.py", new_code),
    ("broken.py", "def (:\n"),
    ("cal.txt", ""),
    ("raw.csv", ""),
  ]

  stated = "retired clean_old.py\nretired broken.py\n"
  with_lab(files, () => {
    expect run_with(stated, "check lab") == printed(1, """
      Missing inputs:
        tops.csv, which clean.py:4 reads

      Outputs that aren't there:
        clean.csv, which clean.py:5 writes
      """)

    write_file("lab/tops.csv", "")
    expect run_with(stated, "rebuild lab clean.csv") == printed(0, """
      Original inputs:
        cal.txt
        raw.csv
        tops.csv

      Scripts to run, in order:
        1. clean.py
      """)
  })
}

test "a retired script casts no doubt on the others" with scenarios {
  new_code = """
    import os
    for f in os.listdir('raw'): open('depth/' + f[:-4])
    open('D:/cores/sum.csv', 'w')
    """

  files = [
    ("old.py", "open('sum.csv'); open('raw/notes.html', 'w')"),
    ("new.py", new_code),
    ("raw/BH1.csv", ""),
  ]

  with_lab(files, () => {
    expect doubts_in(run_command("scan lab")).lines().size == 2
    expect run_with("retired old.py", "scan lab").exit_code == 0
  })
}
