// Scripts that add names to a folder which another script lists.
import server/scenarios { run_command }
import ../main { printed, with_lab }
import ./labs { asks, lists, lost, lost_for, plan_of, stems, total }

const fills = asks + `open(f"field/{h}"); open(f"raw/{h}.csv", "w")`

// The script that lists the folder clean is ahead of the one that fills it, by name.
test "a script that fills a folder comes before one that only lists it" with scenarios {
  (made, depth) = each((`clean/{h}.csv`, `depth/{h}.txt`), (`clean/{h}/log`, `depth/{h}/log`))
  lister = "import os\nfor f in os.listdir('clean'):\n  h = os.path.splitext(f)[0]; "
    + "open(f'{depth}'); open('depths.csv', 'w')"
  filler = "h = input(); open(f'raw/\{h}.csv'); open(f'{made}', 'w')"
  both = "h = input(); open(f'{made}'); open('depths.csv'); open('all.csv', 'w')"
  (first, second) = (depth.replace(`{h}`, "BH1"), depth.replace(`{h}`, "BH2"))
  files: List<(Str, Str)> = [
    ("a_list.py", lister),
    ("m_both.py", both),
    ("z_fill.py", filler),
    ("raw/BH1.csv", ""),
    ("raw/BH2.csv", ""),
    (first, ""),
  ]

  with_lab(files, () => {
    expect run_command("rebuild lab all.csv") == printed(1, """
      Original inputs:
        {first}
        raw/BH1.csv
        raw/BH2.csv

      Scripts to run, in order:
        1. z_fill.py
        2. a_list.py
        3. m_both.py

      Missing inputs:
        {second}, which a_list.py:3 reads
      """)
  })
}

test "a script that fills a listing is in the plan, with its own inputs" with scenarios {
  fill_code = """
    import os
    os.makedirs("clean", exist_ok=True)
    for n in os.listdir("raw"):
        h = os.path.splitext(n)[0]
        open(f"clean/\{h}.csv", "w").write(open(f"raw/\{h}.csv").read())
    """

  list_code = """
    import os
    out = open("r.txt", "w")
    for n in os.listdir("clean"):
        h = os.path.splitext(n)[0]
        out.write(open(f"depth/\{h}.txt").read())
    """

  files = [
    ("z_fill.py", fill_code),
    ("a_list.py", list_code),
    ("raw/BH1.csv", ""),
    ("raw/BH2.csv", ""),
    ("depth/BH1.txt", ""),
  ]

  with_lab(files, () => {
    expect run_command("rebuild lab r.txt") == printed(1, """
      Original inputs:
        depth/BH1.txt
        raw/BH1.csv
        raw/BH2.csv

      Scripts to run, in order:
        1. z_fill.py
        2. a_list.py

      Missing inputs:
        depth/BH2.txt, which a_list.py:5 reads
      """)
  })
}

test "a listing finds what an earlier step would make, and adds that step" {
  convert = asks + `open(f"field/{h}"); open(f"raw/{h}.csv", "w"); open("done", "w")`
  join = stems + `open(f"depth/{h}")` + total
  files = "field/A field/B depth/A"
  expect lost_for("all", [convert, join + "; open('done')"], files) == ["depth/B"]
  expect plan_of("all", [convert, join], files)
    == "depth/A; field/A; field/B; 1. 0.py; 2. 1.py; depth/B, which 1.py:4 reads"
}

test "a listing needs its filler even if its names are only counted or written out" {
  lister =
    each("n = len(os.listdir('raw'))", "print(glob.glob('raw/*.csv'))", "list(os.walk('raw'))")
  expect plan_of("all", [lister + total, fills], "field/A raw/old.csv.txt")
    == "field/A; 1. 1.py; 2. 0.py"
}

test "one borehole's result needs only what fills in its own name" {
  plot = stems + `open(f"plots/{h}", "w")`
  expect plan_of("plots/A", [plot, fills], "field/A field/B raw/C.csv")
    == "field/A; 1. 1.py; 2. 0.py"
}

test "a listed file that was made before has to be made again" {
  expect lost_for(
    "all",
    [stems + `open(f"depth/{h}")` + total, fills],
    "field/A raw/B.csv depth/A depth/B",
  ) == ["field/B"]
}

test "a script that adds no name to what's listed isn't needed" {
  (lister, other) = each(
    (lists + "open('depth/' + f)", lists + "open('raw/' + f); open('raw/' + f, 'w')"),
    (lists + "if f[-4:] != '.csv': open('depth/' + f)", fills),
    (lists + "if f.lower()[-1:] == 'a': open('depth/' + f)", "open('raw/old/a', 'w')"),
    ("for d, _, fs in os.walk('raw'): [open('depth/' + f) for f in fs if f[-1:] == 'A']", fills),
    ("open('depth/A'); 'raw' in os.listdir('.')", fills),
    ("open('depth/A'); [os.remove(f) for f in glob.glob('raw/*')]", fills),
  )

  expect plan_of("all", [lister + total, other], "raw/A depth/A") == "depth/A; 1. 0.py"
}

test "a listing that's only counted says nothing of which boreholes count" {
  reads = asks + `len(glob.glob(f"logs/{h}/*")); open(f"depth/{h}")`
  expect lost(reads, "logs/A/1 logs/B/1 depth/A") == []
}
