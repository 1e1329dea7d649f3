// What's found in a script. These tests go through the real Python.

// What the first script does, with a line for each access and then for each doubt.
fn describe(sources: [(Str, Str)]) -> List<Text> {
  script = analyze(sources.map(((name, code)) => Source { name, code: copy code.bytes }))[0]
  script.accesses.map(access => "{access.direction.name} {access.pattern.text()}")
    + script.doubts.map(doubt => "? {doubt.message}")
}

fn found(code: Str) -> List<Text> { describe([("script.py", code)]) }

// The pattern of a file name, given as a Python expression in which `hole` and `depth` are unknown.
fn name_of(expression: Str) -> Text {
  lines = found(
    "import os\nfrom pathlib import Path\nhole = input()\ndepth = input()\nopen({expression})"
  )
  lines.map(line => line.trim_prefix("reads ")).join(" or ")
}

// # Names, and their blanks

test "a variable is followed, and a blank is named after it" {
  expect found(`folder = "raw/"; name = folder + "a.csv"; folder = "old/"; open(name)`)
    == ["reads raw/a.csv"]
  expect name_of(`"raw/" + hole + "/" + hole + ".csv"`) == `raw/{hole}/{hole}.csv`
}

test "a variable that's assigned again is a different blank" {
  expect found(`h = input(); a = "raw/" + h; h = input(); open(a + "/" + h)`)
    == [`reads raw/{h}/{h#2}`]
}

test "a variable that may be one of several texts is the same one throughout a name" {
  name = each(
    `f"{kind}/{kind}.csv"`,
    `kind + "/" + kind + ".csv"`,
    `"%s/%s.csv" % (kind, kind)`,
    `os.path.join(kind, kind.lower() + ".csv")`,
  )

  expect found("import os\nkind = 'wet' if input() else 'dry'\nopen({name})")
    == ["reads wet/wet.csv", "reads dry/dry.csv"]
}

test "an unknown value that's repeated is one blank, wherever it comes from" {
  expect found(`from site_settings import H; open(f"raw/{H}/{H}")`)
    == [`reads raw/{site_settings.H}/{site_settings.H}`]
  expect name_of(`"raw/{h}/{h}".format(**hole)`) == `raw/{h}/{h}`
  expect found("match input():\n  case [_, h]: open(f'raw/\{h}/\{h}')") == [`reads raw/{h}/{h}`]
}

test "a name is spelled one way" {
  expect name_of(each(`"./raw//a.csv"`, `"old/../raw/a.csv"`, `"raw\\a.csv"`)) == "raw/a.csv"
  expect name_of(`"raw/../../a.csv"`) == "../a.csv"
  expect name_of(`"/mnt/./a.csv"`) == "/mnt/a.csv"
}

test "an unknown first folder may be any path, unless its text is used elsewhere too" {
  expect name_of(`hole + "/log.csv"`) == `{hole/}log.csv`
  expect name_of(`hole + "/" + hole + ".csv"`) == `{hole}/{hole}.csv`
}

test "each way of formatting gives the same pattern" {
  expression = each(
    `f"raw/{hole}/{hole}_{depth:03d}.csv"`,
    `"raw/%s/%s_%03d.csv" % (hole, hole, depth)`,
    `"raw/{}/{}_{:03d}.csv".format(hole, hole, depth)`,
    `"raw/{0}/{0}_{d:03d}.csv".format(hole, d=depth)`,
    `"/".join(["raw", str(hole), hole + "_" + format(depth, "03d") + ".csv"])`,
  )

  expect name_of(expression) == `raw/{hole}/{hole}_{depth:03d}.csv`
}

test "known values are formatted as Python would" {
  expect name_of(`f"BH{3 + 4:03d}_{1.5:.2f}.csv"`) == "BH007_1.50.csv"
  expect name_of(`"BH%02d_100%%.csv" % 7`) == "BH07_100%.csv"
  expect name_of(`"a-b.txt".upper().replace("-", "_")[:-4] + str(7).zfill(2)`) == "A_B07"
}

test "one value in two forms is two blanks, and in one form is one" {
  expect name_of(`f"x/{depth}/{depth:03d}/{depth:03d}"`) == `x/{depth}/{depth:03d}/{depth:03d}`
  expect name_of(`f"x/{hole.upper()}/{hole}/{hole.upper()}"`)
    == `x/{hole.upper()}/{hole}/{hole.upper()}`
  expect name_of(`f"x/{hole[0]}/{hole[1]}/{hole[0]}"`) == `x/{hole}/{hole#2}/{hole}`
  expect name_of(`f"x/{next(hole)}/{next(hole)}"`) == `x/{item}/{item#2}`
}

test "only a format that can't give anything else makes a number" {
  (field, is_number) = each(("03d", true), (".1f", true), ("3d", false), ("x", false), ("", false))
  code = "open(f'a\{input():{field}}')"
  script = analyze([Source { name: "a.py", code: copy code.bytes }])[0]
  expect not script.accesses[0].pattern.matches("a 7".char_list()) == is_number
}

test "a number that's too long for Python to print is a blank" {
  expect name_of("'a%d' % 0x" + "f".repeat(5000)) == `a{number}`
}

test "an extension can be cut off or replaced" {
  edit_text = each(
    `.replace(".csv", "")`,
    "[:-4]",
    `.split(".")[0]`,
    `.rsplit(".", 1)[0]`,
    `.removesuffix(".csv")`,
  )
  expect name_of(`f"raw/{hole}.csv"` + edit_text + ` + ".png"`) == `raw/{hole}.png`
}

test "an edit that can't be followed may keep the name's folders" {
  expect name_of(`f"raw/{hole}_a.csv".split("_")[0] + ".png"`)
    == `{hole.split()/}{hole.split()#2}.png`
}

test "each way of joining paths gives the same pattern" {
  expression = each(
    `os.path.join("raw", hole, hole + ".csv")`,
    `os.path.join("ignored", os.getcwd(), "raw/", hole) + os.sep + hole + ".csv"`,
    `Path("raw") / hole / f"{hole}.csv"`,
    `Path("raw", hole).joinpath(f"{hole}.txt").with_suffix(".csv").resolve()`,
    `Path("raw", hole, "x.csv").with_stem(hole)`,
  )

  expect name_of(expression) == `raw/{hole}/{hole}.csv`
}

test "a path can be taken apart" {
  path = `f"raw/{depth}/{hole}.csv"`
  expect name_of("'a/' + os.path.splitext(os.path.basename({path}))[0]") == `a/{hole}`
  expect name_of("os.path.dirname({path}) + '/a'") == `raw/{depth}/a`
  expect name_of("Path({path}).parents[1] / Path({path}).stem") == `raw/{hole}`
  expect name_of("'a' + Path({path}).suffix") == "a.csv"
  expect name_of(`Path(hole).parent / "a.csv"`) == `{hole.parent/}a.csv`
}

test "a Path has no slash at its end, and is never empty" {
  expect name_of(`"out/%s.csv" % next(Path("holes").glob("*/")).name`) == `out/{*}.csv`
  expect name_of(`str(Path("raw/")) + "_old/a"`) == "raw_old/a"
  expect name_of(`"%s/b.csv" % Path("a.csv").parent`) == "b.csv"
}

test "a listed name may have its extension already" {
  expect found("import numpy, os\nfor n in os.listdir('raw'): numpy.save('out/' + n, 1)")
    == [`writes out/{n}`, `writes out/{n}.npy`]
}

test "an option's default is used if it's a path, and any other option is a blank" {
  code = """
    import argparse
    parser = argparse.ArgumentParser()
    parser.add_argument("-o", "--out-dir", default="plots")
    parser.add_argument("--table", default="holes.csv")
    parser.add_argument("--hole", default="BH1")
    args = parser.parse_args()
    open(args.table); open(args.out_dir + "/" + args.hole + "/" + args.hole, "w")
    """

  expect found(code) == ["reads holes.csv", `writes plots/{hole}/{hole}`]
}

// # The calls that read and write

fn passes(name: Str) -> List<Text> { ["? passes {name} to convert, which may read or write it"] }

test "a mode says whether a file is read or written" {
  expect found(`open("a.csv")`) == ["reads a.csv"]
  mode = each("w", "wb", "a", "x", "w+")
  expect found("open('a.csv', '{mode}')") == ["writes a.csv"]
  expect found(`open(file="a.csv", mode="r+")`) == ["reads a.csv", "writes a.csv"]
  expect found(`open("a.csv", input())`) == ["reads a.csv", "writes a.csv"]
}

test "only a mode that writes makes a write" {
  expect found("open('a.csv', '{each("U", "Ub", "br", "tr")}')") == ["reads a.csv"]
  expect found("import tarfile; tarfile.open('a.txz', 'r:xz')") == ["reads a.txz"]
  expect found("import pandas; pandas.ExcelFile('a.xlsx', 'openpyxl')") == ["reads a.xlsx"]
  expect found("import xlsxwriter; xlsxwriter.Workbook('a.xlsx', \{})") == ["writes a.xlsx"]
}

test "common libraries' reads and writes are found, under any alias" {
  code = """
    import pandas as pd, numpy, json, gzip, shutil, sys
    import matplotlib.pyplot as plt
    from pathlib import Path
    from numpy import loadtxt as load_table
    table = pd.read_csv(filepath_or_buffer="a.csv")
    table.dropna().to_csv("b.csv", index=False)
    table.to_csv(sys.stdout)
    numpy.save("c", load_table("c.txt"))
    plt.savefig("plots/" + sys.argv[1] + "_" + sys.argv[1])
    with gzip.open("d.gz", "wt") as out: out.write("notes.txt"); table.to_csv(out)
    Path("f.txt").write_text(json.load(Path("e.json").open()))
    shutil.copy("raw/g.csv", "backup")
    """

  expect found(code) == [
    "reads a.csv",
    "writes b.csv",
    "reads c.txt",
    "writes c.npy",
    `writes plots/{argv}_{argv}.png`,
    "writes d.gz",
    "reads e.json",
    "writes f.txt",
    "reads raw/g.csv",
    "writes backup/g.csv",
  ]
}

test "the standard library's rarer ways to use a file are followed or reported" {
  expect found("import os; os.renames('a', 'b/c')") == ["reads a", "writes b/c"]
  expect found("from pathlib import Path; Path('done').touch()") == ["writes done"]
  expect found("from os import *; chdir('raw'); system('sort a > b'); file('a')")
    == ["reads raw/a", "? calls os.system, which may run code that isn't followed"]
  expect found("import argparse; argparse.FileType('w')")
    == ["? calls argparse.FileType, which may read or write a file"]
  expect found("import commands; commands.getoutput('sort a > b')")
    == ["? calls commands.getoutput, which may run code that isn't followed"]
}

test "what's loaded from one file may be saved to another" {
  expect found("import lasio; lasio.read('a.las').write('b.LAS')")
    == ["reads a.las", "writes b.LAS"]
  expect found("from PIL import Image; Image.open('a.tif').save('b.png')")
    == ["reads a.tif", "writes b.png"]
  expect found("import zipfile; zipfile.ZipFile('a.zip').extractall()")
    == ["reads a.zip", "? calls extractall, which may write many files"]
  expect found("import logging; logging.basicConfig(filename='run.log')") == ["writes run.log"]
}

test "a table that was mistaken for text is still saved" {
  expect found("input().join([input(), input()]).to_csv('all.csv')") == ["writes all.csv"]
}

test "a name that's given to a library's class by way of a subclass is seen" {
  expect found("import lasio\nclass Log(lasio.LASFile): pass\nLog('a.las')") == ["reads a.las"]
}

test "to put a file in an archive is to read it" {
  expect found("import zipfile; zipfile.ZipFile('a.zip', 'w').write('raw/a.las')")
    == ["writes a.zip", "reads raw/a.las"]
}

test "a copy's target may be a file or a folder, unless its name tells which" {
  expect found("import shutil; h = input(); shutil.copy(f'raw/\{h}.csv', 'holes/' + h)")
    == [`reads raw/{h}.csv`, `writes holes/{h}`, `writes holes/{h}/{h}.csv`]
  expect found("import shutil; shutil.move('partial', 'final')")
    == ["reads partial", "writes final", "writes final/partial"]
}

test "a call that may use a file in an unknown way is reported" {
  expect found("import welly; welly.Well.from_las('logs/' + input() + '.las')")
    == ["? passes logs/*.las to welly.Well.from_las, which may read or write it"]
  expect found("log = make(); log.write('out.xml')")
    == ["? passes out.xml to write, which may read or write it"]
  expect found("import os; os.system('sort a > b')")
    == ["? calls os.system, which may run code that isn't followed"]
  expect found("import os; print('a.csv', os.path.exists('a.csv'))") == []
}

test "a name with a space, or in a list, is noticed in an unknown call" {
  expect found("export(['my data/a.dat'])")
    == ["? passes my data/a.dat to export, which may read or write it"]
}

test "an unknown function is reported for a name with a space, or whose ending isn't spelled out" {
  expect found("import os\nfor name in os.listdir('raw'): convert(os.path.join('raw', name))")
    == passes("raw/*")
  expect found("convert('core data.xlsx')") == passes("core data.xlsx")
  expect found("convert('summary.' + input())") == passes("summary.*")
  expect found(`convert({"out": ["a.csv" if input() else None]})`) == passes("a.csv")
  expect found("convert('g/cm3', '%.2f', '%s m/s' % input(), '%s/%s' % input())") == []
}

// # Branches, loops and containers

test "a name that depends on a condition may be any of its forms" {
  code = """
    if input(): folder = "wet"
    elif input(): folder = "dry"
    else: raise SystemExit(open("usage.txt").read())
    try: kind = "csv"; check()
    except OSError: kind = "txt"
    open("%s/a.%s" % (folder, kind), "w")
    """

  expect found(code) == [
    "reads usage.txt", "writes wet/a.csv", "writes wet/a.txt", "writes dry/a.csv",
    "writes dry/a.txt",
  ]
  expect name_of(`"a" if hole else "b"`) == "a or b"
}

test "code that can't run is left out" {
  expect found("debug = False\nif debug: open('a')\nif not debug: open('b')") == ["reads b"]
  expect found("import sys\nname = 'a'\nif input(): name = 'b'; sys.exit()\nopen(name)")
    == ["reads a"]
  expect found("name = None\nif name is None: name = 'a'\nopen(name or 'b')") == ["reads a"]
}

test "a folder that starts as None isn't called None" {
  expect found("out = None\nif input(): out = 'plots'\nopen(f'\{out}/a.png', 'w')")
    == ["writes plots/a.png"]
}

test "a name is kept if it's assigned partway through a try, or added to a caller's list" {
  expect found("name = 'a'\ntry: name = 'b'; check(); name = 'c'\nexcept OSError: open(name)")
    == ["reads a", "reads b", "reads c"]
  expect found("def add(names): names += ['b']\nnames = ['a']; add(names)\nfor n in names: open(n)")
    == ["reads a", "reads b"]
}

test "a loop over a written list is followed for each item" {
  expect found("for kind in ['wet', 'dry']: open(kind + '.csv')")
    == ["reads wet.csv", "reads dry.csv"]
  expect found("for a, b in zip(['a', 'b'], ('c', 'd')): open(a + b)") == ["reads ac", "reads bd"]
  expect found(`for a, b in {"a": "c", "b": "d"}.items(): open(a + b)`) == ["reads ac", "reads bd"]
  expect found("for a in 'a b c'.split():\n  if a == 'b': continue\n  open(a)")
    == ["reads a", "reads c"]
}

test "any other loop gives a blank" {
  expect found("for n in range(1, 500): open('BH%03d.csv' % n)") == [`reads BH{n:03d}.csv`]
  expect found("holes = []\nfill(holes)\nfor hole in holes: open('raw/' + hole)")
    == [`reads raw/{hole}`]
  expect found(
    "n = 0\nwhile input():\n  open('part' + str(n), 'w')\n  n += 1\nopen('last' + str(n))"
  ) == [`writes part{n}`, `reads last{n#2}`]
}

test "a later turn of a loop may see what an earlier one assigned" {
  expect found(
    "is_first = True\nfor x in input():\n  if not is_first: open('a')\n  is_first = False"
  ) == ["reads a"]
  expect found("last = 'start'\nfor x in input():\n  open('raw/' + last)\n  last = x")
    == ["reads raw/start", `reads raw/{last}`]
}

test "two loops over one list don't share its blanks" {
  code = """
    names = []
    for hole in input(): names.append(hole + ".csv")
    tables = [open("raw/" + name) for name in sorted(names)]
    for name in names: open("clean/" + name, "w")
    """

  expect found(code) == [`reads raw/{hole}.csv`, `writes clean/{hole#2}.csv`]
}

test "two of a list's objects don't share their blanks" {
  code = """
    class Core:
        def __init__(self, hole): self.hole = hole
    cores = [Core(hole) for hole in input()]
    for a in cores:
        for b in cores: open(a.hole + "/" + a.hole + "_" + b.hole, "w")
    """

  expect found(code) == [`writes {hole}/{hole}_{hole#2}`]

  // One object keeps its own, in a field that's set later too.
  later = "\nfor a in cores: a.out = 'out/' + a.hole; open('raw/' + a.hole); open(a.out, 'w')"
  expect found(code + later)[1..] == [`reads raw/{hole#3}`, `writes out/{hole#3}`]
}

test "a name may be kept in a dict" {
  settings = `paths = {"in": "a", "out": "b"}; `
  expect found(settings + "open(paths['in']); open(paths.get('out', 'c'), 'w')")
    == ["reads a", "writes b"]
  expect found(settings + "open(paths[input()])") == ["reads a", "reads b"]
}

test "a counter in a global, a field or a dict may be any number" {
  (setup, counter) =
    each(("n = 0", "n"), ("class C: n = 0", "C.n"), ("state = \{'n': 0}", "state['n']"))
  code = "{setup}\ndef save():\n  global n\n  open('part' + str({counter}), 'w')\n  {counter} += 1\nwhile input(): save()"
  expect found(code) == [`writes part{n}`]
}

// # Functions, classes and imports

test "a function is followed with each call's own arguments" {
  code = """
    def name(kind, hole, ending=".csv"):
        return "%s/%s%s" % (kind, hole, ending)
    def convert(hole, out=None):
        if out is None: out = name("clean", hole, ending=".txt")
        open(name("raw", hole)); open(out, "w")
    def unused(): open("never.csv", "w")
    if __name__ == "__main__":
        convert(input())
        convert("BH1", "first.txt")
    """

  expect found(code)
    == [`reads raw/{hole}.csv`, `writes clean/{hole}.txt`, "reads raw/BH1.csv", "writes first.txt"]
}

test "a function that a library calls is followed" {
  start = "import click, pool\ndef convert(hole='BH1'): open('raw/' + hole)\n"
  expect found(start + "pool.map(convert, ['a', 'b'])") == ["reads raw/a", "reads raw/b"]
  expect found(start + "pool.Thread(target=convert)") == [`reads raw/{hole}`]
  expect found(start + "@click.command()\ndef main(): convert()") == ["reads raw/BH1"]
}

test "a library's reader may be passed to another function" {
  expect found("import pandas; map(pandas.read_csv, ['a.csv'])") == ["reads a.csv"]
  expect found("import os, pandas; map(pandas.read_csv, os.scandir('raw'))") == [`reads raw/{*}`]
  expect found("import numpy; input().apply(numpy.loadtxt)")
    == ["? reads a file whose name can't be worked out"]
}

test "a function is followed however it's passed on or looked up" {
  call = each(
    `fire.Fire({"export": export})`,
    "pool.map(Job, input())",
    "getattr(sys.modules[__name__], input())()",
    "locals()[input()]()",
  )

  start = "import sys\ndef export(): open('a', 'w')\nclass Job:\n  def __init__(self, _): export()"
  expect found("{start}\n{call}") == ["writes a"]
}

test "generators, globals and recursion are followed" {
  expect found("def names():\n  for h in input(): yield h + '.csv'\nfor n in names(): open(n)")
    == [`reads {h}.csv`]
  expect found(
    "out = 'a'\ndef change():\n  global out\n  out = 'b'\nif input(): change()\nopen(out)"
  ) == ["reads a", "reads b"]
  expect found("def down(n):\n  open('level%d' % n)\n  down(n - 1)\ndown(3)")
    == ["reads level3", `reads level{n:d}`]
}

test "what one of the script's own decorators does is followed" {
  code = """
    import functools
    def saved(function):
        @functools.wraps(function)
        def wrapper(hole): open("out/" + hole, "w").write(function(hole))
        return wrapper
    @saved
    def load(hole): return open("raw/" + hole).read()
    load(input())
    """

  expect found(code) == [`writes out/{hole}`, `reads raw/{hole}`]
}

test "a wrapper passes on just the arguments that it's given" {
  start = "def timed(f): return lambda *given, **named: f(*given, **named)\n"
    + "@timed\ndef load(hole='BH1'): open('raw/' + hole)\n"
  expect found(start + "load()") == ["reads raw/BH1"]
  expect found(start + "load(hole='BH2')") == ["reads raw/BH2"]
  expect found(start + "pool.Thread(target=load)") == [`reads raw/{hole}`]
}

test "a class's fields and methods are followed" {
  code = """
    class Core:
        folder = "raw"
        def __init__(self, hole): self.hole = hole
        @property
        def path(self): return self.folder + "/" + self.hole
        def unused(self): open("never.csv", "w")
    class Wet(Core):
        def __init__(self, hole): super().__init__(hole + "_wet")
        def load(self): open(self.path)
        def __exit__(self, *_): open(self.path + ".done", "w")
    with Wet(input()) as core: core.load()
    """

  expect found(code) == [`reads raw/{hole}_wet`, `writes raw/{hole}_wet.done`]
}

test "a dataclass's arguments replace its defaults" {
  code = "class Job:\n  folder: str = 'a'\n  name: str = 'b'\njob = Job(name='c')\nopen(job.folder + job.name)"
  expect found(code) == ["reads ac"]
}

test "what a script imports from the folder is followed, as part of that script" {
  settings =
    ("bin/settings.py", "RAW = 'raw'\nif __name__ == '__main__': open('self_test.txt', 'w')")
  tables = ("lib/tables.py", "from .names import *\ndef save(hole): open(clean_name(hole), 'w')")
  names = ("lib/names.py", "def clean_name(hole): return 'clean/' + hole")
  imports = each(
    "import lib.tables; save = lib.tables.save",
    "from lib.tables import save",
    "from tables import *",
  )
  code = "import settings\n{imports}\nh = input()\nopen(settings.RAW + '/' + h); save(h)"
  expect describe([("bin/clean.py", code), settings, tables, names])
    == [`reads raw/{h}`, `writes clean/{h}`]
  expect describe([tables, names]) == []
}

test "modules may import each other, and one that can't be parsed is reported" {
  expect describe([("a.py", "import b\nopen('a')"), ("b.py", "import a\nopen('b')")])
    == ["reads a", "reads b"]
  expect describe([("a.py", "import b"), ("b.py", "(")])
    == ["? imports b.py, which can't be parsed"]
}

test "an import that may be either of two scripts is reported" {
  helper = "def export(): open('a.csv', 'w')"
  sources = [
    ("a.py", "import tools; tools.export()"),
    ("lib/tools.py", helper),
    ("old/tools.py", helper),
  ]
  expect describe(sources) == ["? imports tools, which may be lib/tools.py or old/tools.py"]
}

// # Files that are read back

test "to read back a file that's just been replaced isn't to depend on it" {
  expect found("open('tmp', 'w'); open('tmp')") == ["writes tmp"]
  expect found("open('tmp', 'a'); open('tmp')") == ["writes tmp", "reads tmp"]
  expect found("if input(): open('tmp', 'w')\nopen('tmp')") == ["writes tmp", "reads tmp"]
}

test "a file that may not have been replaced is still an input" {
  expect found("def fill():\n  if input(): return\n  open('a', 'w')\nfill(); open('a')")
    == ["writes a", "reads a"]
  expect found("def fill():\n  open('a', 'w')\n  if input(): return\nfill(); open('a')")
    == ["writes a"]
  expect found("open('a' if input() else 'b', 'w'); open('a')")
    == ["writes a", "writes b", "reads a"]
  expect found("open('a', 'a' if input() else 'w'); open('a')") == ["writes a", "reads a"]
}

// # Searches and found names

// The reads that open the very files that a search found, each with the blanks that it filled in.
fn searches(code: Str) -> List<Text> {
  whole = "import fnmatch, glob, os\nfrom pathlib import Path\n{code}"
  script = analyze([Source { name: "a.py", code: copy whole.bytes }])[0]
  expect script.doubts == [] and script.accesses.size > 1
  script.accesses
    .filter(access => not access.found_blanks.is_empty())
    .map(
      access => "{access.pattern.text()} by {access.found_blanks.map(blank => blank.name).join(" ")}"
    )
}

// The patterns of a script that opens each name in raw, and writes a file for its borehole.
fn tied(steps: Str) -> Text {
  code = "import os\nfor name in os.listdir('raw'):\n  path = 'raw/' + name\n  {steps}\n  open(path); open('out/' + hole, 'w')"
  found(code).join(", ")
}

test "a glob's wildcards are blanks, which carry over to the names made from them" {
  code = """
    import glob, os
    for path in sorted(glob.glob("raw/BH*.csv")):
        open(path)
        open("clean/" + os.path.basename(path).replace(".csv", ".txt"), "w")
    """

  expect found(code) == [`reads raw/BH{*}.csv`, `writes clean/BH{*}.txt`]
  expect name_of(`next(Path("raw").rglob("[AB]?.csv"))`) == `raw/{**/}{?}{?#2}.csv`
}

test "a listing is narrowed by a test of its names" {
  code = """
    import os
    for name in os.listdir("raw"):
        if not name.startswith("BH") or not name.endswith(".csv"): continue
        hole, _ = os.path.splitext(name)
        open(os.path.join("raw", name))
        open(hole + ".png", "w")
    for folder, _, names in os.walk("old"):
        for name in [each for each in names if each.endswith((".a", ".b"))]: open(folder + "/" + name)
    """

  expect found(code) == [
    `reads raw/BH{*}.csv`,
    `writes BH{*}.png`,
    `reads old/{**/}{*#2}.a`,
    `reads old/{**/}{*#3}.b`,
  ]
}

test "of the reads that share a search's blank, only one opens what it found" {
  start = each(
    "for f in sorted(glob.glob('./raw/*.csv')):\n  hole = os.path.basename(f)[:-4]",
    "for f in Path('raw').resolve().glob('*.csv'):\n  hole = f.stem",
    "os.chdir('raw'); names = glob.glob('*.csv'); os.chdir('..')\nfor f in names:\n  hole = f[:-4]",
    "for f in fnmatch.filter(os.listdir('raw'), '*.csv'):\n  hole = f[:-4]",
    "for f in os.listdir('raw'):\n  if not f.endswith('.csv'): continue\n  hole = f[:-4]",
    "for hole in [f[:-4] for f in os.listdir('raw') if f.endswith('.csv')]:",
  )

  reads = `  open(f"depth/{hole}.csv"); open(f"raw/{hole}.txt"); open(f"raw/{hole}_a.csv"); open(f"raw/{hole}.csv")`
  expect searches("{start}\n{reads}") == [`raw/{hole}.csv by hole`]
}

test "a listing's names are what it found only in the folder that was listed" {
  start = each(
    "for n in os.listdir('raw'):",
    "for e in os.scandir('raw'):\n  n = e.name",
    "for e in Path('raw').iterdir():\n  n = e.name",
  )

  expect searches("{start}\n  open('depth/' + n); open(f'raw/\{n}/a.csv'); open('raw/' + n)")
    == [`raw/{n} by n`]
  expect searches(
    "for d, _, ns in os.walk('raw'):\n  for n in ns: open('raw/' + n); open(os.path.join(d, n))"
  ) == [`raw/{**/}{n} by n`]
}

test "a search inside another fills in only its own blanks" {
  code = """
    for f in glob.glob("raw/*.csv"):
        hole = Path(f).stem
        for g in glob.glob(f"logs/\{hole}/*.las"): open(g)
        open(f)
    """

  expect searches(code) == [`logs/{hole}/{*}.las by *`, `raw/{hole}.csv by hole`]
}

test "a listed file is spelled with its borehole and its ending" {
  cut = "hole = os.path.splitext(name)[0]"
  expect tied("hole = name") == `reads raw/{name}, writes out/{name}`
  expect tied(cut) == `reads raw/{hole}{.*}, writes out/{hole}`

  (condition, spelling) = each(
    ("name.endswith('.csv')", ".csv"),
    ("path[-4:] == '.csv'", ".csv"),
    ("name.lower().endswith('.las')", `{.las}`),
    ("name.endswith(('.las', '.csv'))", `{.csv|.las}`),
    ("not name.endswith('.txt')", `{.*}`),
  )

  skip = "if not ({condition}): continue"
  expect tied(each("{cut}\n  {skip}", "{skip}\n  {cut}"))
    == "reads raw/\{hole}{spelling}, writes out/\{hole}"
}

test "a word that a name is tested for is in each pattern that has the name" {
  expect tied("if not name.startswith('BH'): continue\n  hole = name.rsplit('.', 1)[0][2:]")
    == `reads raw/BH{hole}{.*}, writes out/{hole}`
  skips = each("not name.endswith('_log.las')", "name[-8:] != '_log.las'")
  expect tied("if {skips}: continue\n  hole = name[:-8]")
    == `reads raw/{hole}_log.las, writes out/{hole}`
  expect tied("if not name.endswith('.las'): continue\n  hole = name")
    == `reads raw/{*}.las, writes out/{*}.las`
}

test "a mirrored tree stays tied to the one that's walked" {
  copied = each(
    "root.replace('raw/', 'clean/')",
    "'clean', os.path.relpath(root, start='raw')",
    "'clean', *root.split('/')[1:]",
    "'/'.join(['clean'] + root.split('/')[1:])",
  )

  walk = "import os\nfor root, _, names in os.walk('raw'):\n  for f in names: open(root + '/' + f)"
  expect found("{walk}; open(os.path.join({copied}, f), 'w')")
    == [`reads raw/{**/}{f}`, `writes clean/{**/}{f}`]
}

// # Boreholes that can't be worked out

fn doubts_in(code: Str) -> List<Text> {
  found("import collections, functools, glob, os, pool, re\n{code}")
    .filter(line => line.starts_with("? "))
}

const obscure = `? reads depth/{h}.txt, whose boreholes can't be worked out`

const depth = `open(f"depth/{h}.txt")`

test "a blank that's made from a found name in some other way is reported" {
  steps = each(
    "h = re.match('BH[0-9]+', f)[0]",
    "h = f.split('_')[0]",
    "h = os.path.splitext(f)[0].upper()",
    "h = f[:3]",
    "h = int(f[2:4]) + 1",
    "h = input()[f]",
    "h = tidy(name=f).hole",
    "h = ''.join(c for c in f if c.isdigit())",
    "*h, _ = f.split('_')",
    "q = pool.Queue(); q.put(f); h = q.get()",
    "d = collections.defaultdict(list); d[f].append(1); h = list(d)[0]",
  )

  expect doubts_in("for f in os.listdir('raw'):\n  {steps}\n  {depth}") == [obscure]
}

test "so is one that comes by a call or a list that isn't followed" {
  call = each(
    "pool.Thread(target=load, args=os.listdir('raw'))",
    "pool.map(functools.partial(load, x=1), os.listdir('raw'))",
    "[pool.delayed(load)(f) for f in os.listdir('raw')]",
    "[load(h) for h in set(os.listdir('raw')) - set(input())]",
    "h = ''\nfor f in os.listdir('raw'):\n  if h: load(h)\n  h = f",
  )

  expect doubts_in("def load(h, x=0): {depth}\n{call}") == [obscure]
}

test "so is one from a search that can't be checked" {
  start = each("for h in os.listdir('/mnt/raw'):", "for h in os.listdir(input()):")
  expect doubts_in("{start} {depth}") == [obscure]
  expect doubts_in("for d, _, _ in os.walk('raw'): open(d + '/log')")
    == [`? reads raw/{**/}log, whose boreholes can't be worked out`]
}

test "so is one from a search of what the script has just made" {
  make = "for x in input(): open('raw/' + x + '.csv', 'w')"
  join = "for f in os.listdir('raw'): h = f[:-4]; " + each("", "open('raw/' + f); ") + depth
  expect doubts_in("{make}\n{join}") == [obscure]
  expect doubts_in("{join}\n{make}") == []
  expect doubts_in("{make}; open('depth/' + x + '.txt', 'w')\n{join}") == []
}

test "but not one that's read from a file, or that's only in an output" {
  steps = each(
    "h = open('raw/' + f).readline().strip(); {depth}",
    "h = len(os.listdir('raw')); {depth}",
    "open('out/' + f.upper(), 'w')",
  )

  expect doubts_in("for f in os.listdir('raw'): {steps}") == []
  expect doubts_in(
    "for d, _, fs in os.walk('.'): [open(f'\{d}/\{f}.a') for f in fs]; open(d + '/log')"
  ) == []
}

test "a dict of found files is followed by its own keys, and reported if it's asked for another's" {
  start = "raw = \{os.path.splitext(f)[0]: 'raw/' + f for f in os.listdir('raw')}"
  expect found("import os\n{start}\nfor h in sorted(raw): open(raw[h]); {depth}")
    == [`reads raw/{h}{.*}`, `reads depth/{h}.txt`]
  expect doubts_in("{start}\nfor h in os.listdir('holes'): open(raw[h])")
    == [`? reads raw/{f}, whose boreholes can't be worked out`]
}

// # Working folders and absolute names

fn found_in_bin(code: Str) -> List<Text> { describe([("bin/a.py", "import glob, os\n{code}")]) }

fn doubts_beside(writer: Str, other: Str) -> List<Text> {
  describe([("a.py", "h = input()\n{writer}"), ("b.py", "import os\nh = input()\n{other}")])
    .filter(line => line.starts_with("? "))
}

test "a name may start at the script's own folder, or after a change of folder" {
  code = "from os.path import *\nopen(join(dirname(abspath(__file__)), '../raw/a.csv'))"
  expect describe([("bin/a.py", code)]) == ["reads raw/a.csv"]
  expect describe([("a.py", code)]) == ["reads ../raw/a.csv"]
  expect found("import os; os.chdir('raw'); open('a.csv'); os.chdir('..'); open('b.csv')")
    == ["reads raw/a.csv", "reads b.csv"]
}

test "a with statement may change the folder until it ends" {
  manager = each(
    "from contextlib import chdir as inside",
    "@contextlib.contextmanager\ndef inside(path):\n  old = os.getcwd(); os.chdir(path)\n  try: yield\n  finally: os.chdir(old)",
    "class inside:\n  def __init__(self, path): self.path, self.old = path, os.getcwd()\n"
      + "  def __enter__(self): os.chdir(self.path)\n  def __exit__(self, *_): os.chdir(self.old)",
  )

  expect found("import contextlib, os\n{manager}\nwith inside('out'): open('a', 'w')\nopen('b')")
    == ["writes out/a", "reads b"]
}

test "a subfolder's script runs from there if any of its names would climb out of the folder" {
  climb = each("os.listdir('..')", "glob.glob('x/../../*.csv')", "os.chdir('..'); os.chdir('bin')")
  expect found_in_bin("open('a'); {climb}; open('b', 'w')") == ["reads bin/a", "writes bin/b"]
  expect found_in_bin("open('a'); open('../../b')") == ["reads bin/a", "reads ../b"]
  expect found_in_bin("open('a'); convert('../raw/b.las')")
    == ["reads bin/a", "? passes raw/b.las to convert, which may read or write it"]
}

test "it runs from the top if its names stay inside" {
  name = each("'raw/../b'", "os.path.dirname(__file__) + '/../b'")
  expect found_in_bin("open('a'); open({name})") == ["reads a", "reads b"]
  expect found_in_bin("os.chdir('raw'); open('../a'); open('/../b')") == ["reads a", "reads /../b"]
}

test "an absolute write is reported once if it may end with a name that's read or listed" {
  use = each(
    "open('clean/A.csv'); open('A.csv')",
    `open(f"clean/{h}.csv")`,
    "for n in os.listdir('clean'): open('depth/' + n)",
  )

  expect doubts_beside(`open(f"/mnt/clean/{h}.csv", "w")`, use)
    == [`? writes /mnt/clean/{h}.csv, which may be inside the folder`]
  expect doubts_beside("open('a'); open('~/a', 'w')", "")
    == ["? writes ~/a, which may be inside the folder"]
}

test "but not if it's only like one, or either name is of another kind" {
  (written, use) = each(
    ("/mnt/unclean/A.csv", "open('clean/A.csv')"),
    ("/mnt/A/B.csv", `open(f"{h}/{h}.csv")`),
    ("/mnt/A.csv", "open('/mnt/A.csv'); open('../A.csv'); open('A.csv', 'w')"),
    ("/mnt/raw/A.txt", "[open('raw/' + n) for n in os.listdir('raw') if n.lower()[-3:] == 'csv']"),
    ("../clean/A.csv", "open('clean/A.csv')"),
  )

  expect doubts_beside("open('{written}', 'w')", use) == []
}

// # Names that change later

const unknown_read = "? reads a file whose name can't be worked out"

const unknown_write = "? writes a file whose name can't be worked out"

test "a name that's changed for a loop's next turn is reported" {
  code = """
    state = \{"src": "raw/start.csv"}
    while input():
        open(state["src"])
        state["src"] = "raw/next.csv"
    """

  expect found(code) == ["reads raw/start.csv", unknown_read]
  expect analyze([Source { name: "a.py", code: copy code.bytes }])[0].doubts[0].line == 3
}

test "so is one that's changed after a function has been handed to a library" {
  (decorator, call) = each(("", "atexit.register(save)"), ("@atexit.register", "save()"))
  code = "import atexit\ntarget = 'draft.txt'\n{decorator}\ndef save(): open(target, 'w')\n{call}\n"
  expect found(code + "target = 'final.txt'") == ["writes draft.txt", unknown_write]
  expect found(code + "other = 'final.txt'") == ["writes draft.txt"]
}

test "so is a variable's next text, though its blank would fit, since the file may be lost" {
  expect found("h = 'start'\nwhile input(): open('raw/' + h); h = 'next'")
    == ["reads raw/start", `reads raw/{h}`, unknown_read]
}

test "so is a folder that's changed for the next listing" {
  expect found("import os\nd = ['a']\nwhile input(): os.listdir(d[-1]); d.append('b')")
    == ["? lists a folder whose name can't be worked out"]
}

test "a change that gives no name a new form isn't reported" {
  steps = each(
    "seen[h] = seen.get(h, 0) + 1",
    "if h not in done: done.append(h)",
    "seen['last'] = 'raw/' + h; open(seen['last'])",
    "seen['log'] = seen.get('log', '') + h",
    "if h: name = 'a.csv'\n  if h: open(name)\n  done += [len(done)]",
    "open('raw/' + last); last = h + 'b'; done.append(len(done))",
    "done.append('out/' + h); open(done[-1], 'w')",
  )

  start = "seen, done, last = \{}, [], 'a'\nfor h in input():\n  open('raw/' + h)\n  "
  expect doubts_in(start + steps) == []
}

test "nor is one that no later turn or call can see" {
  code = each(
    "s = \{'f': 'a'}\nfor k in ['b']: open(s['f']); s['f'] = k",
    "jobs = [\{'f': h + '.a'} for h in input()]\nfor job in jobs: job['f'] = 'raw/' + job['f']; open(job['f'])",
    "f = 'a'; sorted(input(), key=lambda x: open(f)); f = 'b'",
    "f = 'a'; f = 'b'; pool.Timer(1, lambda: open(f))",
  )

  expect doubts_in(code) == []
}

// # Old, broken and long scripts

test "a Python 2 script is read, even in Latin-1" {
  code = concat([
    "# Written by S",
    [0xf8],
    "ren\r\n",
    "import os\r\n",
    "for n in xrange(10L):\r\n",
    "\tprint 'core', open('raw/%03d' % n).read(),\r\n",
    "        if n <> 3: print\r\n",
    "try: os.mkdir(ur'out', 0755)\r\n",
    "except OSError, error: raise IOError, 'no folder'\r\n",
    "print >>file('out/log', 'w'), 'done'",
  ])

  script = analyze([Source { name: "old.py", code }])[0]
  expect script.doubts == []
  expect script.accesses.map(access => "{access.line} {access.pattern.text()}")
    == [`4 raw/{n:03d}`, "8 out/log"]
}

test "what can't be worked out is reported" {
  expect found(`open(input(), "w")`) == ["? writes a file whose name can't be worked out"]
  expect name_of(`hole + "/" + depth`) == "? reads a file whose name can't be worked out"
  expect found("open(") == ["? can't be parsed: '(' was never closed"]
  expect found("x = " + "1 + ".repeat(100_000) + "1") == ["? is nested too deeply to follow"]
}

test "a script that would take too long to follow is reported" {
  set_time_limit(120s)
  loops = "for a in xs for b in xs for c in xs for d in xs for e in xs for f in xs for g in xs"
  expect found("open('a')\nxs = [0, 1, 2, 3, 4, 5, 6, 7, 8, 9]\n[a + b + c + d {loops}]")
    == ["reads a", "? takes too many steps to follow to its end"]
}

test "a string that keeps doubling doesn't fill the memory" {
  expect found("a = 'x'\n" + "a += a\n".repeat(200) + "open(a)")
    == ["? reads a file whose name can't be worked out"]
}

test "a long calculation with many branches doesn't hide the write after it" {
  step = "if input(): y = y * x + x\nelse: x = x * y - y\n"
  expect found("x, y = input()\n" + step.repeat(2000) + "open('out.csv', 'w')")
    == ["writes out.csv"]
}
