// Reading and refusing a file of facts.
import random
import server/scenarios { CommandResult, run_command, write_file }
import ../main { printed, refused, run_with, with_lab }

// Each of these is only accepted, or only has its effect, along with some of the others.
const linked_facts: [Str] = [
  "path D:/cores = .",
  "path D:/cores/out = por",
  "runs-from bin/report.py = bin",
  "retired old.py",
  "original por/plugs.csv",
  "original por/gone.csv",
  "original por/lost.csv",
  "optional porosity.py:3",
]

test "facts may have comments, spaces, backslashes and Windows line ends" with scenarios {
  stated = each(
    "\u{feff}retired old scripts/a.py\r\n",
    "# Not run\r\n\r\n \t\n  retired\t old scripts\\a.py  ",
    "retired ./old scripts//a.py\nretired x/../old scripts/a.py",
  )

  with_lab([("old scripts/a.py", "open('a.csv')")], () => {
    expect run_with(stated, "check lab") == printed(0, "No problems were found.")
  })
}

test "the first wrong fact is refused, whatever is wrong with it" with scenarios {
  with_lab([("a.py", ""), ("a.csv", "")], () => {
    expect run_with("retired a.py\n\nretired a.csv\nnonsense", "scan lab")
      == refused("3: the folder has no script called a.csv")
    expect run_with("retired ../lab/a.py\nretired b.py\nnonsense", "rebuild lab a.csv")
      == refused("1: ../lab/a.py is outside the folder. Start at the folder's top")

    write_file("facts.txt", concat(["# caf", [0xe9], "\nretired caf", [0xe9]]))
    expect run_command("check lab --facts facts.txt") == refused("2: the line isn't UTF-8")
    expect run_command("check lab --facts gone.txt")
      == CommandResult { exit_code: 2, stderr: "lineage: \"gone.txt\": no such file or folder\n" }
  })
}

test "neither the order of the facts nor a repeat changes an answer" (seed: u8) with scenarios {
  code = """
    h = input()
    open(f'D:/cores/clean/\{h}.csv')
    open(f'D:/cores/xrf/\{h}.txt')
    open(f'D:/cores/out/\{h}.csv', 'w')
    """

  files = [
    ("porosity.py", code),
    ("old.py", "open('por/plugs.csv', 'w')"),
    ("bin/report.py", "import glob\nfor f in glob.glob('../por/*'): open(f)\nopen('report', 'w')"),
    ("clean/BH1.csv", ""),
    ("por/plugs.csv", ""),
  ]

  var rng = random.new(seed), lines = linked_facts.map(line => Text(line))
  lines.push(linked_facts[rng.below(linked_facts.size)])
  rng.shuffle(edit lines)

  with_lab(files, () => {
    expect run_with(lines.join("\n"), "rebuild lab bin/report") == printed(1, """
      Original inputs:
        clean/BH1.csv
        por/plugs.csv

      Scripts to run, in order:
        1. porosity.py (expects D:/cores) (expects D:/cores/out)
        2. bin/report.py (run from bin)

      Missing inputs:
        por/gone.csv, which bin/report.py:2 reads
        por/lost.csv, which bin/report.py:2 reads

      Optional inputs that aren't there:
        xrf/\{h}.txt, which porosity.py:3 reads
      """)

    for command in ["scan lab", "check lab"] {
      expect run_with(lines.join("\n"), command) == run_with(linked_facts.join("\n"), command)
    }
  })
}
