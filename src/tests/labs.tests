// What the tests in this folder share. Each of its other files has the tests of one group of rules.
//
// A test either runs a whole command, with the helpers in main.tests, or makes a report on a lab
// that has only names and code. Both go through the real Python.
import server/scenarios { CommandResult }
import ../layout { Report }
import ../reader { Source }
import ../reports
import ../scripts
import ../survey { Survey }

// The lines under one of a report's titles, without their indentation.
pub fn section(report: Str, title: Str) -> List<Text> {
  (report.cut_text("{title}:\n").1 else "").cut_text("\n\n").0.lines().map(line => line.trim())
}

pub fn doubts_in(outcome: CommandResult) -> Text {
  section(outcome.stdout, "Not understood").join("\n")
}

pub fn missing_in(outcome: CommandResult) -> Text {
  section(outcome.stdout, "Missing inputs").join("\n")
}

// The names of its missing inputs.
pub fn names_in(report: Report) -> List<Text> {
  section(report.text(), "Missing inputs").map(line => line.cut(',').0)
}

// The scripts are called 0.py, 1.py and so on, and spaces separate the files' names.
pub fn lab(codes: [Str], files: Str) -> Survey {
  sources = List.filled_by(codes.size, at => Source {
    name: "{at}.py",
    code: concat(["import glob, os\n", codes[at]]),
  })

  names = files.words().map(name => Text(name))
  Survey.new(scripts.analyze(sources, names), names)
}

pub fn lost_for(result: Str, codes: [Str], files: Str) -> List<Text> {
  names_in(reports.rebuild(lab(codes, files), result, false))
}

// What's missing for a script with these reads, which both commands have to agree on.
pub fn lost(reads: Str, files: Str) -> List<Text> {
  names = lost_for("all", [reads + total], files)
  expect names_in(reports.check(lab([reads], files))) == names
  names
}

// A plan's lines, without its titles.
pub fn plan_of(result: Str, codes: [Str], files: Str) -> Text {
  text = reports.rebuild(lab(codes, files), result, false).text()
  text.lines().filter(line => line.starts_with("  ")).map(line => line.trim()).join("; ")
}

// The scripts' names are in the opposite order to the one that they have to run in.
pub const pipeline: [(Str, Str)] = [
  (
    "a_summary.py",
    "import glob\nfor f in glob.glob('clean/*.csv'): open(f)\nopen('summary.csv', 'w')",
  ),
  (
    "b_plot.py",
    `h = input(); open(f"clean/{h}.csv"); open("/etc/style"); open(f"plots/{h}.png", "w")`,
  ),
  (
    "c_clean.py",
    `h = input(); open(f"raw/{h}/{h}.csv"); open("scale.txt"); open(f"clean/{h}.csv", "w")`,
  ),
  ("raw/BH1/BH1.csv", ""),
  ("raw/BH1/BH2.csv", ""),
  ("raw/BH2/BH2.csv", ""),
  ("scale.txt", ""),
]

pub const total_script = """
  import glob
  text = "".join(open(f).read() for f in sorted(glob.glob("clean/*.csv")))
  open("all.csv", "w").write(text)
  """

// Pieces of scripts. `asks` gets a borehole h and a run r from the user, and the loops are over
// raw.
pub const total = "\nopen('all', 'w')"
pub const lists = "for f in os.listdir('raw'):\n  "
pub const asks = "h = input(); r = input()\n"
pub const searches = "for f in glob.glob('raw/*.csv'):\n  h = os.path.basename(f)[:-4]; open(f)\n  "
pub const with_depths = searches + `open(f"depth/{h}")` + total
pub const stems = lists + "h = os.path.splitext(f)[0]\n  "

pub const unsure =
  "Not understood:\n  0.py:3 reads depth/\{h}, whose boreholes can't be worked out\n"
