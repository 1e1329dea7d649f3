// Compares the missing inputs that are printed with a model that knows no patterns, and goes
// through the boreholes one by one. The scripts are drawn too, and go through the real Python.
import ./reader { Source }
import ./scripts
import ./tests/labs { section }

type Hole = a | b | c

// Folders 0 to 2 hold originals. Each later one is made by one script, from earlier folders.
type Folder = Int where 0 <= it < 6
const first_made = 3

// How a script comes by its boreholes. A search or a listing is of one of the folders that it
// reads.
type Way = asks | searches(Folder) | lists(Folder)
data Step { way: Way, inputs: [Folder; 3] }
data Lab { steps: [Step; 3], is_lost: [[Bool; 3]; 6], was_run: [Bool; 3] }

fn Lab.inputs_of(self, made: Int) -> List<Int> {
  Set.of(@steps[made - first_made].inputs.map(input => input % made)).keys()
}

fn Lab.searched_by(self, made: Int) -> Int? {
  inputs = @inputs_of(made)
  match @steps[made - first_made].way {
    :asks => none
    :searches(choice) | :lists(choice) => inputs[choice % inputs.size]
  }
}

// The reads are on the lines from 5 on.
fn Lab.code_of(self, made: Int) -> Text {
  searched = @searched_by(made) else 0
  start = match @steps[made - first_made].way {
    :asks => "for hole in input():\n  pass\n  pass"
    :searches(_) =>
      "for f in glob.glob('{searched}/*.csv'):\n  hole = os.path.basename(f)[:-4]\n  pass"
    :lists(_) =>
      "for f in os.listdir('{searched}'):\n  if not f.endswith('.csv'): continue\n  hole = f[:-4]"
  }

  reads = @inputs_of(made).map(input => "  open('{input}/' + hole + '.csv')\n").join("")
  "import glob, os\n{start}\n{reads}  open('{made}/' + hole + '.csv', 'w')"
}

fn Lab.is_there(self, folder: Int, hole: Hole) -> Bool {
  not @is_lost[folder][Int(hole)] and (folder < first_made or @was_run[folder - first_made])
}

fn Lab.survey(self) -> Survey {
  total = "import glob\nfor f in glob.glob('5/*.csv'): open(f)\nopen('all.csv', 'w')"
  var sources = [Source { name: "total.py", code: copy total.bytes }].list(), files = List<Text>()
  for folder in 0..6 {
    files.extend(
      Hole.all.filter(hole => @is_there(folder, hole)).map(hole => "{folder}/{hole.name}.csv")
    )
    if folder >= first_made {
      sources.push(Source { name: "{folder}.py", code: @code_of(folder).into_bytes() })
    }
  }

  Survey.new(scripts.analyze(sources), files)
}

// `is_planned` says that the earlier scripts will have been run.
fn Lab.counts(self, made: Int, hole: Hole, is_planned: Bool) -> Bool {
  @inputs_of(made).any(input => {
    would_be_made = is_planned and input >= first_made and @counts(input, hole, is_planned)
    (@searched_by(made) else input) == input and (@is_there(input, hole) or would_be_made)
  })
}

fn Lab.is_bare(self, folder: Int) -> Bool { not Hole.all.any(hole => @is_there(folder, hole)) }

fn Lab.line(self, made: Int, input: Int, hole: Str) -> Text {
  at = @inputs_of(made).find(input) else panic("the script reads that folder")
  "{input}/{hole}.csv, which {made}.py:{5 + at} reads"
}

fn Lab.missing_now(self) -> Set<Text> {
  var lines = Set<Text>()
  for made in first_made..6 {
    for input in @inputs_of(made).filter(input => input < first_made) {
      lost = Hole.all.filter(hole => @counts(made, hole, false) and not @is_there(input, hole))
      names: List<Text> = if @is_bare(input) { [`{hole}`] } else { lost.map(hole => hole.name) }
      lines.extend(names.map(name => @line(made, input, name)))
    }
  }

  lines
}

// Each original that one borehole's file is made from and that's gone, with the script that reads
// it.
fn Lab.lost_for(self, made: Int, hole: Hole) -> List<(Int, Int)> {
  @inputs_of(made).flat_map(input => {
    if input >= first_made { return @lost_for(input, hole) }
    if @is_there(input, hole) { [] } else { [(made, input)] }
  })
}

fn Lab.missing_for_all(self, made: Int) -> Set<Text> {
  var lines = Set<Text>()
  for input in @inputs_of(made) {
    if input >= first_made {
      lines.add_all(@missing_for_all(input))
    } else if @is_bare(input) {
      lines.add(@line(made, input, `{hole}`))
    }
  }

  // A file that was made before has to be made again.
  for hole in Hole.all.filter(hole => @counts(made, hole, true) or @is_there(made, hole)) {
    for (script, input) in @lost_for(made, hole) {
      if not @is_bare(input) { lines.add(@line(script, input, hole.name)) }
    }
  }

  lines
}

fn expect_missing(report: Report, expected: Set<Text>) {
  lines = section(report.text(), "Missing inputs")
  expect lines.sorted().join("\n") == expected.keys().sorted().join("\n")
  expect report.has_problems() == not expected.is_empty()
  for _, of_one_read in lines.group_by(line => line.cut(',').1) { expect of_one_read.is_sorted() }
}

test "the missing inputs are those that the model finds" (lab: Lab, hole: Hole) {
  surveyed = lab.survey()
  expect_missing(check(surveyed), lab.missing_now())
  expect_missing(rebuild(surveyed, "all.csv", false), lab.missing_for_all(5))

  own = lab.lost_for(5, hole).map(((script, input)) => lab.line(script, input, hole.name))
  expect_missing(rebuild(surveyed, "5/{hole.name}.csv", false), Set.of(own))
}
