// Compares plans with a model that knows no patterns, and goes through the boreholes one by one.
import ./accesses { Access, Direction }
import ./notation { pattern }
import ./scripts { Script }

type Hole = a | b | c
type Stage = Int where 0 <= it < 4
type Holes = own | all | only(Hole)

// Stage 0 is raw data. Each later stage is made by one script, from earlier stages.
data Input { stage: Stage, holes: Holes }
type Inputs = List<Input> where it.size <= 3
data World { inputs: [Inputs; 3], raw: List<Hole> }

fn World.inputs_of(self, stage: Int) -> List<Input> {
  @inputs[stage - 1].filter(input => input.stage < stage)
}

fn access(direction: Direction, name: Str) -> Access {
  Access { direction, line: 1, pattern: pattern(name), is_outside: false }
}

// The scripts are listed last stage first, so that the order can't be right by luck.
fn World.survey(self, more_files: [Text] = [], stated: [Text] = []) -> Survey {
  var all = List<Script>()
  for stage in reverse 1..4 {
    reads = @inputs_of(stage).map(input => {
      hole = match input.holes {
        :own => "<hole>"
        :all => "<*>"
        :only(one) => one.name
      }

      access(:reads, "{input.stage}/{hole}/{hole}.csv")
    })

    write = access(:writes, "{stage}/<hole>/<hole>.csv")
    all.push(Script { name: "{stage}", accesses: reads + [write], doubts: [] })
  }

  raw = Set.of(@raw).keys().map(hole => "0/{hole.name}/{hole.name}.csv")
  Survey.new(all, raw + ["0/a/b.csv"] + more_files, stated)
}

data Expected { stages: Set<Int> = Set(), originals: Set<Text> = Set(), is_complete: Bool = true }

// A hole of none means every hole.
fn World.collect(self, stage: Int, hole: Hole?, edit expected: Expected) {
  if stage == 0 {
    present = @raw.filter(each => hole is none or hole == each)
    expected.originals.extend(present.map(each => "0/{each.name}/{each.name}.csv"))
    if present.is_empty() { expected.is_complete = false }
    return
  }

  expected.stages.add(stage)
  for input in @inputs_of(stage) {
    wanted: Hole? = match input.holes {
      :own => hole
      :all => none
      :only(one) => one
    }

    @collect(input.stage, wanted, edit expected)
  }
}

test "a plan has the same inputs and scripts as the model" (world: World, hole: Hole) {
  var expected = Expected {}
  world.collect(3, hole, edit expected)

  surveyed = world.survey()
  chosen = for_result(surveyed, "3/{hole.name}/{hole.name}.csv", Set())
  :ordered(positions) = chosen.ordering else panic("the stages have no circle")
  stages = positions.map(position => 3 - position)
  expect Set.of(stages) == expected.stages and stages.last() == 3
  for at, stage in stages {
    expect world.inputs_of(stage).all(input => input.stage == 0 or stages[..at].has(input.stage))
  }

  expect Set.of(chosen.ancestry.originals.keys().map(file => surveyed.listing.names[file]))
    == expected.originals
  expect chosen.ancestry.missing.is_empty() == expected.is_complete
}

// The same model, in which any stage's file for any hole may be stated to be an original.
data HandMade { stage: Stage, hole: Hole, is_there: Bool }
type HandMadeFiles = List<HandMade> where it.size <= 6

fn hole_file(stage: Int, hole: Str) -> Text { "{stage}/{hole}/{hole}.csv" }

// The hole "other" stands for all that have no file yet.
fn World.trace(
  self,
  stage: Int,
  hole: Str,
  stated: Set<Text>,
  edit needed: Set<Text>,
  edit stages: Set<Int>,
) {
  if stage == 0 or stated.has(hole_file(stage, hole)) {
    needed.add(hole_file(stage, hole))
    return
  }

  stages.add(stage)
  for input in @inputs_of(stage) {
    wanted: List<Text> = match input.holes {
      :own => [hole]
      :all => ["a", "b", "c", "other"]
      :only(one) => [one.name]
    }

    for each in wanted { @trace(input.stage, each, stated, edit needed, edit stages) }
  }
}

test "a stated original is an input or missing just when it's needed, and needs nothing itself" (
  world: World,
  hand_made: HandMadeFiles,
  hole: Hole,
) {
  stated = Set.of(hand_made.map(each => hole_file(each.stage, each.hole.name)))
  there = hand_made.filter(each => each.is_there and each.stage > 0)
  surveyed = world.survey(
    Set.of(there.map(each => hole_file(each.stage, each.hole.name))).keys(),
    stated.keys(),
  )

  var needed = Set<Text>(), stages = Set<Int>()
  world.trace(3, hole.name, stated, edit needed, edit stages)
  if stages.is_empty() { needed.clear() }  // The result is itself an original.

  chosen = for_result(surveyed, hole_file(3, hole.name), Set())
  :ordered(positions) = chosen.ordering else panic("the stages have no circle")
  expect Set.of(positions.map(position => 3 - position)) == stages

  files = Set.of(surveyed.listing.names)
  expect Set.of(chosen.ancestry.originals.map(file => surveyed.listing.names[file]))
    == needed.intersection(files)

  lost = chosen.ancestry.missing.filter(need => need.is_one_name())
  missing = Set.of(lost.map(need => need.forms[0].text()))
  expect missing.intersection(stated) == needed.intersection(stated).difference(files)
  expect needed.has_all(missing)
}

// A second model, with two families of raw files, files that were made before, scripts that rewrite
// a file in place, and scripts that write to the same folder.
type Folder = Int where 0 <= it < 5
data Read { folder: Folder, holes: Holes }

// It writes one hole's file or each hole's, and reads earlier folders.
data Recipe { output: Folder, only: Hole?, reads: [Read; 2], is_in_place: Bool }
data Lab { recipes: [Recipe; 4], is_there: [[Bool; 3]; 5] }

fn file_name(folder: Int, hole: Str) -> Text { "{folder}/{hole}.csv" }

fn Recipe.written(self) -> Read {
  Read { folder: @output, holes: if @only is some(hole) { :only(hole) } else { :own } }
}

// Folders 0 and 1 are raw, so all that a script can do there is to change a file in place.
fn Recipe.inputs(self) -> List<Read> {
  if @output < 2 { return [@written()] }
  earlier = @reads.map(each => Read { ..each, folder: each.folder % @output })
  Set.of(if @is_in_place { earlier + [@written()] } else { earlier }).keys()
}

// Each search has a wildcard of its own.
fn Read.notation(self) -> Text {
  file_name(@folder, match @holes {
    :own => "<hole>"
    :all => "<*{@folder}>"
    :only(one) => one.name
  })
}

// A hole of none means every hole.
fn Read.hole_for(self, hole: Hole?) -> Hole? {
  match @holes {
    :own => hole
    :all => none
    :only(one) => one
  }
}

fn may_agree(a: Hole?, b: Hole?) -> Bool { a is none or b is none or a == b }

fn Lab.survey(self) -> Survey {
  all = List.filled_by(4, script => {
    recipe = @recipes[script]
    accesses = recipe.inputs().map(input => access(:reads, input.notation()))
      + [access(:writes, recipe.written().notation())]
    Script { name: "{script}", accesses, doubts: [] }
  })

  var files = List<Text>()
  for folder in 0..5 {
    files.extend(@present(folder, none).map(hole => file_name(folder, hole.name)))
  }

  Survey.new(all, files)
}

fn Lab.present(self, folder: Int, hole: Hole?) -> List<Hole> {
  Hole.all.filter(each => @is_there[folder][Int(each)] and may_agree(each, hole))
}

fn Lab.writers(self, folder: Int, hole: Hole?) -> List<Int> {
  [0, 1, 2, 3].filter(
    script => @recipes[script].output == folder and may_agree(@recipes[script].only, hole)
  )
}

fn Lab.makers(self, reader: Int, folder: Int, hole: Hole?) -> List<Int> {
  @writers(folder, hole).filter(script => script != reader)
}

fn Lab.feeds(self, producer: Int, consumer: Int) -> Bool {
  @recipes[consumer].inputs()
    .any(input => @makers(consumer, input.folder, input.hole_for(none)).has(producer))
}

// Whether a read has a file for the hole, or will have once the earlier scripts are run.
fn Lab.will_have(self, reader: Int, folder: Int, hole: Hole) -> Bool {
  @is_there[folder][Int(hole)]
    or @makers(reader, folder, hole)
      .any(script => @recipes[script].only == hole or @counts(script, hole))
}

fn Lab.counts(self, script: Int, hole: Hole) -> Bool {
  @recipes[script].inputs()
    .any(input => input.holes is :own and @will_have(script, input.folder, hole))
}

data Outcome {
  originals: Set<Text> = Set(),
  missing: Set<(Int, Text)> = Set(),  // each with the script that reads it
  jobs: Set<(Int, Hole?)> = Set(),
}

fn Lab.make(self, script: Int, hole: Hole?, edit outcome: Outcome) {
  own = if @recipes[script].only is none { hole } else { none }
  if not outcome.jobs.add((script, own)) { return }
  for input in @recipes[script].inputs() {
    @supply(script, input.folder, input.hole_for(own), edit outcome)
  }
}

fn Lab.supply(self, reader: Int, folder: Int, hole: Hole?, edit outcome: Outcome) {
  originals = @present(folder, hole).filter(each => @makers(reader, folder, each).is_empty())
  outcome.originals.extend(originals.map(each => file_name(folder, each.name)))

  makers = @makers(reader, folder, hole)
  for maker in makers {
    @make(maker, hole, edit outcome)
    for each in @present(folder, hole) { @make(maker, each, edit outcome) }
  }

  if originals.is_empty() and makers.is_empty() {
    outcome.missing.add((reader, file_name(folder, hole?.name else "\0")))
  }
}

// What's missing if each script that goes through the holes is asked for these ones by name.
fn Lab.missing_with(
  self,
  outcome: Outcome,
  is_asked: fn(Int, Int, Hole) -> Bool,
) -> Set<(Int, Text)> {
  var wider = copy outcome, size = 0
  while size < wider.jobs.size {
    size = wider.jobs.size
    for (script, own) in wider.jobs.keys() {
      for input in @recipes[script].inputs().filter(input => input.holes is :own and own is none) {
        for hole in Hole.all.filter(hole => is_asked(script, input.folder, hole)) {
          @supply(script, input.folder, hole, edit wider)
        }
      }
    }
  }

  wider.missing
}

test "a plan agrees with the model, with files that are made already, rewritten or in conflict" (
  lab: Lab,
) {
  surveyed = lab.survey()
  for (folder, hole) in [0, 1, 2, 3, 4].flat_map(folder => Hole.all.map(hole => (folder, hole))) {
    var expected = Outcome {}
    for script in lab.writers(folder, hole) { lab.make(script, hole, edit expected) }
    needed = Set.of(expected.jobs.map(((script, _)) => script)).keys().sorted()
    chosen = for_result(surveyed, file_name(folder, hole.name), Set())

    // Only scripts that rewrite the same file can feed each other.
    has_circle = needed.any(a => needed.any(b => lab.feeds(a, b) and lab.feeds(b, a)))
    expect (chosen.ordering is :stuck(_)) == has_circle
    :ordered(order) = chosen.ordering else continue
    expect order.map(script => Int(script)).sorted() == needed
    for at, script in order {
      expect not order[at..].any(later => lab.feeds(later, script))
    }

    expect Set.of(chosen.ancestry.originals.map(file => surveyed.listing.names[file]))
      == expected.originals

    // Each script has one write, so a write's position is its script's.
    rivals = needed.flat_map(
      a => needed
        .filter(b => a < b and lab.writers(lab.recipes[a].output, lab.recipes[a].only).has(b))
        .map(b => (a, b))
    )
    expect chosen.conflicts(surveyed).map(each => (Int(each.first), Int(each.second))) == rivals

    // Where scripts are in conflict, a file may also be asked for that one of them would make.
    missing = Set.of(
      chosen.ancestry.missing.flat_map(
        need => need.forms.map(form => (Int(surveyed.reads[need.reading].script), form.sample()))
      )
    )
    lost = lab.missing_with(
      expected,
      (script, input, each) => lab.counts(script, each) and not lab.will_have(script, input, each),
    )
    expect lost.difference(missing).is_empty()
    if surveyed.conflicts.is_empty() { expect missing == lost }
    expect missing.difference(
      lab.missing_with(expected, (script, _, each) => lab.counts(script, each))
    ).is_empty()
  }
}
