// Compares plans with a model that knows no patterns, and goes through the boreholes one by one.
import ./notation { pattern }
import ./reader
import ./scripts { Access, Script }

type Hole = a | b | c
type Stage = Int where 0 <= it < 4
type Holes = own | all | only(Hole)

// Stage 0 is raw data. Each later stage is made by one script, from earlier stages.
data Input { stage: Stage, holes: Holes }
type Inputs = List<Input> where it.size <= 3
data World { inputs: [Inputs; 3], raw: List<Hole> }

fn World.inputs_of(self, stage: Int) -> List<Input> {
  @inputs[stage - 1].filter(input => input.stage < stage)
}

fn access(direction: reader.Direction, name: Str) -> Access {
  Access { direction, line: 1, pattern: pattern(name), is_outside: false }
}

// The scripts are listed last stage first, so that the order can't be right by luck.
fn World.survey(self) -> Survey {
  var all = List<Script>()
  for stage in reverse 1..4 {
    reads = @inputs_of(stage).map(input => {
      hole = match input.holes {
        :own => "<hole>"
        :all => "<*>"
        :only(one) => one.name
      }

      access(:reads, "{input.stage}/{hole}/{hole}.csv")
    })

    write = access(:writes, "{stage}/<hole>/<hole>.csv")
    all.push(Script { name: "{stage}", accesses: reads + [write], doubts: [] })
  }

  Survey.new(all, Set.of(@raw).keys().map(hole => "0/{hole.name}/{hole.name}.csv") + ["0/a/b.csv"])
}

data Expected { stages: Set<Int> = Set(), originals: Set<Text> = Set(), is_complete: Bool = true }

// A hole of none means every hole.
fn World.collect(self, stage: Int, hole: Hole?, edit expected: Expected) {
  if stage == 0 {
    present = @raw.filter(each => hole is none or hole == each)
    expected.originals.extend(present.map(each => "0/{each.name}/{each.name}.csv"))
    if present.is_empty() { expected.is_complete = false }
    return
  }

  expected.stages.add(stage)
  for input in @inputs_of(stage) {
    wanted: Hole? = match input.holes {
      :own => hole
      :all => none
      :only(one) => one
    }

    @collect(input.stage, wanted, edit expected)
  }
}

test "a plan has the same inputs and scripts as the model" (world: World, hole: Hole) {
  var expected = Expected {}
  world.collect(3, hole, edit expected)

  surveyed = world.survey()
  chosen = for_result(surveyed, "3/{hole.name}/{hole.name}.csv", Set())
  :ordered(positions) = chosen.ordering else panic("the stages have no circle")
  stages = positions.map(position => 3 - position)
  expect Set.of(stages) == expected.stages and stages.last() == 3
  for at, stage in stages {
    expect world.inputs_of(stage).all(input => input.stage == 0 or stages[..at].has(input.stage))
  }

  expect Set.of(chosen.ancestry.originals.keys().map(file => surveyed.listing.names[file]))
    == expected.originals
  expect chosen.ancestry.missing.is_empty() == expected.is_complete
}
