// Works back from a result to the scripts and the original files that it comes from.
import ./census { Candidates, Census, names_for }
import ./overlap
import ./patterns { Pattern }
import ./survey { Feed, Need, Survey }

// With more forms than this, a read is taken whole, which can only add to what's needed.
const max_forms = 64

pub data Ancestry {
  writes: Set<Size> = Set(),
  originals: Set<Size> = Set(),
  outside: List<Need> = [],  // originals that aren't in the folder, so can't be checked
  missing: List<Need> = [],
}

// A write, and the names that are wanted of it.
data Job { write: Size, wanted: List<Pattern> }

pub type Search {
  pub readonly found: Ancestry = Ancestry {},
  ignored: Set<Feed>,
  seen: Set<Need> = Set(),
  trail: Set<Size> = Set(),  // the scripts between here and the result
  has_met_circle: Bool = false,
  reads_met: Set<Size> = Set(),                   // in the order in which they were first met
  steps: List<Size> = [],                         // the scripts to run, in order, once that's known
  unchecked: List<Job> = [],                      // jobs for which some borehole may lack a file
  boreholes: Map<Job, List<Candidates>> = Map(),  // those that count, for each job that's checked
}

fn narrowed(input: Pattern, output: Pattern, wanted: [Pattern]) -> List<Pattern> {
  if not input.pieces.any(piece => piece is :blank(_) and output.pieces.has(piece)) {
    return [input]
  }

  var forms = Set<Pattern>()
  for form in wanted {
    forms.extend(overlap.narrow(input, output, form) else return [input])
    if forms.size > max_forms { return [input] }
  }

  forms.keys()
}

fn Job.need(self, survey: Survey, reading: Size) -> Need {
  forms = narrowed(survey.reads[reading].pattern, survey.writes[@write].pattern, @wanted)
  Need { reading, forms }
}

// Whether the names that are wanted come from found files that a test keeps from one of the reads,
// as when only boreholes with a .las file need a calibration.
fn Job.skips(self, survey: Survey, reading: Size) -> Bool {
  (input, output) = (survey.reads[reading], survey.writes[@write])
  if input.finders.is_empty() or not @wanted.all(form => form.is_exact()) { return false }

  output.pattern.blanks().any(blank => {
    finders = survey.finding(input.finders, blank)
    not finders.is_empty()
      and survey.finding(output.finders, blank).any(finder => @is_found_by(survey, finder))
      and finders.all(finder => {
        survey.finders[finder].producers.is_empty() and not @is_found_by(survey, finder)
      })
  })
}

// Whether a read belongs to another of the searches that one loop goes through, as in
// glob("*.csv") + glob("*.las"). That search has its own write for the same names, and its own job.
fn Job.leaves_to_twin(self, survey: Survey, reading: Size) -> Bool {
  (input, output) = (survey.reads[reading], survey.writes[@write])
  blanks =
    input.pattern.blanks().filter(blank => not survey.finding(input.finders, blank).is_empty())
  not blanks.any(blank => output.pattern.has(blank))
    and survey.writes_by_script[output.script].any(position => {
      twin = survey.writes[position]
      twin.line == output.line
        and twin.pattern.sample() == output.pattern.sample()
        and blanks.any(blank => twin.pattern.has(blank))
    })
}

// The forms of the files in a search's reach that go with the names that are wanted.
fn Job.reach(self, survey: Survey, finder: Size) -> List<Pattern> {
  narrowed(survey.finders[finder].search.reach(), survey.writes[@write].pattern, @wanted)
}

fn Job.is_found_by(self, survey: Survey, finder: Size) -> Bool {
  files = survey.in_reach(finder, @reach(survey, finder))
  survey.finders[finder].search.finds_any(survey.listing, files)
}

// The writes that may give a need its file.
fn Search.jobs_for(self, survey: Survey, need: Need) -> List<Job> {
  writes = survey.producers[need.reading].filter(write => not @ignored.has(Feed {
    write,
    consumer: :reading(need.reading),
  }))

  jobs_among(survey, writes, need.forms)
}

fn jobs_among(survey: Survey, writes: [Size], forms: [Pattern]) -> List<Job> {
  writes.filter_map(write => {
    wanted = forms.filter(form => survey.writes[write].may_be(form))
    if wanted.is_empty() { none } else { Job { write, wanted } }
  })
}

// Finds what a write needs, to make the names that are wanted.
fn Search.make(edit self, survey: Survey, job: Job) {
  write = survey.writes[job.write]
  @found.writes.add(job.write)

  // Around a circle the names could grow forever. There'll be no order, so the search stops.
  if not @trail.add(write.script) { @has_met_circle = true }
  if @has_met_circle { return }

  var has_blank_left = false
  for reading in survey.reads_by_script[write.script] {
    if job.skips(survey, reading) { continue }
    need = job.need(survey, reading)
    if need.forms.any(form => not form.is_exact()) { has_blank_left = true }
    @supply(survey, need)
  }

  if has_blank_left and not survey.shared_blanks[write.script].is_empty() { @unchecked.push(job) }
  @trail.swap_remove(write.script)
}

fn Search.supply(edit self, survey: Survey, need: Need) {
  if need.forms.is_empty() or not @seen.add(need) { return }
  @reads_met.add(need.reading)

  reading = survey.reads[need.reading]
  files = survey.files_of(reading, need.forms)
  originals = files.filter(file => survey.is_original(file, reading))
  @found.originals.extend(originals)

  jobs = @jobs_for(survey, need)
  for job in jobs {
    @make(survey, job)

    // Each file that was made before has to be made again, so its own inputs have to be there.
    if job.wanted.size == 1 and job.wanted[0].is_exact() { continue }
    for file in files {
      if survey.writers[file].has(job.write) {
        name = Pattern.exact(survey.listing.names[file].char_list())
        @make(survey, Job { write: job.write, wanted: [name] })
      }
    }
  }

  has_source = not originals.is_empty() or not jobs.is_empty()
  if has_source or need.forms.any(form => survey.supplies_itself(reading, form)) { return }
  if reading.is_outside { @found.outside.push(need) } else { @found.missing.push(need) }
}

// The files for a need that are there, or that earlier steps would make, each with its names.
fn Search.files_for(edit self, survey: Survey, need: Need) -> List<List<Pattern>> {
  jobs = @jobs_for(survey, need)
  reading = survey.reads[need.reading]
  made = @made_by(survey, jobs).map(names => names.filter(name => reading.sieve.may_pass(name)))
  survey.inputs(reading, survey.files_of(reading, need.forms), jobs.map(job => job.write)) + made
}

// The same, for one of a job's searches. What it finds isn't an input, so it adds no step.
fn Search.files_in_reach(edit self, survey: Survey, job: Job, finder: Size) -> List<List<Pattern>> {
  forms = job.reach(survey, finder)
  earlier = @steps.first_items(@steps.find(survey.writes[job.write].script) else 0)
  writes =
    survey.finders[finder].producers.filter(write => earlier.has(survey.writes[write].script))
  survey.listing.named(survey.in_reach(finder, forms))
    + @made_by(survey, jobs_among(survey, writes, forms))
}

fn Search.made_by(edit self, survey: Survey, jobs: [Job]) -> List<List<Pattern>> {
  var files = List<List<Pattern>>()
  for job in jobs {
    @check_boreholes(survey, job)
    output = survey.writes[job.write].pattern
    files.push([output])  // Its fixed text may name a borehole.
    for candidates in @boreholes[job] {
      files.push(overlapping(names_for(output, candidates), job.wanted))
    }
  }

  files
}

fn overlapping(names: [Pattern], forms: [Pattern]) -> List<Pattern> {
  names.filter(name => forms.any(form => overlap.is_possible(name, form)))
}

// Finds the boreholes that count for a job, and asks by name for each file that one of them lacks.
fn Search.check_boreholes(edit self, survey: Survey, job: Job) {
  if @boreholes.has(job) { return }
  write = survey.writes[job.write]
  blanks = write.pattern.blanks()

  var census = Census.new(survey, write.script, also: blanks)
  needs = Map.of(census.reads, reading => (reading, job.need(survey, reading)))
  for reading, need in needs { census.add(survey, reading, @files_for(survey, need)) }
  for finder in copy census.finders {
    census.add_search(survey, finder, @files_in_reach(survey, job, finder))
  }

  counted = census.counted(survey)

  tied = overlap.agreed(job.wanted.flat_map(form => overlap.values(blanks, write.pattern, form)))
  for gap in census.gaps(survey, counted) {
    if job.leaves_to_twin(survey, gap.reading) { continue }
    forms = overlapping(gap.forms.map(form => form.filled(tied)), needs[gap.reading].forms)
    @supply(survey, Need { reading: gap.reading, forms })
  }

  @boreholes[job] = census.reaching(survey, write, counted)
}

pub fn of(survey: Survey, result_name: Str, ignored: Set<Feed>) -> Search {
  name = result_name.char_list()
  var search = Search { ignored }
  for position, write in survey.writes {
    if write.pattern.fits(name) and write.sieve.passes(name) {
      search.make(survey, Job { write: position, wanted: [Pattern.exact(name)] })
    }
  }

  search
}

// What's missing, with the files that single boreholes have lost. The boreholes are checked last,
// when the steps are in order, so that there's no circle to go round forever.
pub fn Search.all_missing(edit self, survey: Survey, steps: [Size]) -> List<Need> {
  @steps = copy steps
  known_size = @found.missing.size
  while not @has_met_circle and @unchecked.pop() is some(job) { @check_boreholes(survey, job) }

  if @found.missing.size == known_size { return @found.missing }
  @found.missing.sorted_by(
    need => @reads_met.position(need.reading) else panic("each need was met")
  )
}
