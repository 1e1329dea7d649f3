// Works back from a result to the scripts and the original files that it comes from.
part proofs/tracing

import ./census { Candidates, Census, names_for }
import ./needs { Need }
import ./overlap
import ./own_results
import ./patterns { Pattern }
import ./reach
import ./sparing { Spared }
import ./stated_originals { Unfound }
import ./survey { Feed, Survey }
import ./uses { Use }

// With more forms than this, a read is taken whole, which can only add to what's needed.
const max_forms = 64

pub data Ancestry {
  writes: Set<Size> = Set(),
  originals: Set<Size> = Set(),
  outside: List<Need> = [],  // originals that aren't in the folder, so can't be checked
  missing: List<Need> = [],
  unfound: List<Unfound> = [],
}

// A write's file, and a file that its script reads with the same texts for its blanks.
pub spec data Step { write: Size, made: List<Char>, reading: Size, name: List<Char> }
  where made.size <= Size.max_items() and name.size <= Size.max_items()

// Whether the read may be under a test of a found name that the write isn't under.
spec fn has_test_of_its_own(input: Use, output: Use) -> Bool {
  input.finders.size > 0 and any finder in output.finders { not input.finders.has(finder) }
}

// Whether the script may read the one file to make the other. It leaves out such reads, the files
// that a read skips, and what the claim on narrowing does.
spec fn Step.is_real(self, survey: Survey) -> Bool {
  output = survey.writes.get(@write) else return false
  input = survey.reads.get(@reading) else return false
  input.script == output.script
    and overlap.go_together(input.access.pattern, @name, output.access.pattern, @made)
    and not has_test_of_its_own(input, output)
    and not input.rules_out(@name)
    and not input.access.pattern.has_loose_ending()
    and not patterns.is_only_an_ending(@made)
}

// Whether another script's write may give a read the file with this name.
spec fn may_give(
  survey: Survey,
  ignored: Set<Feed>,
  write: Size,
  reading: Size,
  name: [Char],
) -> Bool {
  output = survey.writes.get(write) else return false
  input = survey.reads.get(reading) else return false
  output.script != input.script
    and output.admits(name)
    and input.admits(name)
    and not ignored.has(Feed { write, consumer: :reading(reading) })
    and not patterns.is_only_an_ending(name)
}

// Whether the first step makes the result, and each later one makes what the one before it reads.
spec fn is_chain(survey: Survey, ignored: Set<Feed>, result_name: [Char], chain: [Step]) -> Bool {
  first = chain.first() else return false
  (every step in chain { step.is_real(survey) })
    and first.made == result_name
    and first.write < survey.writes.size
    and survey.writes[first.write].admits(result_name)
    and every at in 1..chain.size {
      chain[at].made == chain[at - 1].name
        and may_give(survey, ignored, chain[at].write, chain[at - 1].reading, chain[at].made)
    }
}

// Whether it has each original that the need calls for, and has it as missing if nothing could meet
// it. A file that's asked for by name, and that nothing may write first, is an input whatever it
// looks like.
pub spec fn Ancestry.settles(self, survey: Survey, need: Need) -> Bool {
  (every file: Size {
    if need.is_met_by(survey, file) and not need.spared.has(survey.listing.spelling(file)) {
      @originals.has(file)
    }
  })
    and (if need.is_missing(survey) returns true {
      @missing.has(need) and every file: Size {
        if need.names(survey, file) { @originals.has(file) }
      }
    })
}

// Whether it has each write that may give the step its file, and settles a need that has that file
// among its names.
spec fn Ancestry.accounts_for(self, survey: Survey, ignored: Set<Feed>, step: Step) -> Bool {
  @writes.has(step.write)
    and (every write: Size {
      if may_give(survey, ignored, write, step.reading, step.name) { @writes.has(write) }
    })
    and any need: Need {
      need.reading == step.reading and calls_for(need, step.name) and @settles(survey, need)
    }
}

// Whether it accounts for every file that the result is made from, however many scripts lie
// between.
pub spec fn Ancestry.is_complete(
  self,
  survey: Survey,
  ignored: Set<Feed>,
  result_name: [Char],
) -> Bool {
  has_last_writes = every position, write in survey.writes {
    if write.admits(result_name) { @writes.has(position) }
  }

  has_last_writes and every chain: List<Step> {
    if is_chain(survey, ignored, result_name, chain) {
      @accounts_for(survey, ignored, chain[chain.size - 1])
    }
  }
}

// **A stated original is an input wherever the result is made from it,** whatever writes it fits.
pub proof fn having_stated_originals(
  found: Ancestry,
  survey: Survey,
  ignored: Set<Feed>,
  result_name: [Char],
  chain: [Step],
  file: Size,
  stated: Size,
) {
  require found.is_complete(survey, ignored, result_name),
    is_chain(survey, ignored, result_name, chain)

  spec last = chain[chain.size - 1]

  require file < survey.listing.names.size and survey.listing.spelling(file) == last.name
  require stated < survey.stated.names.size and survey.stated.spelling(stated) == last.name
  require survey.reads.get(last.reading) is some(reading) and reading.admits(last.name)

  claim found.originals.has(file)
}

// A write, and the names that are wanted of it, apart from those that are spared.
data Job { write: Size, wanted: List<Pattern>, spared: List<List<Char>> = [] }

// Works back from the result one read at a time, and keeps what it has found on the way.
pub type Planner {
  pub readonly found: Ancestry = Ancestry {},
  assumed: Set<Feed>,  // those that the user says never happen
  ignored: Set<Feed>,  // those too, and once there's an order, any from a script that isn't in it
  seen: Set<Need> = Set(),
  // each search that's been filled, for what, and with what spared
  listed: Set<(Size, List<Pattern>, List<List<Char>>)> = Set(),
  spared: Spared = Spared {},
  trail: Set<Size> = Set(),  // the scripts between here and the result
  pub readonly has_met_circle: Bool = false,
  reads_met: Set<Size> = Set(),                   // in the order in which they were first met
  steps: List<Size> = [],                         // the scripts to run, in order, once that's known
  unchecked: List<Job> = [],                      // jobs for which some borehole may lack a file
  boreholes: Map<Job, List<Candidates>> = Map(),  // those that count, for each job that's checked
}

fn narrowed(input: Pattern, output: Pattern, wanted: [Pattern]) -> List<Pattern> {
  claim every name: List<Char> {
    if any form in wanted { overlap.is_needed(input, name, output, form) } {
      has_name(result, name)
    }
  }

  if not input.pieces.any(piece => piece is :blank(_) and output.pieces.has(piece)) {
    return [input]
  }

  var forms = Set<Pattern>()
  for at, form in wanted {
    invariant every name: List<Char> {
      if any done in wanted[..at] { overlap.is_needed(input, name, output, done) } {
        any kept in forms { kept.has_name(name) }
      }
    }

    forms.extend(overlap.narrow(input, output, form) else return [input])
    if forms.size > max_forms { return [input] }
  }

  forms.keys()
}

fn Job.need(self, survey: Survey, reading: Size, edit spared: Spared) -> Need {
  claim result.reading == reading
  claim every step: Step {
    if step.write == @write
        and step.reading == reading
        and @wants(step.made)
        and step.is_real(survey) {
      calls_for(result, step.name)
    }
  }

  (input, output) = (survey.reads[reading].access.pattern, survey.writes[@write].access.pattern)
  forms = narrowed(input, output, @wanted)
  names = sparing.inputs_of(survey, @spared, output, input, survey.producers[reading])
  Need { reading, forms, spared: spared.agree(:reading(reading), forms, names) }
}

// Whether all that one of its script's patterns leads to in this form is spared.
fn Job.spares(self, survey: Survey, pattern: Pattern, form: Pattern) -> Bool {
  overlap.leads_only_to(pattern, form, survey.writes[@write].access.pattern, @spared)
}

// Whether the names that are wanted all come from numbers that one of the reads skips.
fn Job.is_for_skipped_numbers(self, survey: Survey, reading: Size) -> Bool {
  claim every step: Step {
    if result and step.write == @write and step.reading == reading and @wants(step.made) {
      not step.is_real(survey)
    }
  }

  (input, output) = (survey.reads[reading], survey.writes[@write])
  if not input.skips_numbers() or @wanted.any(form => output.skips(form)) { return false }

  forms = narrowed(input.access.pattern, output.access.pattern, @wanted)
  Need { reading, forms }.is_skipped(survey)
}

// Whether they come from found files that a test keeps from one of the reads, as when only
// boreholes with a .las file need a calibration.
fn Job.fails_test_of(self, survey: Survey, reading: Size) -> Bool {
  claim if result {
    has_test_of_its_own(survey.reads[reading], survey.writes[@write])
  }

  (input, output) = (survey.reads[reading], survey.writes[@write])
  if input.finders.is_empty() or not @wanted.all(form => form.is_exact()) { return false }

  output.access.pattern.blanks().any(blank => {
    finders = survey.finding(input.finders, blank)
    not finders.is_empty()
      and survey.finding(output.finders, blank).any(finder => @is_found_by(survey, finder))
      and finders.all(finder => {
        survey.finders[finder].producers.is_empty() and not @is_found_by(survey, finder)
      })
  })
}

// Whether a read belongs to another of the searches that one loop goes through, as in
// glob("*.csv") + glob("*.las"). That search has its own write for the same names, and its own job.
fn Job.leaves_to_twin(self, survey: Survey, reading: Size) -> Bool {
  (input, output) = (survey.reads[reading], survey.writes[@write])
  finders = survey.finders_by_script[input.script]
  blanks =
    input.access.pattern.blanks().filter(blank => not survey.finding(finders, blank).is_empty())
  not blanks.any(blank => output.access.pattern.has(blank))
    and survey.writes_by_script[output.script].any(position => {
      twin = survey.writes[position]
      twin.access.line == output.access.line
        and twin.access.pattern.sample() == output.access.pattern.sample()
        and blanks.any(blank => twin.access.pattern.has(blank))
    })
}

// The forms of the files in a search's reach that go with the names that are wanted.
fn Job.reach(self, survey: Survey, finder: Size) -> List<Pattern> {
  narrowed(survey.finders[finder].search.reach(), survey.writes[@write].access.pattern, @wanted)
}

// The names in those forms that are spared.
fn Job.spared_in_reach(
  self,
  survey: Survey,
  finder: Size,
  forms: [Pattern],
  edit spared: Spared,
) -> List<List<Char>> {
  if @spared.is_empty() { return [] }

  (own, output) = (survey.finders[finder], survey.writes[@write].access.pattern)
  names = sparing.inputs_of(survey, @spared, output, own.search.reach(), own.producers)
  spared.agree(:finder(finder), forms, names)
}

fn Job.is_found_by(self, survey: Survey, finder: Size) -> Bool {
  files = reach.files_of(survey, survey.finders[finder], @reach(survey, finder))
  survey.finders[finder].search.finds_any(survey.listing, files)
}

// The writes that may give a need its file.
fn Planner.jobs_for(self, survey: Survey, need: Need) -> List<Job> {
  claim every name: List<Char> {
    every write: Size {
      if calls_for(need, name) and may_give(survey, @ignored, write, need.reading, name) {
        any job in result { job.write == write and job.wants(name) }
      }
    }
  }

  claim if need.may_be_supplied(survey) returns false { result.is_empty() }

  writes = survey.producers[need.reading].filter(write => not @ignored.has(Feed {
    write,
    consumer: :reading(need.reading),
  }))

  jobs_among(survey, writes, need.forms, need.spared)
}

fn jobs_among(survey: Survey, writes: [Size], forms: [Pattern], spared: [List<Char>]) -> List<Job> {
  claim every write in writes {
    every name: List<Char> {
      if write < survey.writes.size
          and survey.writes[write].admits(name)
          and has_name(forms, name)
          and not spared.has(name)
          and not patterns.is_only_an_ending(name) {
        any job in result { job.write == write and job.wants(name) }
      }
    }
  }

  claim every job in result {
    writes.has(job.write) and any form in forms { survey.writes[job.write].may_make(form) }
  }

  writes.filter_map(write => {
    output = survey.writes[write]
    wanted = forms.filter(form => {
      output.may_make(form)
        and not overlap.leads_only_to(output.access.pattern, form, output.access.pattern, spared)
    })

    if wanted.is_empty() { return none }
    Job { write, wanted, spared: sparing.outputs_of(output, wanted, spared) }
  })
}

// Finds what a write needs, to make the names that are wanted. If they're part of a wider job, that
// one checks the boreholes of any read that isn't tied to them.
fn Planner.make(edit self, survey: Survey, job: Job, is_part: Bool = false) {
  claim @grows_from(survey, old self) and @has_made(survey, job)

  write = survey.writes[job.write]
  @found.writes.add(job.write)

  // Around a circle the names could grow forever. There'll be no order, so the planner stops.
  if not @trail.add(write.script) { @has_met_circle = true }
  proof seeing_nothing_new(survey, old self, self)
  if @has_met_circle { return }

  var has_blank_left = false
  reads = survey.reads_by_script[write.script]
  for at, reading in reads {
    invariant @grows_from(survey, old self) and @found.writes.has(job.write)
    invariant every step: Step {
      if step.write == job.write
          and reads[..at].has(step.reading)
          and job.wants(step.made)
          and step.is_real(survey) {
        @asks_for(step.reading, step.name)
      }
    }

    if job.is_for_skipped_numbers(survey, reading) or job.fails_test_of(survey, reading) {
      continue
    }

    need = job.need(survey, reading, edit @spared)
    is_checked = is_part and need.forms == [survey.reads[reading].access.pattern]
    if not is_checked and need.forms.any(form => not form.is_exact()) { has_blank_left = true }
    spec before = self
    @supply(survey, need)
    proof {
      growing(survey, old self, before, self)
      staying_made(survey, before, self)
    }
  }

  prove @has_made(survey, job) by { unfold @has_made(survey, job) }
  spec supplied = self
  @fill_listings(survey, job)
  proof {
    growing(survey, old self, supplied, self)
    staying_made(survey, supplied, self)
  }

  spec done = self
  if has_blank_left and not survey.shared_blanks[write.script].is_empty() { @unchecked.push(job) }
  @trail.swap_remove(write.script)
  proof {
    seeing_nothing_new(survey, done, self)
    growing(survey, old self, done, self)
    staying_made(survey, done, self)
  }
}

// Does the jobs that fill what a job's script lists, as if it opened the files that it finds.
// Any that's a stated original is an input instead.
fn Planner.fill_listings(edit self, survey: Survey, job: Job) {
  claim @grows_from(survey, old self)

  for position in survey.finders_by_script[survey.writes[job.write].script] {
    finder = survey.finders[position]
    writes = finder.fillers.filter(write => {
      not @ignored.has(Feed { write, consumer: :finder(position) })
        and finder.search.may_notice(survey.writes[write].access.pattern)
    })

    if writes.is_empty() and finder.originals.names.is_empty() { continue }

    spec before = self
    forms = job.reach(survey, position)
    spared = job.spared_in_reach(survey, position, forms, edit @spared)
    is_new = @listed.add((position, forms, spared))
    proof {
      seeing_nothing_new(survey, before, self)
      growing(survey, old self, before, self)
    }

    if not is_new { continue }

    (there, gone) = stated_originals.sought_by(survey, finder, forms, spared)
    @found.originals.extend(there)
    @found.unfound.extend(gone)
    spec noted = self
    files = reach.files_of(survey, finder, forms).filter(file => {
      finder.search.may_notice(Pattern.exact(survey.listing.names[file].char_list()))
    })

    @make_all(survey, jobs_among(survey, writes, forms, spared), files)
    proof { growing(survey, before, noted, self) }
  }
}

// Does each of the jobs. `files` has any that they may have made before.
fn Planner.make_all(edit self, survey: Survey, jobs: [Job], files: [Size]) {
  claim @grows_from(survey, old self) and every job in jobs { @has_made(survey, job) }

  for at, job in jobs {
    // A job that's done stays done, since nothing that's found is taken back.
    invariant @grows_from(survey, old self) and every done in jobs[..at] { @has_made(survey, done) }

    spec before = self
    @make(survey, job)
    spec made = self
    @make_again(survey, job, files)

    // Growth carries over from one call to the next.
    proof {
      growing(survey, before, made, self)
      growing(survey, old self, before, self)
      staying_made(survey, before, self)
      staying_made(survey, made, self)
    }
  }
}

// Each file that was made before has to be made again, so its own inputs have to be there.
fn Planner.make_again(edit self, survey: Survey, job: Job, files: [Size]) {
  claim @grows_from(survey, old self)

  if job.wanted.size == 1 and job.wanted[0].is_exact() { return }
  for file in files {
    if not survey.writers[file].has(job.write) or survey.listing.is_among(file, job.spared) {
      continue
    }

    name = Pattern.exact(survey.listing.names[file].char_list())
    spec before = self
    @make(survey, Job { write: job.write, wanted: [name] }, is_part: true)
    proof growing(survey, old self, before, self)
  }
}

// Takes note of a need's originals, or that it has no source at all.
fn Ancestry.settle(edit self, survey: Survey, need: Need, files: [Size], has_jobs: Bool) {
  proved require need.reading < survey.reads.size
  proved require every file: Size {
    files.has(file) == any form in need.forms {
      survey.listing.offers(file, form, survey.reads[need.reading].sieve)
    }
  }

  proved require if need.may_be_supplied(survey) returns false { not has_jobs }
  claim @settles(survey, need) and @writes == old @writes
  claim every file in old @originals { @originals.has(file) }
  claim only_adds(survey, old @missing, @missing)

  reading = survey.reads[need.reading]
  originals = files.filter(file => own_results.is_original(survey, file, reading))
  prove every file: Size { originals.has(file) == need.is_met_by(survey, file) }
  @originals.extend(originals.filter(file => not survey.listing.is_among(file, need.spared)))
  @missing.append(stated_originals.lost_to(survey, need))

  if not originals.is_empty() or need.may_be_written(survey, has_producer: has_jobs) {
    prove if need.is_missing(survey) returns true { false }  // So it isn't missing.
    return
  }

  // A file that looks like a result will have to do, if it's named and nothing is going to make it.
  @originals.extend(survey.files_of(reading, need.forms.filter(form => form.is_exact())))

  if reading.access.is_outside { @outside.push(need) } else { @missing.push(need) }
}

fn Planner.supply(edit self, survey: Survey, need: Need) {
  claim @grows_from(survey, old self) and (need.forms.is_empty() or @seen.has(need))
  claim only_adds(survey, old @found.missing, @found.missing)

  if need.forms.is_empty() or not @seen.add(need) { return }
  @reads_met.add(need.reading)

  files = survey.files_of(survey.reads[need.reading], need.forms)
  jobs = @jobs_for(survey, need)
  @found.settle(survey, need, files, has_jobs: not jobs.is_empty())
  spec settled = self
  @make_all(survey, jobs, files)
  proof supplying(survey, old self, settled, self, need, jobs)
}

// The files for a need that are there, or that earlier steps would make, each with its names.
fn Planner.files_for(edit self, survey: Survey, need: Need) -> List<List<Pattern>> {
  claim only_adds(survey, old @found.missing, @found.missing)

  jobs = @jobs_for(survey, need)
  reading = survey.reads[need.reading]
  made = @made_by(survey, jobs).map(names => names.filter(name => reading.sieve.may_pass(name)))
  makers = survey.producers[need.reading].filter(write => not @assumed.has(Feed {
    write,
    consumer: :reading(need.reading),
  }))

  links: List<List<Pattern>> = survey.broken.opened_by(reading, need.forms).map(name => [name])
  own_results.others_among(survey, reading, survey.files_of(reading, need.forms), makers)
    + made
    + links
}

// The same, for one of a job's searches.
fn Planner.files_in_reach(
  edit self,
  survey: Survey,
  job: Job,
  finder: Size,
) -> List<List<Pattern>> {
  claim only_adds(survey, old @found.missing, @found.missing)

  forms = job.reach(survey, finder)
  earlier = @steps.first_items(@steps.find(survey.writes[job.write].script) else 0)
  writes =
    survey.finders[finder].producers.filter(write => earlier.has(survey.writes[write].script))
  spared = job.spared_in_reach(survey, finder, forms, edit @spared)
  reach.of(survey, survey.finders[finder], forms)
    + @made_by(survey, jobs_among(survey, writes, forms, spared))
}

fn Planner.made_by(edit self, survey: Survey, jobs: [Job]) -> List<List<Pattern>> {
  claim only_adds(survey, old @found.missing, @found.missing)

  var files = List<List<Pattern>>()
  for job in jobs {
    @check_boreholes(survey, job)
    output = survey.writes[job.write].access.pattern
    files.push([output])  // Its fixed text may name a borehole.
    for candidates in @boreholes[job] {
      names = names_for(output, candidates).filter(
        name => not job.spares(survey, output, name) and not survey.writes[job.write].skips(name)
      )
      files.push(overlapping(names, job.wanted))
    }
  }

  files
}

fn overlapping(names: [Pattern], forms: [Pattern]) -> List<Pattern> {
  names.filter(name => forms.any(form => overlap.is_possible(name, form)))
}

// Finds the boreholes that count for a job, and asks by name for each file that one of them lacks.
fn Planner.check_boreholes(edit self, survey: Survey, job: Job) {
  claim only_adds(survey, old @found.missing, @found.missing)

  if @boreholes.has(job) { return }
  write = survey.writes[job.write]
  blanks = write.access.pattern.blanks()

  var census = Census.new(survey, write.script, also: blanks)
  needs = Map.of(census.reads, reading => (reading, job.need(survey, reading, edit @spared)))
  for reading, need in needs { census.add(survey, reading, @files_for(survey, need)) }
  for finder in copy census.finders {
    census.add_search(survey, finder, @files_in_reach(survey, job, finder))
  }

  counted = census.counted(survey)

  tied =
    overlap.agreed(job.wanted.flat_map(form => overlap.values(blanks, write.access.pattern, form)))
  for gap in census.gaps(survey, counted) {
    if job.leaves_to_twin(survey, gap.reading) or gap.is_skipped(survey) { continue }
    forms = overlapping(gap.forms.map(form => form.filled(tied)), needs[gap.reading].forms)
    if forms.all(form => job.spares(survey, survey.reads[gap.reading].access.pattern, form)) {
      continue
    }

    @supply(survey, Need { reading: gap.reading, forms })
  }

  @boreholes[job] = census.reaching(survey, write, counted)
}

fn jobs_for_result(survey: Survey, name: List<Char>) -> List<Job> {
  claim every write in 0..survey.writes.size {
    if survey.writes[write].admits(name) {
      any job in result { job.write == write and job.wants(name) }
    }
  }

  var jobs = List<Job>()
  for position, write in survey.writes {
    if write.access.pattern.fits(name) and write.sieve.passes(name) {
      jobs.push(Job { write: position, wanted: [Pattern.exact(name)] })
    }
  }

  jobs
}

pub fn of(survey: Survey, result_name: List<Char>, ignored: Set<Feed>) -> Planner {
  claim result.has_met_circle or result.found.is_complete(survey, ignored, result_name)
  claim every need in result.found.missing { need.lacks_original(survey) }

  var planner = Planner { assumed: ignored, ignored }
  jobs = jobs_for_result(survey, result_name)
  planner.make_all(survey, jobs, [])
  proof {
    if not planner.has_met_circle { accounting(planner, survey, result_name) }
  }

  planner
}

// What's missing, with broken links and the files that single boreholes have lost. The boreholes
// are checked last, when the steps are in order, so that there's no circle to go round forever.
pub fn Planner.all_missing(edit self, survey: Survey, steps: [Size]) -> List<Need> {
  claim only_adds(survey, old @found.missing, result)

  @steps = copy steps
  running = Set.of(steps)
  @ignored.extend(survey.feeds().filter(feed => not running.has(survey.writes[feed.write].script)))

  known_size = @found.missing.size
  for need in @seen.map(each => each.for_broken_links(survey)).flat_map(needs => needs) {
    @supply(survey, need)
  }

  while @unchecked.pop() is some(job) { @check_boreholes(survey, job) }

  if @found.missing.size == known_size { return @found.missing }
  @found.missing.sorted_by(
    need => @reads_met.position(need.reading) else panic("each need was met")
  )
}
