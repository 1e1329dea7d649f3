// Works out which boreholes count for a script, and which of them lack a file for one of its reads.
//
// A borehole here is whatever the script's blanks stand for, so it may as well be a site or a run.
import ./overlap
import ./patterns { Blank, Pattern, Value }
import ./survey { Consumer, Need, Survey, Use }

// The texts of some of a script's blanks, in the order of the census's `blanks`.
pub type Borehole = List<Value>

// The boreholes that one file may belong to. There are several if its name can be split in several
// ways, as BH_1_a can for {hole}_{run}, and then any one of them will do.
pub type Candidates = List<Borehole>

pub type Census {
  script: Size,
  blanks: List<Blank>,
  pub readonly reads: List<Size>,    // the script's reads that have one of those blanks
  pub readonly finders: List<Size>,  // and its searches that do
  // for each of those, the boreholes that have a file
  found: Map<Consumer, Set<Candidates>> = Map(),
  // the same boreholes with only some of their blanks, made when they're first needed
  indexes: Map<(Consumer, List<Blank>), Set<Borehole>> = Map(),
}

// Boreholes are told apart by the blanks that the script's reads and searches share, and by any in
// `also`.
pub fn Census.new(survey: Survey, script: Size, also: [Blank] = []) -> Census {
  blanks = Set.of(survey.shared_blanks[script] + also).into_list()
  reads = survey.reads_by_script[script].filter(
    reading => blanks.any(blank => survey.reads[reading].pattern.has(blank))
  )
  finders = survey.finders_by_script[script].filter(
    finder => blanks.any(blank => survey.finders[finder].search.pattern.has(blank))
  )

  Census { script, blanks, reads, finders }
}

fn only(borehole: Borehole, blanks: [Blank]) -> Borehole {
  borehole.filter(value => blanks.has(value.blank))
}

// Takes note of a read's files. Each has a list of the names that it may have.
pub fn Census.add(edit self, survey: Survey, reading: Size, files: [List<Pattern>]) {
  @note(survey, :reading(reading), files, [])
}

// The same, for the files in a search's reach.
pub fn Census.add_search(edit self, survey: Survey, finder: Size, files: [List<Pattern>]) {
  outputs = survey.writes_by_script[@script].map(write => survey.writes[write].pattern)
  @note(survey, :finder(finder), survey.finders[finder].search.found_among(files), outputs)
}

// `outputs` has the patterns of any results that are still among the files.
fn Census.note(
  edit self,
  survey: Survey,
  consumer: Consumer,
  files: [List<Pattern>],
  outputs: [Pattern],
) {
  pattern = consumer.pattern(survey)
  fuller = (@reads.map(other => survey.reads[other].pattern) + outputs).filter(
    other => other.fixed_size() > pattern.fixed_size() and overlap.is_possible(other, pattern)
  )

  var found = Set<Candidates>()
  for names in files {
    var candidates = names.flat_map(name => overlap.values(@blanks, pattern, name))

    // If a script reads {hole}.csv and {hole}_depth.csv, then BH1_depth.csv is BH1's, and there's
    // no borehole called BH1_depth.
    for other in fuller {
      shared = @blanks.filter(blank => pattern.has(blank) and other.has(blank))
      owners = names.flat_map(name => overlap.values(shared, other, name))
      if not owners.is_empty() { candidates.retain(each => owners.has(only(each, shared))) }
    }

    found.add(candidates)
  }

  @found[consumer] = found
}

fn finding(survey: Survey, finders: [Size], blank: Blank) -> List<Consumer> {
  survey.finding(finders, blank).map(finder => Consumer.finder(finder))
}

// The searches that a blank's texts come from, or else the reads that open all that they find.
fn Census.sources(self, survey: Survey, blank: Blank) -> List<Consumer> {
  finders = finding(survey, @finders, blank)
  if not finders.is_empty() { return finders }
  @reads
    .filter(reading => survey.reads[reading].searched.has(blank))
    .map(reading => Consumer.reading(reading))
}

// The searches or the reads whose files say which texts of a blank count.
fn Census.deciders(self, survey: Survey, blank: Blank) -> List<Consumer> {
  // Of two searches, one inside the other, it's the outer one that found the borehole.
  sources = @sources(survey, blank)
  if not sources.is_empty() { return sources }

  sharing = @reads.filter(reading => survey.reads[reading].pattern.has(blank))
  inner = sharing.filter(reading => not survey.reads[reading].searched.is_empty())
  unopened = @finders.filter(finder => survey.finders[finder].search.pattern.has(blank))
  reads = if inner.is_empty() { sharing } else { inner }
  reads.map(reading => Consumer.reading(reading)) + unopened.map(finder => Consumer.finder(finder))
}

// Whether there's a file for the borehole, or none is needed because none of its blanks is used.
fn Census.is_served(edit self, survey: Survey, consumer: Consumer, borehole: Borehole) -> Bool {
  part = borehole.filter(value => consumer.pattern(survey).has(value.blank))
  if part.is_empty() { return true }

  blanks = part.map(value => value.blank)
  if not @indexes.has((consumer, blanks)) {
    var index = Set<Borehole>()
    for candidates in @found[consumer] { index.extend(candidates.map(each => only(each, blanks))) }
    @indexes[(consumer, blanks)] = index
  }

  @indexes[(consumer, blanks)].has(part)
}

// Those of the boreholes that have, for each blank, a file in one of its consumers, if it has any.
fn Census.found_by(
  edit self,
  survey: Survey,
  consumers: Map<Blank, List<Consumer>>,
  boreholes: [Candidates],
) -> List<Candidates> {
  var kept = Set<Candidates>()
  for candidates in boreholes {
    left = candidates.filter(borehole => borehole.all(value => {
      choice = consumers[value.blank]
      choice.is_empty() or choice.any(consumer => @is_served(survey, consumer, borehole))
    }))

    if not left.is_empty() { kept.add(left) }
  }

  kept.into_list()
}

fn joined(blanks: [Blank], a: Borehole, b: Borehole) -> Borehole {
  both = a + b
  blanks.filter_map(blank => both.first_where(value => value.blank == blank))
}

// If a read has blanks from separate searches, it needs a file for each combination of their names.
fn Census.combinations(self, survey: Survey, reading: Size) -> List<Borehole> {
  own = @blanks.filter(blank => survey.reads[reading].pattern.has(blank))
  var groups = Map<List<Blank>, List<Consumer>>()
  for blank in own {
    for consumer in @sources(survey, blank) {
      group = own.filter(each => consumer.pattern(survey).has(each))
      groups.get_or_insert(group, []).push_unique(consumer)
    }
  }

  all = groups.keys()
  groups.retain((group, _) => not all.any(other => other != group and group.all(b => other.has(b))))
  if groups.size < 2 { return [] }

  var rows: List<Borehole> = [[]], filled = List<Blank>()
  for group, consumers in groups {
    var parts = Set<Borehole>()
    for consumer in consumers {
      for candidates in @found[consumer] { parts.extend(candidates.map(each => only(each, group))) }
    }

    by_overlap = parts.into_list().group_by(part => only(part, filled))
    rows = rows.flat_map(
      row => (by_overlap.get(only(row, group)) else []).map(part => joined(own, row, part))
    )
    filled.extend(group)
  }

  rows
}

// The boreholes that count, once each of the reads and searches has been added.
pub fn Census.counted(edit self, survey: Survey) -> List<Candidates> {
  var all = Set<Candidates>()
  for _, found in @found { all.add_all(found) }
  for reading in @reads {
    all.extend(@combinations(survey, reading).map(row => [row].list()))
  }

  deciders = Map.of(@blanks, blank => (blank, @deciders(survey, blank)))
  @found_by(survey, deciders, all.into_list())
}

// Those of the boreholes whose found names get past the script's tests, to one of its accesses.
pub fn Census.reaching(
  edit self,
  survey: Survey,
  use: Use,
  boreholes: [Candidates],
) -> List<Candidates> {
  if use.finders.is_empty() { return copy boreholes }

  finders = Map.of(@blanks, blank => (blank, finding(survey, use.finders, blank)))
  @found_by(survey, finders, boreholes)
}

// The files that these boreholes need, and that may be missing or lack an input.
pub fn Census.gaps(edit self, survey: Survey, boreholes: [Candidates]) -> List<Need> {
  var gaps = Set<Need>()
  for reading in copy @reads {
    // If several scripts may write a file, each of them needs its inputs for it.
    has_rivals = survey.producers[reading].size > 1
    for candidates in @reaching(survey, survey.reads[reading], boreholes) {
      if has_rivals
          or not candidates.any(borehole => @is_served(survey, :reading(reading), borehole)) {
        forms = names_for(survey.reads[reading].pattern, candidates)
        if not forms.has(survey.reads[reading].pattern) { gaps.add(Need { reading, forms }) }
      }
    }
  }

  gaps.into_list()
}

// The names that a pattern has for a borehole. Any other blank stays a blank.
pub fn names_for(pattern: Pattern, candidates: Candidates) -> List<Pattern> {
  Set.of(candidates.map(borehole => pattern.filled(borehole))).into_list()
}
