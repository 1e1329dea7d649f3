// Works out which boreholes count for a script, and which of them lack a file for one of its reads.
//
// A borehole here is whatever the script's blanks stand for, so it may as well be a site or a run.
import ./overlap
import ./patterns { Blank, Pattern, Value }
import ./survey { Need, Survey }

// The texts of some of a script's blanks, in the order of the census's `blanks`.
pub type Borehole = List<Value>

// The boreholes that one file may belong to. There are several if its name can be split in several
// ways, as BH_1_a can for {hole}_{run}, and then any one of them will do.
pub type Candidates = List<Borehole>

pub type Census {
  blanks: List<Blank>,
  pub readonly reads: List<Size>,             // the script's reads that have one of those blanks
  found: Map<Size, Set<Candidates>> = Map(),  // for each read, the boreholes that have a file
  // the same boreholes with only some of their blanks, made when they're first needed
  indexes: Map<(Size, List<Blank>), Set<Borehole>> = Map(),
}

// Boreholes are told apart by the blanks that the script's reads share, and by any in `also`.
pub fn Census.new(survey: Survey, script: Size, also: [Blank] = []) -> Census {
  blanks = Set.of(survey.shared_blanks[script] + also).into_list()
  reads = survey.reads_by_script[script].filter(
    reading => blanks.any(blank => survey.reads[reading].pattern.has(blank))
  )

  Census { blanks, reads }
}

fn only(borehole: Borehole, blanks: [Blank]) -> Borehole {
  borehole.filter(value => blanks.has(value.blank))
}

// Takes note of a read's files. Each has a list of the names that it may have.
pub fn Census.add(edit self, survey: Survey, reading: Size, files: [List<Pattern>]) {
  pattern = survey.reads[reading].pattern
  fuller = @reads
    .map(other => survey.reads[other].pattern)
    .filter(
      other => other.fixed_size() > pattern.fixed_size() and overlap.is_possible(other, pattern)
    )

  var found = Set<Candidates>()
  for names in files {
    var candidates = names.flat_map(name => overlap.values(@blanks, pattern, name))

    // If a script reads {hole}.csv and {hole}_depth.csv, then BH1_depth.csv is BH1's, and there's
    // no borehole called BH1_depth.
    for other in fuller {
      shared = @blanks.filter(blank => pattern.has(blank) and other.has(blank))
      owners = names.flat_map(name => overlap.values(shared, other, name))
      if not owners.is_empty() { candidates.retain(each => owners.has(only(each, shared))) }
    }

    found.add(candidates)
  }

  @found[reading] = found
}

// The reads whose files say which texts of a blank count.
fn Census.deciders(self, survey: Survey, blank: Blank) -> List<Size> {
  sharing = @reads.filter(reading => survey.reads[reading].pattern.has(blank))
  searches = sharing.filter(reading => not survey.reads[reading].searched.is_empty())
  if searches.is_empty() { return sharing }

  // Of two searches, one inside the other, it's the outer one that found the borehole.
  finders = searches.filter(reading => survey.reads[reading].searched.has(blank))
  if finders.is_empty() { searches } else { finders }
}

// Whether a read has a file for the borehole, or needs none because it has none of its blanks.
fn Census.is_served(edit self, survey: Survey, reading: Size, borehole: Borehole) -> Bool {
  part = borehole.filter(value => survey.reads[reading].pattern.has(value.blank))
  if part.is_empty() { return true }

  blanks = part.map(value => value.blank)
  if not @indexes.has((reading, blanks)) {
    var index = Set<Borehole>()
    for candidates in @found[reading] { index.extend(candidates.map(each => only(each, blanks))) }
    @indexes[(reading, blanks)] = index
  }

  @indexes[(reading, blanks)].has(part)
}

// The boreholes that count, once each of the reads has been added.
pub fn Census.counted(edit self, survey: Survey) -> List<Candidates> {
  var all = Set<Candidates>()
  for _, found in @found { all.add_all(found) }

  deciders = Map.of(@blanks, blank => (blank, @deciders(survey, blank)))
  var counted = Set<Candidates>()
  for candidates in all {
    left = candidates.filter(
      borehole => borehole.all(
        value => deciders[value.blank].any(reading => @is_served(survey, reading, borehole))
      )
    )

    if not left.is_empty() { counted.add(left) }
  }

  counted.into_list()
}

// The files that these boreholes need, and that may be missing or lack an input.
pub fn Census.gaps(edit self, survey: Survey, boreholes: [Candidates]) -> List<Need> {
  var gaps = Set<Need>()
  for reading in copy @reads {
    // If several scripts may write a file, each of them needs its inputs for it.
    has_rivals = survey.producers[reading].size > 1
    for candidates in boreholes {
      if has_rivals or not candidates.any(borehole => @is_served(survey, reading, borehole)) {
        forms = names_for(survey.reads[reading].pattern, candidates)
        if not forms.has(survey.reads[reading].pattern) { gaps.add(Need { reading, forms }) }
      }
    }
  }

  gaps.into_list()
}

// The names that a pattern has for a borehole. Any other blank stays a blank.
pub fn names_for(pattern: Pattern, candidates: Candidates) -> List<Pattern> {
  Set.of(candidates.map(borehole => pattern.filled(borehole))).into_list()
}
