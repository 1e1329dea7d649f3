// Works out which boreholes count for a script, and which of them lack a file for one of its reads.
//
// A borehole here is whatever the script's blanks stand for, so it may as well be a site or a run.
import ./needs { Need }
import ./overlap
import ./patterns { Blank, Pattern, Value }
import ./survey { Consumer, Survey }
import ./uses { Use }

// The texts of some of a script's blanks, in the order of the census's `blanks`.
pub type Borehole = List<Value>

// The boreholes that one file may belong to. There are several if its name can be split in several
// ways, as BH_1_a can for {hole}_{run}, and then any one of them will do.
pub type Candidates = List<Borehole>

pub type Census {
  script: Size,
  blanks: List<Blank>,
  pub readonly reads: List<Size>,    // the script's reads that have one of those blanks
  pub readonly finders: List<Size>,  // and its searches that do
  // for each of those, the boreholes that have a file
  found: Map<Consumer, Set<Candidates>> = Map(),
  // the same boreholes with only some of their blanks, made when they're first needed
  indexes: Map<(Consumer, List<Blank>), Set<Borehole>> = Map(),
}
  // An index is never stale.
  claim every (consumer, blanks), index in @indexes {
    every part: Borehole { index.has(part) == is_among(@found, consumer, blanks, part) }
  }

// Whether one of the consumer's files may belong to a borehole with these texts for the blanks.
spec fn is_among(
  found: Map<Consumer, Set<Candidates>>,
  consumer: Consumer,
  blanks: [Blank],
  part: [Value],
) -> Bool {
  found.get(consumer) is some(all) and any candidates in all {
    any each in candidates { each.filter(value => blanks.has(value.blank)) == part }
  }
}

spec fn pattern_has(survey: Survey, consumer: Consumer, blank: Blank) -> Bool {
  match consumer {
    :reading(position) => survey.reads.get(position) is some(use) and use.access.pattern.has(blank)
    :finder(position) =>
      survey.finders.get(position) is some(finder) and finder.search.pattern.has(blank)
  }
}

spec fn Census.has_file(self, survey: Survey, consumer: Consumer, borehole: [Value]) -> Bool {
  part = borehole.filter(value => pattern_has(survey, consumer, value.blank))
  part.is_empty() or is_among(@found, consumer, part.map(value => value.blank), part)
}

spec fn fills_in(survey: Survey, finder: Size, blank: Blank) -> Bool {
  survey.finders.get(finder) is some(each) and each.search.own_blanks.has(blank)
}

// Whether the blank comes from this search, or from this read, which opens all that a search found.
spec fn Census.is_source(self, survey: Survey, consumer: Consumer, blank: Blank) -> Bool {
  match consumer {
    :finder(finder) => @finders.has(finder) and fills_in(survey, finder, blank)
    :reading(reading) => @reads.has(reading)
      and (survey.reads.get(reading) is some(use) and use.access.found_blanks.has(blank))
      and every finder in @finders { not fills_in(survey, finder, blank) }
  }
}

// Whether a search found the borehole, in a name that can only be split one way.
spec fn Census.is_found_by(self, survey: Survey, consumer: Consumer, borehole: Borehole) -> Bool {
  (@found.get(consumer) is some(all) and all.has([borehole]))
    and every value in borehole { @is_source(survey, consumer, value.blank) }
}

// Whether what that search finds gets past the script's tests, to one of its accesses.
spec fn gets_to(use: Use, consumer: Consumer) -> Bool {
  use.finders.is_empty() or (consumer is :finder(finder) and use.finders.has(finder))
}

// Whether the script finds the borehole and comes to the read, which has no file for it.
pub spec fn Census.lacks(self, survey: Survey, reading: Size, borehole: Borehole) -> Bool {
  @reads.has(reading)
    and not @has_file(survey, :reading(reading), borehole)
    and any consumer: Consumer {
      @is_found_by(survey, consumer, borehole)
        and survey.reads.get(reading) is some(use)
        and gets_to(use, consumer)
    }
}

// Whether only its indexes differ.
spec fn Census.is_like(self, other: Census) -> Bool {
  identical(
    (@script, @blanks, @reads, @finders, @found),
    (other.script, other.blanks, other.reads, other.finders, other.found),
  )
}

// A consumer has a file for each borehole that was found among its own files.
proof fn having_its_own(census: Census, survey: Survey, consumer: Consumer, borehole: Borehole) {
  require census.is_found_by(survey, consumer, borehole)
  claim census.has_file(survey, consumer, borehole)

  part = borehole.filter(value => pattern_has(survey, consumer, value.blank))
  blanks = part.map(value => value.blank)
  prove every value in borehole {
    blanks.has(value.blank) == pattern_has(survey, consumer, value.blank)
  }
}

// Boreholes are told apart by the blanks that the script's reads and searches share, and by any in
// `also`.
pub fn Census.new(survey: Survey, script: Size, also: [Blank] = []) -> Census {
  blanks = Set.of(survey.shared_blanks[script] + also).into_list()
  reads = survey.reads_by_script[script].filter(
    reading => blanks.any(blank => survey.reads[reading].access.pattern.has(blank))
  )
  finders = survey.finders_by_script[script].filter(finder => {
    search = survey.finders[finder].search
    search.gives_boreholes() and blanks.any(blank => search.pattern.has(blank))
  })

  Census { script, blanks, reads, finders }
}

fn only(borehole: Borehole, blanks: [Blank]) -> Borehole {
  borehole.filter(value => blanks.has(value.blank))
}

// Takes note of a read's files. Each has a list of the names that it may have.
pub fn Census.add(edit self, survey: Survey, reading: Size, files: [List<Pattern>]) {
  @note(survey, :reading(reading), files, [])
}

// The same, for the files in a search's reach.
pub fn Census.add_search(edit self, survey: Survey, finder: Size, files: [List<Pattern>]) {
  outputs = survey.writes_by_script[@script].map(write => survey.writes[write])
  @note(survey, :finder(finder), survey.finders[finder].search.found_among(files), outputs)
}

// `outputs` has the writes of any results that are still among the files.
fn Census.note(
  edit self,
  survey: Survey,
  consumer: Consumer,
  files: [List<Pattern>],
  outputs: [Use],
) {
  pattern = consumer.pattern(survey)
  fuller = (@reads.map(other => survey.reads[other]) + outputs).filter(
    other => other.access.pattern.fixed_size() > pattern.fixed_size()
      and overlap.is_possible(other.access.pattern, pattern)
  )

  var found = Set<Candidates>()
  for names in files {
    var candidates = names.flat_map(name => overlap.values(@blanks, pattern, name))

    // If a script reads {hole}.csv and {hole}_depth.csv, then BH1_depth.csv is BH1's, and there's
    // no borehole called BH1_depth.
    for other in fuller {
      shared = @blanks.filter(blank => pattern.has(blank) and other.access.pattern.has(blank))
      owners = names
        .filter(name => not other.is_barred_from(name))
        .flat_map(name => overlap.values(shared, other.access.pattern, name))
      if not owners.is_empty() { candidates.retain(each => owners.has(only(each, shared))) }
    }

    found.add(candidates)
  }

  @indexes.clear()
  @found[consumer] = found
}

fn finding(survey: Survey, finders: [Size], blank: Blank) -> List<Consumer> {
  survey.finding(finders, blank).map(finder => Consumer.finder(finder))
}

// The searches that a blank's texts come from, or else the reads that open all that they find.
fn Census.sources(self, survey: Survey, blank: Blank) -> List<Consumer> {
  finders = finding(survey, @finders, blank)
  if not finders.is_empty() { return finders }
  @reads
    .filter(reading => survey.reads[reading].access.found_blanks.has(blank))
    .map(reading => Consumer.reading(reading))
}

// The searches or the reads whose files say which texts of a blank count.
fn Census.deciders(self, survey: Survey, blank: Blank) -> List<Consumer> {
  claim every consumer: Consumer {
    if @is_source(survey, consumer, blank) { result.has(consumer) }
  }

  // Of two searches, one inside the other, it's the outer one that found the borehole.
  sources = @sources(survey, blank)
  if not sources.is_empty() { return sources }

  sharing = @reads.filter(reading => survey.reads[reading].access.pattern.has(blank))
  inner = sharing.filter(reading => not survey.reads[reading].access.found_blanks.is_empty())
  unopened = @finders.filter(finder => survey.finders[finder].search.pattern.has(blank))
  reads = if inner.is_empty() { sharing } else { inner }
  reads.map(reading => Consumer.reading(reading)) + unopened.map(finder => Consumer.finder(finder))
}

// Whether there's a file for the borehole, or none is needed because none of its blanks is used.
fn Census.is_served(edit self, survey: Survey, consumer: Consumer, borehole: Borehole) -> Bool {
  claim result == @has_file(survey, consumer, borehole) and @is_like(old self)

  part = borehole.filter(value => consumer.pattern(survey).has(value.blank))
  prove part == borehole.filter(value => pattern_has(survey, consumer, value.blank))
  if part.is_empty() { return true }

  blanks = part.map(value => value.blank)
  if not @indexes.has((consumer, blanks)) {
    @indexes[(consumer, blanks)] = index_of(@found, consumer, blanks)
  }

  @indexes[(consumer, blanks)].has(part)
}

fn index_of(
  found: Map<Consumer, Set<Candidates>>,
  consumer: Consumer,
  blanks: [Blank],
) -> Set<Borehole> {
  claim every part: Borehole { result.has(part) == is_among(found, consumer, blanks, part) }

  var index = Set<Borehole>()
  for candidates in found[consumer] { index.extend(candidates.map(each => only(each, blanks))) }
  index
}

// Whether the borehole has, for each blank, a file in one of its consumers, if it has any.
spec fn Census.is_borne_out(
  self,
  survey: Survey,
  consumers: Map<Blank, List<Consumer>>,
  borehole: Borehole,
) -> Bool {
  every value in borehole {
    if consumers.get(value.blank) is some(choice) {
      choice.is_empty() or any consumer in choice { @has_file(survey, consumer, borehole) }
    }
  }
}

fn Census.is_served_by_any(
  edit self,
  survey: Survey,
  choice: [Consumer],
  borehole: Borehole,
) -> Bool {
  claim @is_like(old self)
    and result == any consumer in choice { @has_file(survey, consumer, borehole) }

  for consumer in choice {
    if @is_served(survey, consumer, borehole) { return true }
  }

  false
}

fn Census.bears_out(
  edit self,
  survey: Survey,
  consumers: Map<Blank, List<Consumer>>,
  borehole: Borehole,
) -> Bool {
  claim @is_like(old self) and if @is_borne_out(survey, consumers, borehole) { result }

  for value in borehole {
    choice = consumers[value.blank]
    if not choice.is_empty() and not @is_served_by_any(survey, choice, borehole) { return false }
  }

  true
}

// Those of the boreholes that the consumers bear out.
fn Census.found_by(
  edit self,
  survey: Survey,
  consumers: Map<Blank, List<Consumer>>,
  boreholes: [Candidates],
) -> List<Candidates> {
  claim @is_like(old self)
  claim every borehole: Borehole {
    if boreholes.has([borehole]) and @is_borne_out(survey, consumers, borehole) {
      result.has([borehole])
    }
  }

  var kept = Set<Candidates>()
  for at, candidates in boreholes {
    invariant every borehole: Borehole {
      if boreholes[..at].has([borehole]) and (old self).is_borne_out(survey, consumers, borehole) {
        kept.has([borehole])
      }
    }

    var left = Candidates()
    for done, borehole in candidates {
      invariant if every each in candidates { (old self).is_borne_out(survey, consumers, each) } {
        left == candidates[..done]
      }

      if @bears_out(survey, consumers, borehole) { left.push(borehole) }
    }

    if not left.is_empty() { kept.add(left) }
  }

  kept.into_list()
}

fn joined(blanks: [Blank], a: Borehole, b: Borehole) -> Borehole {
  both = a + b
  blanks.filter_map(blank => both.first_where(value => value.blank == blank))
}

// If a read has blanks from separate searches, it needs a file for each combination of their names.
fn Census.combinations(self, survey: Survey, reading: Size) -> List<Borehole> {
  own = @blanks.filter(blank => survey.reads[reading].access.pattern.has(blank))
  var groups = Map<List<Blank>, List<Consumer>>()
  for blank in own {
    for consumer in @sources(survey, blank) {
      group = own.filter(each => consumer.pattern(survey).has(each))
      groups.get_or_insert(group, []).push_unique(consumer)
    }
  }

  all = groups.keys()
  groups.retain((group, _) => not all.any(other => other != group and group.all(b => other.has(b))))
  if groups.size < 2 { return [] }

  var rows: List<Borehole> = [[]], filled = List<Blank>()
  for group, consumers in groups {
    var parts = Set<Borehole>()
    for consumer in consumers {
      for candidates in @found[consumer] { parts.extend(candidates.map(each => only(each, group))) }
    }

    by_overlap = parts.into_list().group_by(part => only(part, filled))
    rows = rows.flat_map(
      row => (by_overlap.get(only(row, group)) else []).map(part => joined(own, row, part))
    )
    filled.extend(group)
  }

  rows
}

spec fn Census.are_all_found(self, survey: Survey, boreholes: [Candidates]) -> Bool {
  every borehole: Borehole {
    every consumer: Consumer {
      if @is_found_by(survey, consumer, borehole) { boreholes.has([borehole]) }
    }
  }
}

// The boreholes that count, once each of the reads and searches has been added.
pub fn Census.counted(edit self, survey: Survey) -> List<Candidates> {
  claim @is_like(old self) and @are_all_found(survey, result)

  var all = Set<Candidates>()
  for _, found in @found { all.add_all(found) }
  for reading in @reads {
    all.extend(@combinations(survey, reading).map(row => [row].list()))
  }

  deciders = Map.of(@blanks, blank => (blank, @deciders(survey, blank)))
  prove every borehole: Borehole {
    every consumer: Consumer {
      if @is_found_by(survey, consumer, borehole) {
        all.has([borehole]) and @is_borne_out(survey, deciders, borehole)
      }
    }
  } by {
    having_its_own(self, survey, consumer, borehole)
  }

  @found_by(survey, deciders, all.into_list())
}

// Those of the boreholes whose found names get past the script's tests, to one of its accesses.
pub fn Census.reaching(
  edit self,
  survey: Survey,
  use: Use,
  boreholes: [Candidates],
) -> List<Candidates> {
  claim @is_like(old self)
  claim every borehole: Borehole {
    every consumer: Consumer {
      if boreholes.has([borehole])
          and @is_found_by(survey, consumer, borehole)
          and gets_to(use, consumer) {
        result.has([borehole])
      }
    }
  }

  if use.finders.is_empty() { return copy boreholes }

  finders = Map.of(@blanks, blank => (blank, finding(survey, use.finders, blank)))
  prove every borehole: Borehole {
    every consumer: Consumer {
      if @is_found_by(survey, consumer, borehole) and gets_to(use, consumer) {
        @is_borne_out(survey, finders, borehole)
      }
    }
  } by {
    having_its_own(self, survey, consumer, borehole)
  }

  @found_by(survey, finders, boreholes)
}

// Whether the needs have the read's file for the borehole, unless that fills in none of its blanks.
pub spec fn ask_for(needs: [Need], survey: Survey, reading: Size, borehole: Borehole) -> Bool {
  use = survey.reads.get(reading) else return false
  if use.access.pattern.filled(borehole) returns name {
    name == use.access.pattern or needs.has(Need { reading, forms: [name] })
  }
}

// The files that these boreholes need, and that may be missing or lack an input.
pub fn Census.gaps(edit self, survey: Survey, boreholes: [Candidates]) -> List<Need> {
  proved require @are_all_found(survey, boreholes)

  // **Each borehole that a script finds is asked for the files that it lacks.**
  claim every reading: Size {
    every borehole: Borehole {
      if (old self).lacks(survey, reading, borehole) { ask_for(result, survey, reading, borehole) }
    }
  }

  claim @is_like(old self)

  var gaps = List<Need>()
  reads = copy @reads
  for at, reading in reads {
    invariant @is_like(old self)
    invariant every done in reads[..at] {
      every borehole: Borehole {
        if (old self).lacks(survey, done, borehole) { ask_for(gaps, survey, done, borehole) }
      }
    }

    reached = @reaching(survey, survey.reads[reading], boreholes)
    prove every borehole: Borehole {
      if (old self).lacks(survey, reading, borehole) { reached.has([borehole]) }
    }

    gaps.append(@gaps_of(survey, reading, reached))
  }

  gaps
}

fn Census.gaps_of(edit self, survey: Survey, reading: Size, boreholes: [Candidates]) -> List<Need> {
  claim @is_like(old self)
  claim every borehole: Borehole {
    if boreholes.has([borehole]) and not @has_file(survey, :reading(reading), borehole) {
      ask_for(result, survey, reading, borehole)
    }
  }

  // If several scripts may write a file, each of them needs its inputs for it.
  has_rivals = survey.producers[reading].size > 1
  pattern = survey.reads[reading].access.pattern

  var gaps = Set<Need>()
  for at, candidates in boreholes {
    invariant every borehole: Borehole {
      if boreholes[..at].has([borehole])
          and not (old self).has_file(survey, :reading(reading), borehole) {
        ask_for(gaps.keys(), survey, reading, borehole)
      }
    }

    if has_rivals or not @serves_any(survey, :reading(reading), candidates) {
      forms = names_for(pattern, candidates)
      if not forms.has(pattern) { gaps.add(Need { reading, forms }) }
    }
  }

  gaps.into_list()
}

fn Census.serves_any(
  edit self,
  survey: Survey,
  consumer: Consumer,
  candidates: Candidates,
) -> Bool {
  claim @is_like(old self)
    and if result {
      any borehole in candidates { @has_file(survey, consumer, borehole) }
    }

  for borehole in candidates {
    if @is_served(survey, consumer, borehole) { return true }
  }

  false
}

// The names that a pattern has for a borehole. Any other blank stays a blank.
pub fn names_for(pattern: Pattern, candidates: Candidates) -> List<Pattern> {
  claim if candidates.size == 1 { result == [pattern.filled(candidates[0])] }

  Set.of(candidates.map(borehole => pattern.filled(borehole))).into_list()
}
