// The scripts in a folder, each with the patterns of the files that it reads and writes.
import ./absolute
import ./facts { Facts }
import ./listing { Listing }
import ./overlap
import ./patterns { Blank, Pattern, Piece }
import ./ranges { Range }
import ./reader { Direction, Doubt, Finding, Part, Reader, Reading, Source }
import ./searches { Search }
import ./sieve { Sieve, Test }

pub data Access {
  direction: Direction,
  appends: Bool = false,
  is_optional: Bool = false,
  line: Size,
  pattern: Pattern,
  is_outside: Bool,
  searched: List<Blank> = [],
  sieve: Sieve = Sieve {},
  searches: List<Search> = [],
  loops: List<Int> = [],
  sources: List<Search> = [],
  ranges: List<Range> = [],
  unsure_writes: List<Size> = [],
  has_fallback: Bool = false,
  changes_on: Size? = none,
  guards: List<Size> = [],
  is_obscure: Bool = false,
}

// Its sources, by the blanks that they fill in. A borehole has to be found by one of each group.
pub fn Access.source_groups(self) -> List<List<Search>> {
  @sources.group_by(search => copy search.searched).values()
}

// The accesses are in the order in which the script would reach them.
pub data Script {
  name: Text,
  home: Text? = none,           // as in reader.Reading
  expects: List<Text> = [],     // likewise
  ranges: List<Range> = [],     // likewise
  searches: List<Search> = [],  // likewise
  read_lines: List<Size> = [],  // likewise
  accesses: List<Access>,
  doubts: List<Doubt>,
}

// The files that have to be there by the time of one of its accesses, since it has read or found
// them.
pub fn Script.seen_before(self, turn: Size) -> List<Pattern> {
  reads = @accesses[..turn].filter(access => access.direction is :reads)
  reads.map(access => copy access.pattern) + @accesses[turn].searches.map(search => search.reach())
}

// Whether the name fits one of its reads, or a search for files.
pub fn Script.may_read(self, name: [Char]) -> Bool {
  @searches.any(search => search.takes_file(name)) or @accesses.any(access => {
    (access.direction is :reads and access.pattern.fits(name) and access.sieve.passes(name))
      or access.searches.any(search => search.takes_file(name))
  })
}

// Puts it among the others, by its line.
pub fn Script.add_doubt(edit self, line: Size, message: Text) {
  at = @doubts.find_where(doubt => doubt.line is some(other) and other > line)
  @doubts.insert(at else @doubts.size, Doubt { line, message })
}

fn to_pattern(name: [Part]) -> Pattern {
  pieces = name.flat_map(part => match part {
    :text(text) => Pattern.exact(text.char_list()).pieces
    :blank(blank) => [Piece.blank(blank)]
  })

  Pattern { pieces }
}

fn to_sieve(given: reader.Ways) -> Sieve {
  ways = given.map(way => way.map(each => Test {
    shape: to_pattern(each.shape),
    ignores_case: each.ignores_case,
    has_folders: each.has_folders,
    holds: each.holds,
  }))

  Sieve { ways }
}

fn to_search(search: reader.Search) -> Search {
  Search {
    pattern: to_pattern(search.name),
    finds: search.finds,
    searched: search.searched,
    sieve: to_sieve(search.ways),
    skips_broken_links: search.skips_broken_links,
  }
}

fn to_range(range: reader.Range) -> Range {
  Range { pattern: to_pattern(range.name), reached: range.reached, skipped: range.skipped }
}

fn to_access(finding: Finding) -> Access {
  Access {
    direction: finding.direction,
    appends: finding.appends,
    is_optional: finding.is_optional,
    line: finding.line,
    pattern: to_pattern(finding.name),
    is_outside: finding.is_outside,
    searched: finding.searched,
    sieve: to_sieve(finding.ways),
    searches: finding.searches.map(search => to_search(search)),
    loops: finding.loops,
    sources: finding.sources.map(search => to_search(search)),
    ranges: finding.ranges.map(range => to_range(range)),
    unsure_writes: finding.unsure_writes,
    has_fallback: finding.has_fallback,
    changes_on: finding.changes_on,
    guards: finding.guards,
    is_obscure: finding.is_obscure,
  }
}

// Whether a read takes its boreholes from a search of what the script has just made, under names
// that the search's blanks don't give. Such results aren't counted, so a lost file would be missed.
fn searches_own_results(accesses: [Access], turn: Size) -> Bool {
  use = accesses[turn]
  if use.direction is :writes or use.is_outside or not use.searched.is_empty() { return false }

  openers = accesses.filter(other => other.searched.any(blank => use.pattern.has(blank)))
  sought = use.searches.map(search => search.reach()) + openers.map(other => copy other.pattern)
  if sought.is_empty() { return false }

  earlier = accesses[..turn].filter(other => other.direction is :writes)
  not earlier.any(write => overlap.is_possible(write.pattern, use.pattern))
    and earlier.any(
      write => not write.pattern.is_exact() and sought.any(pattern => {
        not pattern.blanks().any(blank => write.pattern.has(blank))
          and overlap.is_possible(write.pattern, pattern)
      })
    )
}

// Adds a doubt about each read whose boreholes aren't known.
fn to_script(reading: Reading) -> Script {
  accesses = reading.findings.map(finding => to_access(finding))
  var script = Script {
    name: reading.script,
    home: reading.home,
    expects: reading.expects,
    read_lines: reading.read_lines,
    accesses,
    ranges: reading.ranges.map(range => to_range(range)),
    searches: reading.searches.map(search => to_search(search)),
    doubts: reading.doubts,
  }

  for turn, access in accesses {
    if access.direction is :writes { continue }
    if not access.is_obscure and not searches_own_results(accesses, turn) { continue }

    message = "reads {access.pattern.text()}, whose boreholes can't be worked out"
    script.add_doubt(access.line, message)
  }

  script
}

fn to_scripts(readings: [Reading], facts: Facts) -> List<Script> {
  var all = readings.map(reading => to_script(reading))
  absolute.add_doubts(edit all, facts)
  all
}

// The scripts that would cut some name elsewhere than at its last dot. The name may be a file's
// that's there, or one that another script writes.
fn cutting_wrongly(readings: [Reading], files: [Text], facts: Facts) -> List<Text> {
  assuming = readings.filter(reading => not reading.wrong_cuts.is_empty())
  if assuming.is_empty() { return [] }

  var writers = Map<Text, Set<Text>>()
  for reading in readings {
    if facts.retired.has(reading.script) { continue }
    for finding in reading.findings.filter(finding => finding.direction is :writes) {
      writers.get_or_insert(to_pattern(finding.name).sample(), Set()).add(reading.script)
    }
  }

  (present, planned) = (Listing.new(files), Listing.new(writers.keys()))
  assuming
    .filter(reading => reading.wrong_cuts.any(each => {
      search = to_search(each)
      made = planned.matching(search.reach())
        .filter(at => writers[planned.names[at]].any(writer => writer != reading.script))
      search.finds_any(present, present.matching(search.reach())) or search.finds_any(planned, made)
    }))
    .map(reading => copy reading.script)
}

// `files` has the names of the folder's files. Retired scripts are read too, but don't bear on the
// others, except by being imported.
pub fn analyze(sources: [Source], files: [Text] = [], facts: Facts = Facts {}) -> List<Script> {
  places = facts.sorted_places()
  :ok(trusting) = Reader.read_all(sources, places, []) else fail NoAnswer {}
  distrusted = cutting_wrongly(trusting, files, facts)
  if distrusted.is_empty() { return to_scripts(trusting, facts) }

  :ok(readings) = Reader.read_all(sources, places, distrusted) else fail NoAnswer {}
  to_scripts(readings, facts)
}
