// The scripts in a folder, each with the patterns of the files that it reads and writes.
import ./absolute
import ./accesses { Access }
import ./facts { Facts }
import ./listing { Listing }
import ./overlap
import ./patterns { Pattern }
import ./ranges { Range }
import ./reader { Reader, Reading, Source }
import ./searches { Search }

// Something that may hide a read or a write. The line is none if it's about the whole script.
pub data Doubt { line: Size?, message: Text }

pub data Script {
  name: Text,
  home: Text? = none,           // the subfolder that it's run from, unless that's the top
  expects: List<Text> = [],     // the old paths that it uses, in order
  accesses: List<Access>,       // in the order in which it would reach them
  ranges: List<Range> = [],     // those that say which boreholes count
  listings: List<Search> = [],  // the searches whose names get into no file's name
  read_lines: List<Size> = [],  // each line with a read, even one that isn't among the accesses
  doubts: List<Doubt>,
}

// Its searches, apart from those that a read stands for.
pub fn Script.unopened_searches(self) -> List<Search> {
  @accesses.flat_map(access => access.unopened_searches()) + @listings
}

// The files that have to be there by the time of one of its accesses, since it has read or found
// them.
pub fn Script.seen_before(self, turn: Size) -> List<Pattern> {
  reads = @accesses[..turn].filter(access => access.direction is :reads)
  reads.map(access => copy access.pattern)
    + @accesses[turn].unopened_searches().map(search => search.reach())
}

// Whether the name fits one of its reads, or a search for files.
pub fn Script.may_read(self, name: [Char]) -> Bool {
  @listings.any(search => search.takes_file(name)) or @accesses.any(access => {
    (access.direction is :reads and access.pattern.fits(name) and access.sieve.passes(name))
      or access.searches.any(search => not search.is_opened and search.takes_file(name))
  })
}

// Puts it among the others, by its line.
pub fn Script.add_doubt(edit self, line: Size, message: Text) {
  at = @doubts.find_where(doubt => doubt.line is some(other) and other > line)
  @doubts.insert(at else @doubts.size, Doubt { line, message })
}

// Whether a read takes its boreholes from a search of what the script has just made, under names
// that the search's blanks don't give. Such results aren't counted, so a lost file would be missed.
fn searches_own_results(accesses: [Access], turn: Size) -> Bool {
  use = accesses[turn]
  if use.direction is :writes or use.is_outside or not use.found_blanks.is_empty() { return false }

  openers = accesses.filter(other => other.found_blanks.any(blank => use.pattern.has(blank)))
  sought =
    use.unopened_searches().map(search => search.reach()) + openers.map(other => copy other.pattern)
  if sought.is_empty() { return false }

  earlier = accesses[..turn].filter(other => other.direction is :writes)
  not earlier.any(write => overlap.is_possible(write.pattern, use.pattern))
    and earlier.any(
      write => not write.pattern.is_exact() and sought.any(pattern => {
        not pattern.blanks().any(blank => write.pattern.has(blank))
          and overlap.is_possible(write.pattern, pattern)
      })
    )
}

fn Script.doubt_unknown_boreholes(edit self) {
  for turn in 0..@accesses.size {
    access = @accesses[turn]
    if access.direction is :writes { continue }
    if not access.is_obscure and not searches_own_results(@accesses, turn) { continue }

    (line, name) = (access.line, access.pattern.text())
    @add_doubt(line, "reads {name}, whose boreholes can't be worked out")
  }
}

fn to_scripts(take readings: List<Reading>, facts: Facts) -> List<Script> {
  var all = List<Script>()
  for reading in take readings { all.push(take reading.script) }
  for edit script in all { script.doubt_unknown_boreholes() }
  absolute.add_doubts(edit all, facts)
  all
}

// The scripts that would cut some name elsewhere than at its last dot. The name may be a file's
// that's there, or one that another script writes.
fn cutting_wrongly(readings: [Reading], files: [Text], facts: Facts) -> List<Text> {
  assuming = readings.filter(reading => not reading.wrong_cuts.is_empty())
  if assuming.is_empty() { return [] }

  var writers = Map<Text, Set<Text>>()
  for reading in readings {
    script = reading.script
    if facts.retired.has(script.name) { continue }
    for access in script.accesses {
      if access.direction is :reads { continue }
      writers.get_or_insert(access.pattern.sample(), Set()).add(script.name)
    }
  }

  (present, planned) = (Listing.new(files), Listing.new(writers.keys()))
  assuming
    .filter(reading => reading.wrong_cuts.any(search => {
      made = planned.matching(search.reach())
        .filter(at => writers[planned.names[at]].any(writer => writer != reading.script.name))
      search.finds_any(present, present.matching(search.reach())) or search.finds_any(planned, made)
    }))
    .map(reading => copy reading.script.name)
}

// `files` has the names of the folder's files. Retired scripts are read too, but don't bear on the
// others, except by being imported.
pub fn analyze(sources: [Source], files: [Text] = [], facts: Facts = Facts {}) -> List<Script> {
  places = facts.sorted_places()
  :ok(trusting) = Reader.read_all(sources, places, []) else fail NoAnswer {}
  distrusted = cutting_wrongly(trusting, files, facts)
  if distrusted.is_empty() { return to_scripts(trusting, facts) }

  :ok(readings) = Reader.read_all(sources, places, distrusted) else fail NoAnswer {}
  to_scripts(readings, facts)
}
