// Matches each script's reads to the other scripts' writes, and both to the files that are there.
import ./finders { Finder, Sought, may_fill }
import ./links { BrokenLinks }
import ./listing { Listing }
import ./overlap
import ./patterns { Blank, Pattern }
import ./scripts { Script }
import ./uses { Use, are_all_among, bars_all, has_its_files, may_meet, share_a_file }

// A read or a search, by its position.
pub type Consumer = reading(Size) | finder(Size)

// A write, and another script's read or search that may see it.
pub data Feed { write: Size, consumer: Consumer }

// A read, narrowed to the names that are called for. A file in any one form will do.
pub data Need {
  reading: Size,
  forms: List<Pattern>,
  spared: List<List<Char>> = [],  // names in those forms that only lead to stated originals
}

pub fn Need.is_one_name(self) -> Bool { @forms.size == 1 and @forms[0].is_exact() }

// A stated original that's gone, and that one of a script's searches would have found.
pub data Unfound { script: Size, name: Text }

// Two writes, by their positions.
pub data Conflict { first: Size, second: Size }

// Scripts, files, reads, writes and finders are known by their positions in these lists.
pub type Survey {
  pub readonly scripts: List<Script>,
  pub readonly listing: Listing,
  pub readonly stated: Listing,  // the files that are stated to be originals, even if they're gone
  pub readonly broken: BrokenLinks,
  pub readonly reads: List<Use>,
  pub readonly writes: List<Use>,
  pub readonly finders: List<Finder>,
  pub readonly conflicts: List<Conflict>,
  // for each read, the other scripts' writes that it may see
  pub readonly producers: List<List<Size>>,
  pub readonly writers: List<List<Size>>,  // for each file, the writes that match it
  pub readonly reads_by_script: List<List<Size>>,
  pub readonly writes_by_script: List<List<Size>>,
  pub readonly finders_by_script: List<List<Size>>,
  // for each script, those in two of its reads or searches
  pub readonly shared_blanks: List<List<Blank>>,
}
  // **No conflict is left out.** Every pair of writes that may meet is listed.
  claim every first in 0..@writes.size {
    every second in first + 1..@writes.size {
      if may_meet(@writes[first], @writes[second]) { @conflicts.has(Conflict { first, second }) }
    }
  }

  claim every found in @producers {
    every write in found { write < @writes.size }
  }

  // **No producer is left out.** Each read has every write that it may meet.
  claim @producers.size == @reads.size and every position in 0..@reads.size {
    every write in 0..@writes.size {
      if share_a_file(@writes[write], @reads[position])
          or may_meet(@writes[write], @reads[position]) {
        @producers[position].has(write)
      }
    }
  }

  // **Nor is a script that fills a folder.** Each search has every write that may add to its names.
  claim every finder in @finders {
    every write in 0..@writes.size {
      if may_fill(@scripts, @writes[write], finder.script, finder.search) {
        finder.fillers.has(write)
      }
    }
  }

  claim every finder in @finders {
    every write in finder.fillers { write < @writes.size }
  }

  // **No script makes a stated original.**
  claim every write in @writes { bars_all(write.access.pattern, write.sieve, @stated) }

  // Each file has just the writes that match it.
  claim are_writers(@writers, @writes, @listing)

  claim every position, reading in @reads {
    @reads_by_script.get(reading.script) is some(own) and own.has(position)
  }

pub fn Consumer.script(self, survey: Survey) -> Size {
  match self {
    :reading(position) => survey.reads[position].script
    :finder(position) => survey.finders[position].script
  }
}

pub fn Consumer.pattern(self, survey: Survey) -> read Pattern {
  match self {
    :reading(position) => survey.reads[position].access.pattern
    :finder(position) => survey.finders[position].search.pattern
  }
}

fn find_conflicts(writes: [Use]) -> List<Conflict> {
  claim every first in 0..writes.size {
    every second in first + 1..writes.size {
      if may_meet(writes[first], writes[second]) { result.has(Conflict { first, second }) }
    }
  }

  claim every found in result {
    found.first < found.second < writes.size and may_meet(writes[found.first], writes[found.second])
  }

  var conflicts = List<Conflict>()
  for first in 0..writes.size {
    for second in first + 1..writes.size {
      if may_meet(writes[first], writes[second]) { conflicts.push(Conflict { first, second }) }
    }
  }

  conflicts
}

fn find_producers(reading: Use, writes: [Use]) -> List<Size> {
  claim every write in 0..writes.size {
    if share_a_file(writes[write], reading) or may_meet(writes[write], reading) {
      result.has(write)
    }
  }

  claim every write in result { write < writes.size and may_meet(writes[write], reading) }

  var producers = List<Size>()
  for position, write in writes {
    if may_meet(write, reading) { producers.push(position) }
  }

  producers
}

// The positions of each script's things, given the script that each thing belongs to.
fn by_script(script_count: Size, owners: [Size]) -> List<List<Size>> {
  claim every position, script in owners { result.get(script) is some(own) and own.has(position) }

  var positions = List.filled(script_count, List<Size>())
  for position, script in owners { positions[script].push(position) }
  positions
}

spec fn are_writers(writers: [List<Size>], writes: [Use], listing: Listing) -> Bool {
  writers.size == listing.names.size and every file, own in writers {
    every write: Size {
      own.has(write)
        == (write < writes.size
          and listing.offers(file, writes[write].access.pattern, writes[write].sieve))
    }
  }
}

fn find_writers(writes: [Use], listing: Listing) -> List<List<Size>> {
  proved require every write in writes { has_its_files(write, listing) }
  claim are_writers(result, writes, listing)

  var writers = List.filled(listing.names.size, List<Size>())
  for position, write in writes {
    invariant are_writers(writers, writes[..position], listing)

    spec before = writers
    for at, file in write.files {
      invariant writers.size == before.size and every each, own in writers {
        every other: Size {
          own.has(other)
            == (before[each].has(other) or (other == position and write.files[..at].has(each)))
        }
      }

      writers[file].push(position)
    }
  }

  writers
}

fn find_shared_blanks(names: [Pattern]) -> List<Blank> {
  var seen = Set<Blank>(), shared = Set<Blank>()
  for name in names {
    blanks = name.blanks()
    shared.extend(blanks.filter(blank => seen.has(blank)))
    seen.extend(blanks)
  }

  shared.into_list()
}

pub fn Survey.new(
  take all: List<Script>,
  files: [Text],
  originals: [Text] = [],
  broken: BrokenLinks = BrokenLinks {},
) -> Survey {
  // No read, write or file is lost on the way in.
  claim are_all_among(old all, :reads, result.reads, result.stated)
    and are_all_among(old all, :writes, result.writes, result.stated)
  claim result.scripts == old all and is_permutation(result.listing.names, files)
  claim is_permutation(result.stated.names, originals)

  (listing, stated) = (Listing.new(files), Listing.new(originals))
  var sought = Set<(Size, Sought)>()
  reads = uses.collect(all, :reads, listing, stated, edit sought)
  writes = uses.collect(all, :writes, listing, stated, edit sought)
  for script, each in all {
    sought.extend(each.ranges.map(range => (script, Sought.range(range))))
    sought.extend(each.listings.map(search => (script, Sought.search(search))))
  }

  finders =
    sought.map(((script, search)) => Finder.new(script, search, listing, stated, all, writes))

  reads_by_script = by_script(all.size, reads.map(reading => reading.script))
  finders_by_script = by_script(all.size, sought.map(((script, _)) => script))

  Survey {
    shared_blanks: List.filled_by(
      all.size,
      script => find_shared_blanks(
        reads_by_script[script].map(position => reads[position].access.pattern)
          + finders_by_script[script]
            .filter(position => finders[position].search.gives_boreholes())
            .map(position => finders[position].search.pattern)
      ),
    ),
    writes_by_script: by_script(all.size, writes.map(write => write.script)),
    conflicts: find_conflicts(writes),
    producers: reads.map(reading => find_producers(reading, writes)),
    scripts: all,
    writers: find_writers(writes, listing),
    listing,
    stated,
    broken,
    reads,
    writes,
    finders,
    reads_by_script,
    finders_by_script,
  }
}

// Whether the write may be of a file that the read opens, or add a name to what the search finds.
pub spec fn Survey.may_feed(self, feed: Feed) -> Bool {
  write = @writes.get(feed.write) else return false
  match feed.consumer {
    :reading(position) => @reads.get(position) is some(reading) and may_meet(write, reading)
    :finder(position) => @finders.get(position) is some(finder)
      and may_fill(@scripts, write, finder.script, finder.search)
  }
}

pub fn Survey.feeds(self) -> List<Feed> {
  claim every feed: Feed {
    if @may_feed(feed) { result.has(feed) }
  }

  feeds_into(@producers, position => Consumer.reading(position))
    + feeds_into(@finders.map(finder => copy finder.fillers), position => Consumer.finder(position))
}

// `writes` has a list for each consumer of one kind.
fn feeds_into(writes: [List<Size>], consumer_at: fn(Size) -> Consumer) -> List<Feed> {
  claim every position in 0..writes.size {
    every write in writes[position] { result.has(Feed { write, consumer: consumer_at(position) }) }
  }

  var feeds = List<Feed>()
  for position, own in writes {
    consumer = consumer_at(position)
    for write in own { feeds.push(Feed { write, consumer }) }
  }

  feeds
}

// Whether a script's read may be of what one of its own writes has made by then.
//
// Only a loop that has ended would have made a file for each of a blank's texts. Otherwise the
// script has just opened one output, such as {hole}_{run}.csv. It means another file by a fuller
// name, such as {hole}_raw.csv, or by a different one with no new blank, such as {hole}.csv.
fn may_read_back(write: Use, reading: Use) -> Bool {
  if write.turn > reading.turn { return false }
  if write.access.pattern == reading.access.pattern
      or not reading.access.loops.starts_with(write.access.loops) {
    return true
  }

  // The read may just spell out the ending.
  if write.access.pattern.ending() is not none { return true }

  write.access.pattern.fixed_size() >= reading.access.pattern.fixed_size()
    and not reading.access.pattern.has_only_blanks_of(write.access.pattern)
}

// Whether a file is taken to be what a script made of one of its inputs, in an earlier run.
//
// If it reads {hole}.csv and writes {hole}_clean.csv, that's any file that has the fuller pattern.
// But many a borehole's own name fits {hole}_{run}.csv, so BH_01.csv is only such a result if
// there's a BH.csv.
fn Survey.is_past_result(self, file: Size, write: Use, reading: Use) -> Bool {
  if write.access.pattern.fixed_size() <= reading.access.pattern.fixed_size() { return false }
  if write.access.pattern.has_only_blanks_of(reading.access.pattern) { return true }
  if not write.access.pattern.blanks().any(blank => reading.access.pattern.has(blank)) {
    return true
  }

  name = Pattern.exact(@listing.names[file].char_list())
  sources = overlap.narrow(reading.access.pattern, write.access.pattern, name) else return true
  sources.any(source => @listing.matching(source).any(other => other != file))
}

pub fn Survey.is_skipped(self, need: Need) -> Bool {
  not need.forms.is_empty() and need.forms.all(form => @reads[need.reading].skips(form))
}

// Whether the file is for a borehole that the use skips, or that its searches will never find.
fn Survey.passes_over(self, use: Use, file: Size) -> Bool {
  name = Pattern.exact(@listing.names[file].char_list())
  if use.skips(name) { return true }

  use.access.search_groups().any(group => group.all(source => source.kinds().all(search => {
    forms = overlap.narrow(search.reach(), use.access.pattern, name) else return false
    forms.all(form => {
      not search.finds_any(@listing, @listing.matching(form))
        and not @writes.any(write => write.may_make(form) and search.may_notice(form))
    })
  })))
}

// Whether a script's own write makes a file that it reads, in this run or an earlier one. To append
// to a file isn't to make it, and nor is a write that the script may not have come to.
fn Survey.is_own_result(self, file: Size, write: Use, reading: Use) -> Bool {
  if write.access.appends or not may_read_back(write, reading) {
    return @is_past_result(file, write, reading)
  }

  not reading.access.unsure_writes.has(write.turn)
    and (not @passes_over(write, file) or @passes_over(reading, file))
}

// Whether a script opens an output such as data/{name}.csv, and then reads the files that it finds
// there. Unless a read shares that blank, nothing says that the script made them.
fn Survey.merges(self, write: Use, reading: Use) -> Bool {
  if write.turn > reading.turn or not reading.access.is_of_found_names() { return false }

  own = write.access.pattern.blanks().filter(blank => not reading.access.pattern.has(blank))
  not own.is_empty()
    and @reads_by_script[write.script].all(
      other => not own.any(blank => @reads[other].access.pattern.has(blank))
    )
}

// Whether what a read finds is an input, even if it looks like a result of the script's own write.
fn Survey.takes_in(self, write: Use, reading: Use) -> Bool {
  (write.access.appends and reading.access.is_of_found_names()) or @merges(write, reading)
}

// Whether a merge has emptied the file before any read, if it's the one that the merge writes.
pub fn Survey.is_merged_into(self, file: Size) -> Bool {
  @writers[file].any(position => {
    write = @writes[position]
    reads = @reads_by_script[write.script].filter(reading => @reads[reading].files.has(file))
    not write.access.appends
      and not reads.is_empty()
      and reads.all(each => @merges(write, @reads[each]))
  })
}

// Whether a write leaves a file that's read as an original.
spec fn Survey.only_changes(self, file: Size, write: Use, reading: Use) -> Bool {
  opaque
  write.script == reading.script
    and (not @is_own_result(file, write, reading) or @takes_in(write, reading))
}

pub spec fn Survey.is_unmade(self, file: Size, reading: Use) -> Bool {
  every write in @writes {
    if @listing.offers(file, write.access.pattern, write.sieve) {
      @only_changes(file, write, reading)
    }
  }
}

// Whether the file is an original, and will do for the need.
pub spec fn Survey.meets(self, file: Size, need: Need) -> Bool {
  reading = @reads.get(need.reading) else return false
  @is_unmade(file, reading)
    and any form in need.forms { @listing.offers(file, form, reading.sieve) }
}

// Whether one of the need's forms is the file's very name.
pub spec fn Survey.is_named(self, file: Size, need: Need) -> Bool {
  reading = @reads.get(need.reading) else return false
  any form in need.forms {
    form.is_exact() and @listing.offers(file, form, reading.sieve)
  }
}

// Whether a file that's read is an original, which no script makes. A script that changes its
// input in place doesn't make it.
pub fn Survey.is_original(self, file: Size, reading: Use) -> Bool {
  claim result == @is_unmade(file, reading)

  @writers[file].all(position => {
    write = @writes[position]
    write.script == reading.script
      and (not @is_own_result(file, write, reading) or @takes_in(write, reading))
  })
}

// Those of a read's files that have one of these forms.
pub fn Survey.files_of(self, reading: Use, forms: [Pattern]) -> List<Size> {
  claim every file: Size {
    result.has(file) == any form in forms { @listing.offers(file, form, reading.sieve) }
  }

  forms.flat_map(form => @listing.matching_through(form, reading.sieve))
}

pub fn Survey.originals_for(self, need: Need) -> List<Size> {
  claim every file: Size { result.has(file) == @meets(file, need) }

  reading = @reads[need.reading]
  @files_of(reading, need.forms).filter(file => @is_original(file, reading))
}

// Whether a read would open the file if it was there. It wouldn't if all its blanks come from
// ranges, or from searches for other names. Those say which files it needs.
pub fn Survey.would_open(self, reading: Use, name: [Char]) -> Bool {
  reading.access.pattern.blanks().any(blank => {
    finders = @finding(@finders_by_script[reading.script], blank).map(each => @finders[each].search)
    openers = @reads_by_script[reading.script]
      .map(each => @reads[each])
      .filter(other => other.access.found_blanks.has(blank))
    (finders.is_empty() and openers.is_empty())
      or finders.any(search => search.reach().fits(name))
      or openers.any(other => other.access.pattern.fits(name))
  })
}

// A need for each stated original that's gone, and that a need with blanks calls for.
pub fn Survey.lost_originals(self, need: Need) -> List<Need> {
  claim every lost in result { @lacks_original(lost) }

  reading = @reads[need.reading]
  need.forms
    .filter(form => not form.is_exact())
    .flat_map(form => @stated.spellings_of(@stated.matching_through(form, reading.sieve)))
    .filter(
      name => @listing.matching(Pattern.exact(name)).is_empty() and @would_open(reading, name)
    )
    .filter(name => not need.spared.has(name))
    .map(name => Need { reading: need.reading, forms: [Pattern.exact(name)] })
}

// The broken links in these forms that a read would be given by its search.
pub fn Survey.links_opened(self, reading: Use, forms: [Pattern]) -> List<Pattern> {
  if @broken.all.names.is_empty() { return [] }

  // A search of an unknown folder is known only by its read.
  sources = reading.access.searches
  found = if sources.is_empty() and not reading.access.found_blanks.is_empty() {
    forms.flat_map(form => @broken.all.named(@broken.all.matching(form))).flat_map(names => names)
  } else {
    @broken.found_by(sources, forms)
  }

  found.filter(name => reading.sieve.may_pass(name))
}

// A need for each of those, in a need's forms.
pub fn Survey.link_needs(self, need: Need) -> List<Need> {
  @links_opened(@reads[need.reading], need.forms)
    .map(name => Need { reading: need.reading, forms: [name] })
}

// Those that a search finds, each with its name as its one form.
pub fn Survey.links_found(self, finder: Size, forms: [Pattern]) -> List<List<Pattern>> {
  if @broken.all.names.is_empty() { return [] }
  @broken.found_by([@finders[finder].search], forms).map(name => [name])
}

// The stated originals that a search looks for in these forms: the files, and those that are gone.
pub fn Survey.sought_originals(
  self,
  finder: Finder,
  forms: [Pattern],
  spared: [List<Char>],
) -> (List<Size>, List<Unfound>) {
  var files = List<Size>(), gone = List<Unfound>()
  for at in forms.flat_map(form => finder.originals.matching(form)) {
    name = finder.originals.names[at]
    if spared.has(name.char_list()) { continue }
    there = @listing.matching(Pattern.exact(name.char_list()))
    if there.is_empty() { gone.push(Unfound { script: finder.script, name }) }
    files.extend(there)
  }

  (files, gone)
}

// Those of the files in a search's reach that have one of these forms.
pub fn Survey.in_reach(self, finder: Size, forms: [Pattern]) -> List<Size> {
  forms.flat_map(form => @listing.matching(form)).filter(file => @finders[finder].files.has(file))
}

// Those of the searches that fill in a blank.
pub fn Survey.finding(self, finders: [Size], blank: Blank) -> List<Size> {
  finders.filter(finder => @finders[finder].search.own_blanks.has(blank))
}

// Those of a read's files that are originals or come from one of these writes, each with its name
// as its one form. That leaves out the script's own results, even those that it takes in.
pub fn Survey.inputs(self, reading: Use, files: [Size], producers: [Size]) -> List<List<Pattern>> {
  @listing.named(files.filter(file => {
    @writers[file].any(write => producers.has(write))
      or (@is_original(file, reading)
        and not @writers[file].any(write => @is_own_result(file, @writes[write], reading)))
  }))
}

// Whether the script may have written a file in one of these forms by the time that it reads it, or
// would write it in place of reading it.
pub fn Survey.supplies_itself(self, reading: Use, forms: [Pattern]) -> Bool {
  @writes_by_script[reading.script].any(position => {
    write = @writes[position]
    if not @links_opened(reading, forms).is_empty() and @merges(write, reading) { return false }

    is_fallback = write.access.pattern == reading.access.pattern and reading.access.has_fallback
    if is_fallback or may_read_back(write, reading) {
      forms.any(form => {
        overlap.is_possible(write.access.pattern, form)
          and not write.is_barred_from(form)
          and not write.skips(form)
      })
    } else {
      forms.any(
        form => @is_from_earlier_turn(write, reading, form) and not write.is_barred_from(form)
      )
    }
  })
}

// As when each turn through a range reads state/{n}, and then writes state/{n + 1}.
fn Survey.is_from_earlier_turn(self, write: Use, reading: Use, form: Pattern) -> Bool {
  if write.access.pattern == reading.access.pattern { return false }

  @finders_by_script[write.script].any(position => {
    @finders[position].range is some(range)
      and range.first_turn(write.access.pattern, form) is some(written)
      and range.first_turn(reading.access.pattern, form) is some(wanted)
      and written < wanted
  })
}

// Whether nothing could give a read its file. What's outside the folder can't be checked.
pub fn Survey.is_missing(self, need: Need) -> Bool {
  claim result == (@lacks_original(need) and not @may_be_supplied(need))

  not @may_be_supplied(need) and @originals_for(need).is_empty()
}

pub spec fn Survey.lacks_original(self, need: Need) -> Bool {
  every file: Size { not @meets(file, need) }
}

// Whether a need's file may be outside the folder, or be written before it's read.
pub fn Survey.may_be_supplied(self, need: Need) -> Bool {
  reading = @reads[need.reading]
  reading.access.is_outside
    or @producers[need.reading].any(write => need.forms.any(form => @writes[write].may_make(form)))
    or @supplies_itself(reading, need.forms)
    or @broken.has_awaited(need.forms)
}

// The data files that no script reads or writes.
pub fn Survey.unclaimed(self) -> List<Text> {
  var is_claimed = @writers.map(writes => not writes.is_empty())
  for reading in @reads {
    for file in reading.files { is_claimed[file] = true }
  }

  var names = List<Text>()
  for file, name in @listing.names {
    if not is_claimed[file] and not name.ends_with(".py") { names.push(name) }
  }

  names
}

// A name that both of a conflict's writes may have, if one is known. It's a real file if possible.
pub fn Survey.example(self, conflict: Conflict) -> Text? {
  (first, second) = (@writes[conflict.first], @writes[conflict.second])

  // To state that a file is an original doesn't change a conflict.
  var files = first.sieve.barred
    .filter(name => second.sieve.barred.has(name))
    .flat_map(name => @listing.matching(Pattern.exact(name)))
  if first.files.first_where(file => @writers[file].has(conflict.second)) is some(file) {
    files.push(file)
  }

  if files.min() is some(file) { return @listing.names[file] }

  :example(name) = overlap.between(first.access.pattern, second.access.pattern) else return none
  name
}
