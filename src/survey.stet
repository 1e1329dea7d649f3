// Matches each script's reads to the other scripts' writes, and both to the files that are there.
import ./finders { Finder, Sought, may_fill }
import ./links { BrokenLinks }
import ./listing { Listing }
import ./overlap
import ./patterns { Blank, Pattern }
import ./scripts { Script }
import ./uses { Use, are_all_among, bars_all, has_its_files, may_meet, share_a_file }

// A read or a search, by its position.
pub type Consumer = reading(Size) | finder(Size)

// A write, and another script's read or search that may see it.
pub data Feed { write: Size, consumer: Consumer }

// Two writes, by their positions.
pub data Conflict { first: Size, second: Size }

// Scripts, files, reads, writes and finders are known by their positions in these lists.
pub type Survey {
  pub readonly scripts: List<Script>,
  pub readonly listing: Listing,
  pub readonly stated: Listing,  // the files that are stated to be originals, even if they're gone
  pub readonly broken: BrokenLinks,
  pub readonly reads: List<Use>,
  pub readonly writes: List<Use>,
  pub readonly finders: List<Finder>,
  pub readonly conflicts: List<Conflict>,
  // for each read, the other scripts' writes that it may see
  pub readonly producers: List<List<Size>>,
  pub readonly writers: List<List<Size>>,  // for each file, the writes that match it
  pub readonly reads_by_script: List<List<Size>>,
  pub readonly writes_by_script: List<List<Size>>,
  pub readonly finders_by_script: List<List<Size>>,
  // for each script, those in two of its reads or searches
  pub readonly shared_blanks: List<List<Blank>>,
}
  // **No conflict is left out.** Every pair of writes that may meet is listed.
  claim every first in 0..@writes.size {
    every second in first + 1..@writes.size {
      if may_meet(@writes[first], @writes[second]) { @conflicts.has(Conflict { first, second }) }
    }
  }

  claim every found in @producers {
    every write in found { write < @writes.size }
  }

  // **No producer is left out.** Each read has every write that it may meet.
  claim @producers.size == @reads.size and every position in 0..@reads.size {
    every write in 0..@writes.size {
      if share_a_file(@writes[write], @reads[position])
          or may_meet(@writes[write], @reads[position]) {
        @producers[position].has(write)
      }
    }
  }

  // **Nor is a script that fills a folder.** Each search has every write that may add to its names.
  claim every finder in @finders {
    every write in 0..@writes.size {
      if may_fill(@scripts, @writes[write], finder.script, finder.search) {
        finder.fillers.has(write)
      }
    }
  }

  claim every finder in @finders {
    every write in finder.fillers { write < @writes.size }
  }

  // **No script makes a stated original.**
  claim every write in @writes { bars_all(write.access.pattern, write.sieve, @stated) }

  // Each file has just the writes that match it.
  claim are_writers(@writers, @writes, @listing)

  claim every position, reading in @reads {
    @reads_by_script.get(reading.script) is some(own) and own.has(position)
  }

pub fn Consumer.script(self, survey: Survey) -> Size {
  match self {
    :reading(position) => survey.reads[position].script
    :finder(position) => survey.finders[position].script
  }
}

pub fn Consumer.pattern(self, survey: Survey) -> read Pattern {
  match self {
    :reading(position) => survey.reads[position].access.pattern
    :finder(position) => survey.finders[position].search.pattern
  }
}

fn find_conflicts(writes: [Use]) -> List<Conflict> {
  claim every first in 0..writes.size {
    every second in first + 1..writes.size {
      if may_meet(writes[first], writes[second]) { result.has(Conflict { first, second }) }
    }
  }

  claim every found in result {
    found.first < found.second < writes.size and may_meet(writes[found.first], writes[found.second])
  }

  var conflicts = List<Conflict>()
  for first in 0..writes.size {
    for second in first + 1..writes.size {
      if may_meet(writes[first], writes[second]) { conflicts.push(Conflict { first, second }) }
    }
  }

  conflicts
}

fn find_producers(reading: Use, writes: [Use]) -> List<Size> {
  claim every write in 0..writes.size {
    if share_a_file(writes[write], reading) or may_meet(writes[write], reading) {
      result.has(write)
    }
  }

  claim every write in result { write < writes.size and may_meet(writes[write], reading) }

  var producers = List<Size>()
  for position, write in writes {
    if may_meet(write, reading) { producers.push(position) }
  }

  producers
}

// The positions of each script's things, given the script that each thing belongs to.
fn by_script(script_count: Size, owners: [Size]) -> List<List<Size>> {
  claim every position, script in owners { result.get(script) is some(own) and own.has(position) }

  var positions = List.filled(script_count, List<Size>())
  for position, script in owners { positions[script].push(position) }
  positions
}

spec fn are_writers(writers: [List<Size>], writes: [Use], listing: Listing) -> Bool {
  writers.size == listing.names.size and every file, own in writers {
    every write: Size {
      own.has(write)
        == (write < writes.size
          and listing.offers(file, writes[write].access.pattern, writes[write].sieve))
    }
  }
}

fn find_writers(writes: [Use], listing: Listing) -> List<List<Size>> {
  proved require every write in writes { has_its_files(write, listing) }
  claim are_writers(result, writes, listing)

  var writers = List.filled(listing.names.size, List<Size>())
  for position, write in writes {
    // The lists are right for the writes so far.
    invariant are_writers(writers, writes[..position], listing)

    spec before = writers
    for at, file in write.files {
      invariant writers.size == before.size and every each, own in writers {
        every other: Size {
          own.has(other)
            == (before[each].has(other) or (other == position and write.files[..at].has(each)))
        }
      }

      writers[file].push(position)
    }
  }

  writers
}

fn find_shared_blanks(names: [Pattern]) -> List<Blank> {
  var seen = Set<Blank>(), shared = Set<Blank>()
  for name in names {
    blanks = name.blanks()
    shared.extend(blanks.filter(blank => seen.has(blank)))
    seen.extend(blanks)
  }

  shared.into_list()
}

pub fn Survey.new(
  take all: List<Script>,
  files: [Text],
  originals: [Text] = [],
  broken: BrokenLinks = BrokenLinks {},
) -> Survey {
  // No read, write or file is lost on the way in.
  claim are_all_among(old all, :reads, result.reads, result.stated)
    and are_all_among(old all, :writes, result.writes, result.stated)
  claim result.scripts == old all and is_permutation(result.listing.names, files)
  claim is_permutation(result.stated.names, originals)

  (listing, stated) = (Listing.new(files), Listing.new(originals))
  var sought = Set<(Size, Sought)>()
  reads = uses.collect(all, :reads, listing, stated, edit sought)
  writes = uses.collect(all, :writes, listing, stated, edit sought)
  for script, each in all {
    sought.extend(each.ranges.map(range => (script, Sought.range(range))))
    sought.extend(each.listings.map(search => (script, Sought.search(search))))
  }

  finders =
    sought.map(((script, search)) => Finder.new(script, search, listing, stated, all, writes))

  reads_by_script = by_script(all.size, reads.map(reading => reading.script))
  finders_by_script = by_script(all.size, sought.map(((script, _)) => script))

  Survey {
    shared_blanks: List.filled_by(
      all.size,
      script => find_shared_blanks(
        reads_by_script[script].map(position => reads[position].access.pattern)
          + finders_by_script[script]
            .filter(position => finders[position].search.gives_boreholes())
            .map(position => finders[position].search.pattern)
      ),
    ),
    writes_by_script: by_script(all.size, writes.map(write => write.script)),
    conflicts: find_conflicts(writes),
    producers: reads.map(reading => find_producers(reading, writes)),
    scripts: all,
    writers: find_writers(writes, listing),
    listing,
    stated,
    broken,
    reads,
    writes,
    finders,
    reads_by_script,
    finders_by_script,
  }
}

// Whether the write may be of a file that the read opens, or add a name to what the search finds.
pub spec fn Survey.may_feed(self, feed: Feed) -> Bool {
  write = @writes.get(feed.write) else return false
  match feed.consumer {
    :reading(position) => @reads.get(position) is some(reading) and may_meet(write, reading)
    :finder(position) => @finders.get(position) is some(finder)
      and may_fill(@scripts, write, finder.script, finder.search)
  }
}

pub fn Survey.feeds(self) -> List<Feed> {
  claim every feed: Feed {
    if @may_feed(feed) { result.has(feed) }
  }

  feeds_into(@producers, position => Consumer.reading(position))
    + feeds_into(@finders.map(finder => copy finder.fillers), position => Consumer.finder(position))
}

// `writes` has a list for each consumer of one kind.
fn feeds_into(writes: [List<Size>], consumer_at: fn(Size) -> Consumer) -> List<Feed> {
  claim every position in 0..writes.size {
    every write in writes[position] { result.has(Feed { write, consumer: consumer_at(position) }) }
  }

  var feeds = List<Feed>()
  for position, own in writes {
    consumer = consumer_at(position)
    for write in own { feeds.push(Feed { write, consumer }) }
  }

  feeds
}

// Those of a read's files that have one of these forms.
pub fn Survey.files_of(self, reading: Use, forms: [Pattern]) -> List<Size> {
  claim every file: Size {
    result.has(file) == any form in forms { @listing.offers(file, form, reading.sieve) }
  }

  forms.flat_map(form => @listing.matching_through(form, reading.sieve))
}

// Those of the searches that fill in a blank.
pub fn Survey.finding(self, finders: [Size], blank: Blank) -> List<Size> {
  finders.filter(finder => @finders[finder].search.own_blanks.has(blank))
}

// The data files that no script reads or writes.
pub fn Survey.unclaimed(self) -> List<Text> {
  var is_claimed = @writers.map(writes => not writes.is_empty())
  for reading in @reads {
    for file in reading.files { is_claimed[file] = true }
  }

  var names = List<Text>()
  for file, name in @listing.names {
    if not is_claimed[file] and not name.ends_with(".py") { names.push(name) }
  }

  names
}

// A name that both of a conflict's writes may have, if one is known. It's a real file if possible.
pub fn Survey.example(self, conflict: Conflict) -> Text? {
  (first, second) = (@writes[conflict.first], @writes[conflict.second])

  // To state that a file is an original doesn't change a conflict.
  var files = first.sieve.barred
    .filter(name => second.sieve.barred.has(name))
    .flat_map(name => @listing.matching(Pattern.exact(name)))
  if first.files.first_where(file => @writers[file].has(conflict.second)) is some(file) {
    files.push(file)
  }

  if files.min() is some(file) { return @listing.names[file] }

  :example(name) = overlap.between(first.access.pattern, second.access.pattern) else return none
  name
}
