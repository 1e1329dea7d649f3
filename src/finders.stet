// The scripts' searches and ranges, each matched with the folder's files and the other scripts'
// writes.
import ./listing { Listing }
import ./patterns
import ./ranges { Range, RangeIndex }
import ./scripts { Script }
import ./searches { Search }
import ./uses { Use }

// A script's search, with the files in its reach and the other scripts' writes that may add to
// them.
pub data Finder {
  script: Size,
  search: Search,
  files: Set<Size>,
  range: RangeIndex?,  // if it's a range, whose rows it finds in place of files
  originals: Listing,  // the stated originals that it finds, or would if they were there
  producers: List<Size>,
  fillers: List<Size>,  // those of the producers that may give it a new name to find
}

// What a script takes names from.
pub type Sought = search(Search) | range(Range)

// Whether a write may be among the files that another script's search goes by.
fn may_reach(write: Use, script: Size, search: Search) -> Bool {
  write.script != script
    and write.may_be(search.reach())
    and (search.finds is :folders or search.sieve.may_pass(write.access.pattern))
}

// Whether it may also give that search a name that it wouldn't have found anyway. It doesn't if it
// only changes a file in place, or adds one to a borehole's folder that was there already.
pub fn may_fill(all: [Script], write: Use, script: Size, search: Search) -> Bool {
  claim every name: List<Char> {
    if write.script != script
        and write.admits(name)
        and search.reach().has_name(name)
        and (search.finds is :folders or search.sieve.lets_through(name))
        and not patterns.is_only_an_ending(name) {
      result or any seen in all[write.script].seen_before(write.turn) {
        search.may_be_there(write.access.pattern, seen)
      }
    }
  }

  may_reach(write, script, search)
    and all[write.script].seen_before(write.turn)
      .all(seen => search.may_gain(write.access.pattern, seen))
}

fn find_fillers(all: [Script], writes: [Use], script: Size, search: Search) -> List<Size> {
  claim every write in 0..writes.size {
    if may_fill(all, writes[write], script, search) { result.has(write) }
  }

  claim every write in result { write < writes.size }

  var fillers = List<Size>()
  for position, write in writes {
    if may_fill(all, write, script, search) { fillers.push(position) }
  }

  fillers
}

pub fn Finder.new(
  script: Size,
  sought: Sought,
  listing: Listing,
  stated: Listing,
  all: [Script],
  writes: [Use],
) -> Finder {
  claim every write in 0..writes.size {
    if may_fill(all, writes[write], result.script, result.search) { result.fillers.has(write) }
  }

  claim every write in result.fillers { write < writes.size }

  (unsettled, range): (Search, RangeIndex?) = match sought {
    :search(search) => (copy search, none)
    :range(range) => (range.as_search(), RangeIndex.new(range))
  }

  search = unsettled.settled(
    listing,
    reach => writes.any(write => write.script != script and write.may_be(reach)),
  )
  reach = search.reach()
  var files = Set.of(listing.matching(reach)), producers = List<Size>()
  for position, write in writes {
    if may_reach(write, script, search) { producers.push(position) }

    // The script's own results aren't boreholes. The census sees to those that belong to one.
    if write.script == script
        and search.finds is :files
        and write.may_be(reach)
        and not search.own_blanks.any(blank => write.access.pattern.has(blank)) {
      files = files.difference(Set.of(write.files))
    }
  }

  fillers = find_fillers(all, writes, script, search)
  originals = Listing.new(stated.names.filter(name => search.takes_file(name.char_list())))
  Finder { script, search, range, files, originals, producers, fillers }
}
