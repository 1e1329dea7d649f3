// The names of the files that are really there.
import ./patterns { Pattern }
import ./sieve { Sieve }

// A file is known by its position in `names`, which is sorted.
pub type Listing { pub readonly names: List<Text>, spellings: List<List<Char>> }
  claim @names.is_sorted()

pub fn Listing.new(unsorted: [Text]) -> Listing {
  names = unsorted.sorted()
  Listing { spellings: names.map(name => name.char_list()), names }
}

pub fn Listing.has(self, name: Text) -> Bool {
  claim result == @names.has(name)

  @names.get(@names.partition_point(each => each < name)) == name
}

// The files that a pattern matches, in order.
pub fn Listing.matching(self, pattern: Pattern) -> List<Size> {
  start = pattern.fixed_start()
  first = @names.partition_point(name => name < start)
  if pattern.is_exact() {
    return if @names.get(first) == start { [first] } else { [] }
  }

  var files = List<Size>()
  for file in first..@names.size {
    if not @names[file].starts_with(start) { break }
    if pattern.fits(@spellings[file]) { files.push(file) }
  }

  files
}

// Those of them that a script's tests don't skip.
pub fn Listing.matching_through(self, pattern: Pattern, sieve: Sieve) -> List<Size> {
  if sieve.skips_nothing() { return @matching(pattern) }
  @matching(pattern).filter(file => sieve.passes(@spellings[file]))
}

// Each of the files, with its name as its one form.
pub fn Listing.named(self, files: [Size]) -> List<List<Pattern>> {
  files.map(file => [Pattern.exact(@spellings[file])])
}
