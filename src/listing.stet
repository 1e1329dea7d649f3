// The names of the files that are really there.
import ./patterns { Pattern, encoded }
import ./sieve { Sieve }

// A file is known by its position in `names`, which is sorted.
pub type Listing { pub readonly names: List<Text>, spellings: List<List<Char>> }
  claim @names.is_sorted()
  claim @spellings.size == @names.size and every file in 0..@names.size {
    @spellings[file] == @names[file].chars.remaining()
      and @names[file].bytes == encoded(@spellings[file])
  }

pub spec fn Listing.spelling(self, file: Size) -> [Char] {
  if file < @names.size { @names[file].chars.remaining() } else { [] }
}

pub fn Listing.new(unsorted: [Text]) -> Listing {
  claim is_permutation(result.names, unsorted)

  names = unsorted.sorted()
  prove every name in names { name.bytes == encoded(name.chars.remaining()) } by {
    patterns.encoding_back(name)
  }

  Listing { spellings: names.map(name => name.char_list()), names }
}

// The names that begin alike are side by side, from where their start would be.
proof fn staying_together(start: Str, earlier: Str, name: Str) {
  require name.starts_with(start)
  claim not (name < start)
  claim if start <= earlier <= name { earlier.starts_with(start) }
}

// The files that a pattern matches, in order.
pub fn Listing.matching(self, pattern: Pattern) -> List<Size> {
  // **It finds just the files that fit,** though it only tries those with the right start.
  claim every file in result { file < @names.size and pattern.has_name(@spelling(file)) }
  claim every file in 0..@names.size {
    if pattern.has_name(@spelling(file)) { result.has(file) }
  }

  start = pattern.fixed_start()
  only = pattern.exact_name()
  first = @names.partition_point(name => name < start)
  prove every file in 0..@names.size {
    if pattern.has_name(@spellings[file]) {
      @names[file].starts_with(start) and file >= first and (only is none or @names[file] == start)
    }
  } by {
    prove patterns.is_spelled(pattern.pieces, @spellings[file])
  }

  var files = List<Size>()
  for file in first..@names.size {
    if not @names[file].starts_with(start) or (only is not none and @names[file] != start) {
      prove every later in file..@names.size { not pattern.has_name(@spellings[later]) } by {
        staying_together(start, @names[file], @names[later])
      }

      break
    }

    is_found = if only is some(name) {
      @spellings[file] == name
    } else {
      pattern.fits(@spellings[file])
    }

    if is_found { files.push(file) }
  }

  files
}

// Those of them that a script's tests don't skip.
pub fn Listing.matching_through(self, pattern: Pattern, sieve: Sieve) -> List<Size> {
  claim every file: Size { result.has(file) == @offers(file, pattern, sieve) }

  if sieve.skips_nothing() { return @matching(pattern) }
  @matching(pattern).filter(file => sieve.passes(@spellings[file]))
}

// Whether there's such a file, and it has one of the pattern's names and passes the tests.
pub spec fn Listing.offers(self, file: Size, pattern: Pattern, sieve: Sieve) -> Bool {
  file < @names.size and pattern.has_name(@spelling(file)) and sieve.lets_through(@spelling(file))
}

pub fn Listing.is_among(self, file: Size, names: [List<Char>]) -> Bool {
  claim result == names.has(@spelling(file))

  names.has(@spellings[file])
}

pub fn Listing.spellings_of(self, files: [Size]) -> List<List<Char>> {
  claim result.size == files.size and every at, file in files { result[at] == @spelling(file) }

  files.map(file => @spellings[file])
}

pub fn Listing.exact_names(self, files: [Size]) -> List<Pattern> {
  files.map(file => Pattern.exact(@spellings[file]))
}

// Each of the files, with its name as its one form.
pub fn Listing.named(self, files: [Size]) -> List<List<Pattern>> {
  files.map(file => [Pattern.exact(@spellings[file])])
}
