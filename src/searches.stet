// The searches, listings and ranges that scripts take their boreholes from, and the names that they
// find.
import ./listing { Listing }
import ./overlap
import ./patterns { Blank, Pattern, Piece }
import ./sieve { Sieve }

// Which of the names that fit a search count.
pub type Finds =
  | files
  | folders
  | folders_or_else_files  // for a name that's used as a folder, but not where it was found
  | numbers                // for a range, which looks at no file

pub data Search {
  pattern: Pattern,
  finds: Finds,
  own_blanks: List<Blank>,   // those that it fills in, and not a search that it's inside
  sieve: Sieve,              // the tests that what it finds has to pass
  skips_broken_links: Bool,  // as it does after a test by isfile
  // whether a read opens all that it finds. That read then stands for it.
  is_opened: Bool = false,
}

pub fn Search.gives_boreholes(self) -> Bool { not @own_blanks.is_empty() }

// No script's blank has one of these names.
const any_folders = Blank { name: "#folders", alphabet: :path, extent: :folders }
const any_name = Blank { name: "#name", alphabet: :name, extent: :one_or_more }

// Every name that's somewhere in a folder, which is given with its slash.
pub fn below(folder: [Piece]) -> Pattern {
  Pattern { pieces: folder + [:blank(any_folders), :blank(any_name)] }
}

// The files that it finds, or that are in the folders that it finds. No file has a range's name.
pub fn Search.reach(self) -> Pattern {
  if @finds is :files | :numbers { @pattern } else { below(@pattern.pieces + [:fixed('/')]) }
}

// Whether it would find a file with this name. To find the file's folder isn't to find the file.
pub fn Search.takes_file(self, name: [Char]) -> Bool {
  @finds is :files | :folders_or_else_files and @pattern.fits(name) and @sieve.passes(name)
}

// The same search, for either files or folders. If it finds nothing yet, that goes by what other
// scripts would put there.
pub fn Search.settled(self, listing: Listing, may_be_written: fn(Pattern) -> Bool) -> Search {
  if @finds is not :folders_or_else_files { return self }

  has_folders = not listing.matching(@reach()).is_empty()
    or (listing.matching_through(@pattern, @sieve).is_empty() and may_be_written(@reach()))
  Search { ..self, finds: if has_folders { :folders } else { :files } }
}

// The same search, for each kind of name that it may be for.
pub fn Search.kinds(self) -> List<Search> {
  if @finds is not :folders_or_else_files { return [self] }
  [Search { ..self, finds: :folders }, Search { ..self, finds: :files }]
}

// Whether a write that's in its reach may give it a new name to find, if the writer has already
// seen a file called `seen`.
pub fn Search.may_gain(self, written: Pattern, seen: Pattern) -> Bool {
  claim result or @may_be_there(written, seen)

  if @finds is :files { return written != seen }

  folder = Pattern { pieces: copy written.pieces.common_prefix(seen.pieces) }.folder()
  folder.is_empty() or (written.folder() != folder and overlap.is_possible(@pattern, below(folder)))
}

// Whether it's the same file, or for a search of folders, whether the two begin with the same
// folder.
pub spec fn Search.may_be_there(self, written: Pattern, seen: Pattern) -> Bool {
  if @finds is :files { return written == seen }
  any at in 0..min(written.pieces.size, seen.pieces.size) {
    written.pieces[at].may_hold_slash() and written.pieces[..at + 1] == seen.pieces[..at + 1]
  }
}

// What it may find, given the files in its reach. Each has a list of the names that it may have.
pub fn Search.found_among(self, files: [List<Pattern>]) -> List<List<Pattern>> {
  if @finds is :files | :numbers {
    return files.map(names => names.filter(name => @sieve.may_pass(name)))
  }

  var folders = Set<Pattern>()
  for name in files.flat_map(names => names) {
    for at, piece in name.pieces {
      if piece == :fixed('/') { folders.add(Pattern { pieces: copy name.pieces[..at] }) }
    }
  }

  folders.filter(folder => @sieve.may_pass(folder)).map(folder => [folder])
}

// Whether a file in its reach, with one of the pattern's names, may make it find something.
pub fn Search.may_notice(self, file: Pattern) -> Bool {
  if @finds is :files { return @sieve.may_pass(file) }

  file.blanks().any(blank => blank.extent is :folders)
    or @found_among([[file]]).any(names => names.any(name => overlap.is_possible(@pattern, name)))
}

// Whether it finds anything, given the files in its reach.
pub fn Search.finds_any(self, listing: Listing, files: [Size]) -> Bool {
  @found_among(listing.named(files))
    .any(names => names.any(name => overlap.is_possible(@pattern, name)))
}
