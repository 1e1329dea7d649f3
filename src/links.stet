// Reports the reads and writes that a symbolic link may take somewhere else, and finds the
// broken links that a search would come to.
import ./accesses { Access }
import ./listing { Listing }
import ./overlap
import ./patterns { Pattern }
import ./scripts { Doubt, Script }
import ./searches { Search }
import ./uses { Use }

pub data Links {
  folders: List<Text> = [],         // those that may lead to a folder, whose files aren't listed
  twins: List<List<Text>> = [],     // all the names of each file that one leads to
  broken: Map<Text, Text> = Map(),  // those that lead to nothing, each with the name that's gone
}

// The links that lead to nothing, and those of them that a script may mend.
pub data BrokenLinks { all: Listing = Listing.new([]), awaited: Listing = Listing.new([]) }

// Those in some forms that one of the searches finds, or would once they're mended. Each is an
// exact pattern.
pub fn BrokenLinks.found_by(self, finding: [Search], forms: [Pattern]) -> List<Pattern> {
  if @all.names.is_empty() { return [] }

  @all.spellings_of(forms.flat_map(form => @all.matching(form))).filter_map(name => {
    link = Pattern.exact(name)
    is_awaited = not @awaited.matching(link).is_empty()
    is_found = finding.any(
      search => search.takes_file(name) and (not search.skips_broken_links or is_awaited)
    )
    if is_found { link } else { none }
  })
}

// Those in some forms that a read would be given by its search.
pub fn BrokenLinks.opened_by(self, reading: Use, forms: [Pattern]) -> List<Pattern> {
  if @all.names.is_empty() { return [] }

  // A search of an unknown folder is known only by its read.
  found = if reading.access.searches.is_empty() and not reading.access.found_blanks.is_empty() {
    @all.exact_names(forms.flat_map(form => @all.matching(form)))
  } else {
    @found_by(reading.access.searches, forms)
  }

  found.filter(name => reading.sieve.may_pass(name))
}

pub fn BrokenLinks.has_awaited(self, forms: [Pattern]) -> Bool {
  forms.any(form => not @awaited.matching(form).is_empty())
}

fn may_enter(access: Access, folder: Str) -> Bool {
  inside = searches.below(Pattern.exact("{folder}/".char_list()).pieces)
  overlap.is_possible(access.pattern, inside)
    or access.unopened_searches().any(search => overlap.is_possible(search.reach(), inside))
}

// For each name of a linked file, another of its names that some script uses.
fn aliases(twins: [List<Text>], listing: Listing, all: [Script]) -> Map<Text, Text> {
  var used = Set<Text>()
  for access in all.flat_map(script => script.accesses) {
    used.extend(listing.matching(access.pattern).map(file => listing.names[file]))
  }

  var others = Map<Text, Text>()
  for names in twins {
    for name in names {
      if names.first_where(other => other != name and used.has(other)) is some(other) {
        others[name] = other
      }
    }
  }

  others
}

fn doubt_about(write: Access, name: Str, alias: Str) -> Doubt {
  Doubt {
    line: write.line,
    message: "may write {name}, which a link makes the same file as {alias}",
  }
}

// Reports each write that may mend a broken link that some script uses.
pub fn Links.doubt_broken(self, edit all: List<Script>, originals: Set<Text>) -> BrokenLinks {
  var awaited = Set<Text>()
  for link, target in @broken {
    if originals.has(target) or not all.any(script => script.may_read(link.char_list())) {
      continue
    }

    name = target.char_list()
    for edit script in all {
      for write in script.accesses {
        if write.direction is :writes and write.pattern.fits(name) and write.sieve.passes(name) {
          script.doubts.push_unique(doubt_about(write, target, link))
          awaited.add(link)
        }
      }
    }
  }

  BrokenLinks { all: Listing.new(@broken.keys()), awaited: Listing.new(awaited.keys()) }
}

// No script writes one of the stated `originals`.
pub fn Links.add_doubts(self, edit all: List<Script>, originals: Set<Text>) {
  listing = Listing.new(@twins.flat_map(names => names))
  others = aliases(@twins, listing, all)

  for edit script in all {
    for folder in @folders {
      line = script.accesses.first_where(access => may_enter(access, folder))?.line else continue
      message = "may look in {folder}, which is a link that isn't followed"
      script.doubts.push(Doubt { line, message })
    }

    for write in script.accesses.filter(access => access.direction is :writes) {
      names = listing.matching(write.pattern).map(file => listing.names[file])
      name = names.first_where(each => others.has(each) and not originals.has(each)) else continue
      script.doubts.push(doubt_about(write, name, others[name]))
    }
  }
}
