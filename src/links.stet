// Reports the reads and writes that a symbolic link may take somewhere else.
import ./listing { Listing }
import ./overlap
import ./patterns { Pattern }
import ./reader { Doubt }
import ./scripts { Access, Script }
import ./searches

pub data Links {
  folders: List<Text> = [],      // those that may lead to a folder, whose files aren't listed
  twins: List<List<Text>> = [],  // all the names of each file that one leads to
}

fn may_enter(access: Access, folder: Str) -> Bool {
  inside = searches.below(Pattern.exact("{folder}/".char_list()).pieces)
  overlap.is_possible(access.pattern, inside)
    or access.searches.any(search => overlap.is_possible(search.reach(), inside))
}

// For each name of a linked file, another of its names that some script uses.
fn aliases(twins: [List<Text>], listing: Listing, all: [Script]) -> Map<Text, Text> {
  var used = Set<Text>()
  for access in all.flat_map(script => script.accesses) {
    used.extend(listing.matching(access.pattern).map(file => listing.names[file]))
  }

  var others = Map<Text, Text>()
  for names in twins {
    for name in names {
      if names.first_where(other => other != name and used.has(other)) is some(other) {
        others[name] = other
      }
    }
  }

  others
}

// No script writes one of the stated `originals`.
pub fn Links.add_doubts(self, edit all: List<Script>, originals: Set<Text>) {
  listing = Listing.new(@twins.flat_map(names => names))
  others = aliases(@twins, listing, all)

  for edit script in all {
    for folder in @folders {
      line = script.accesses.first_where(access => may_enter(access, folder))?.line else continue
      message = "may look in {folder}, which is a link that isn't followed"
      script.doubts.push(Doubt { line, message })
    }

    for write in script.accesses.filter(access => access.direction is :writes) {
      names = listing.matching(write.pattern).map(file => listing.names[file])
      name = names.first_where(each => others.has(each) and not originals.has(each)) else continue
      message = "may write {name}, which a link makes the same file as {others[name]}"
      script.doubts.push(Doubt { line: write.line, message })
    }
  }
}
