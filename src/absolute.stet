// Reports the writes by an absolute name that may be of a file that's read by a relative one. The
// two aren't linked, since nothing says where the folder used to be.
import ./accesses { Access }
import ./facts { Facts }
import ./overlap
import ./patterns { Blank, Pattern }
import ./scripts { Script }
import ./sieve { Sieve }

// No script's blank has this name.
const any_start = Blank { name: "#start", alphabet: :path, extent: :zero_or_more }

// A relative name that's read or looked for, as it would be wherever the folder was.
data Sought { pattern: Pattern, sieve: Sieve }

fn Sought.new(relative: Pattern, sieve: Sieve) -> Sought {
  Sought { pattern: Pattern { pieces: [:blank(any_start), :fixed('/')] + relative.pieces }, sieve }
}

fn Sought.may_be(self, write: Access) -> Bool {
  overlap.is_possible(write.pattern, @pattern)
    and @sieve.may_pass(write.pattern)
    and write.sieve.may_pass(@pattern)
}

fn sought_by(script: Script) -> List<Sought> {
  reads = script.accesses.filter(access => access.direction is :reads and not access.is_outside)

  // A listing of the folder's top has no name to go by.
  searches = script.unopened_searches().filter(search => search.pattern.fixed_size() > 0)

  reads.map(access => Sought(access.pattern, access.sieve)) + searches.map(
    search => Sought(search.reach(), if search.finds is :files { search.sieve } else { Sieve {} })
  )
}

fn is_absolute_write(access: Access) -> Bool {
  access.direction is :writes
    and access.is_outside
    and not access.pattern.fixed_start().starts_with("../")
}

pub fn add_doubts(edit all: List<Script>, facts: Facts) {
  running = all.filter(script => not facts.retired.has(script.name))
  sought = running.flat_map(script => sought_by(script))
  for edit script in all {
    for write in script.accesses.filter(access => is_absolute_write(access)) {
      if sought.any(each => each.may_be(write)) {
        script.add_doubt(
          write.line,
          "writes {write.pattern.text()}, which may be inside the folder",
        )
      }
    }
  }
}
