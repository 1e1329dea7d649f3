// The scripts' reads and writes, each matched with the folder's files, and which of them may be of
// the same file.
import ./accesses { Access, Direction }
import ./finders { Sought }
import ./listing { Listing }
import ./overlap
import ./patterns { Pattern }
import ./ranges { RangeIndex }
import ./scripts { Script }
import ./sieve { Sieve }

// One of a script's accesses, with what the folder and the facts add to it.
pub data Use {
  script: Size,
  turn: Size,  // its position among its script's accesses
  access: Access,
  sieve: Sieve,  // the access's, but a write's also bars the stated originals
  ranges: List<RangeIndex>,
  finders: List<Size>,  // one for each of its unopened searches
  files: List<Size>,    // those that fit it and get through its sieve
}

// Whether it skips some of a range's numbers, and the file isn't for any of the others.
pub spec fn Use.rules_out(self, name: [Char]) -> Bool {
  any range in @ranges { range.rules_out(@access.pattern, name) }
}

// Whether it would only have a name in this form for a number that it skips.
pub fn Use.skips(self, form: Pattern) -> Bool {
  claim every name: List<Char> {
    if result and form.has_name(name) { @rules_out(name) }
  }

  @ranges.any(range => range.skips(@access.pattern, form))
}

pub fn Use.skips_numbers(self) -> Bool { @ranges.any(range => range.skips_any()) }

// Whether the file that's used may have this name.
pub spec fn Use.admits(self, name: [Char]) -> Bool {
  @access.pattern.has_name(name) and @sieve.lets_through(name)
}

// Whether it may have one of a pattern's names.
pub fn Use.may_be(self, form: Pattern) -> Bool {
  claim every name: List<Char> {
    if @admits(name)
        and form.has_name(name)
        and not overlap.is_left_out(@access.pattern, form, name) {
      result
    }
  }

  overlap.is_possible(@access.pattern, form) and @sieve.may_pass(form)
}

// Whether the only names that a write shares with a pattern are stated originals.
pub fn Use.is_barred_from(self, form: Pattern) -> Bool {
  overlap.leads_only_to(@access.pattern, form, @access.pattern, @sieve.barred)
}

// Whether a write may make a file with one of a pattern's names.
pub fn Use.may_make(self, form: Pattern) -> Bool {
  claim every name: List<Char> {
    if @admits(name)
        and form.has_name(name)
        and not overlap.is_left_out(@access.pattern, form, name) {
      result
    }
  }

  @may_be(form) and not @is_barred_from(form)
}

// Whether they're in different scripts, and one name will do for both.
pub spec fn share_a_file(a: Use, b: Use) -> Bool {
  a.script != b.script and any name: List<Char> {
    a.admits(name)
      and b.admits(name)
      and not overlap.is_left_out(a.access.pattern, b.access.pattern, name)
  }
}

// Whether two different scripts may be using the same file.
pub fn may_meet(a: Use, b: Use) -> Bool {
  // **No shared file is missed.** The claims on order and conflicts rest on this.
  claim if share_a_file(a, b) { result }

  a.script != b.script and a.may_be(b.access.pattern) and b.sieve.may_pass(a.access.pattern)
}

// Whether it's the access's own sieve, except that a write's bars the stated originals.
spec fn is_sieve_of(sieve: Sieve, access: Access, stated: Listing) -> Bool {
  if access.direction is :reads { return sieve == access.sieve }
  sieve.ways == access.sieve.ways and every name in sieve.barred {
    access.sieve.barred.has(name)
      or any file in 0..stated.names.size { name == stated.spelling(file) }
  }
}

pub spec fn bars_all(pattern: Pattern, sieve: Sieve, stated: Listing) -> Bool {
  every file: Size { not stated.offers(file, pattern, sieve) }
}

fn sieve_for(access: Access, stated: Listing) -> Sieve {
  claim is_sieve_of(result, access, stated)
  claim access.direction is :reads or bars_all(access.pattern, result, stated)

  if access.direction is :reads { return access.sieve }
  fitting = stated.spellings_of(stated.matching_through(access.pattern, access.sieve))
  Sieve { ..access.sieve, barred: access.sieve.barred + fitting }
}

spec fn is_among(access: Access, script: Int, uses: [Use], stated: Listing) -> Bool {
  any use in uses {
    use.script == script and use.access == access and is_sieve_of(use.sieve, access, stated)
  }
}

pub spec fn are_all_among(
  all: [Script],
  direction: Direction,
  uses: [Use],
  stated: Listing,
) -> Bool {
  every script, each in all {
    every access in each.accesses {
      if access.direction == direction { is_among(access, script, uses, stated) }
    }
  }
}

// Adds each search that's new to `sought`, with its script.
pub fn collect(
  all: [Script],
  direction: Direction,
  listing: Listing,
  stated: Listing,
  edit sought: Set<(Size, Sought)>,
) -> List<Use> {
  claim every use in result { has_its_files(use, listing) }
  claim are_all_among(all, direction, result, stated)
  claim direction is :reads
    or every use in result { bars_all(use.access.pattern, use.sieve, stated) }

  var found = List<Use>()
  for script, each in all {
    for turn, access in each.accesses {
      if access.direction != direction { continue }
      unopened = access.unopened_searches()
      sought.extend(unopened.map(search => (script, Sought.search(search))))
      sieve = sieve_for(access, stated)
      found.push(Use {
        script,
        turn,
        access,
        ranges: access.ranges.map(range => RangeIndex.new(range)),
        finders: unopened.map(
          search => sought.position((script, :search(search)))
            else panic("the search was just added")
        ),
        files: listing.matching_through(access.pattern, sieve),
        sieve,
      })
    }
  }

  found
}

pub spec fn has_its_files(use: Use, listing: Listing) -> Bool {
  every file: Size {
    use.files.has(file) == listing.offers(file, use.access.pattern, use.sieve)
  }
}
