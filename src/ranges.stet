// Which of a fixed range's numbers get to a read or a write, and which its script's tests skip.
import ./listing { Listing }
import ./overlap
import ./patterns { Pattern }
import ./searches { Search }
import ./sieve { Sieve }

// The pattern is the blanks that the range fills in, each with a slash after it. A row is that
// pattern's name for one number, as 1/01/ is for {n}/{n:02d}/. The rows are in the range's order.
pub data Range {
  pattern: Pattern,
  reached: List<Text>,
  skipped: List<Text>,  // the rows that a test keeps from a read or a write
}

// A range says which boreholes count as a search does, but it finds rows in place of files.
pub fn Range.as_search(self) -> Search {
  Search {
    pattern: @pattern,
    finds: :numbers,
    own_blanks: @pattern.blanks(),
    sieve: Sieve {},
    skips_broken_links: true,
  }
}

// A range's rows, sorted so that they're quick to look up.
pub type RangeIndex {
  pub readonly pattern: Pattern,
  turns: List<Text>,  // the rows that are reached, in the range's order
  pub readonly reached: Listing,
  pub readonly skipped: Listing,
}

pub fn RangeIndex.new(range: Range) -> RangeIndex {
  claim result.pattern == range.pattern
    and is_permutation(result.reached.names, range.reached)
    and is_permutation(result.skipped.names, range.skipped)

  RangeIndex {
    pattern: range.pattern,
    turns: range.reached,
    reached: Listing.new(range.reached),
    skipped: Listing.new(range.skipped),
  }
}

pub fn RangeIndex.skips_any(self) -> Bool { not @skipped.names.is_empty() }

// The rows in some forms that aren't skipped, each as an exact pattern.
pub fn RangeIndex.rows_among(self, forms: [Pattern]) -> List<Pattern> {
  @reached.exact_names(forms.flat_map(form => @reached.matching(form)))
}

// Whether one of the script's patterns has this name for a number that isn't skipped. It leaves out
// what the claim on narrowing does.
spec fn RangeIndex.reaches(self, used: Pattern, name: [Char]) -> Bool {
  not @pattern.has_loose_ending()
    and not patterns.is_only_an_ending(name)
    and any row in 0..@reached.names.size {
      overlap.go_together(@pattern, @reached.spelling(row), used, name)
    }
}

// Whether it skips some numbers, and none of the others gives the pattern this name.
pub spec fn RangeIndex.rules_out(self, used: Pattern, name: [Char]) -> Bool {
  @skipped.names.size > 0 and not @reaches(used, name)
}

// Whether one of the script's patterns has a name in this form for skipped numbers alone.
pub fn RangeIndex.skips(self, used: Pattern, form: Pattern) -> Bool {
  // **To skip one number is never to skip another's file.**
  claim every name: List<Char> {
    if result and form.has_name(name) { @rules_out(used, name) }
  }

  if not @skips_any() { return false }

  rows = overlap.narrow(@pattern, used, form) else return false
  rows.any(row => not @skipped.matching(row).is_empty())
    and rows.all(row => @reached.matching(row).is_empty())
}

// The first turn in which one of the script's patterns has a name in this form.
pub fn RangeIndex.first_turn(self, used: Pattern, form: Pattern) -> Int? {
  if not @pattern.blanks().any(blank => used.has(blank)) { return none }

  forms = try overlap.narrow(@pattern, used, form)
  rows = Set.of(forms.flat_map(each => @reached.matching(each)).map(row => @reached.names[row]))
  @turns.find_where(row => rows.has(row))
}
