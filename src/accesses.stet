// A read or a write in a script. The Python analysis gives it in this very shape.
import ./patterns { Blank, Pattern }
import ./ranges { Range }
import ./searches { Search }
import ./sieve { Sieve }

pub type Direction = reads | writes

// A turn is a position among the accesses of the same script.
pub data Access {
  direction: Direction,
  line: Size,
  pattern: Pattern,  // It starts at the folder's top, unless it's outside the folder.
  is_outside: Bool,
  sieve: Sieve = Sieve {},  // the tests that its name has passed
  loops: List<Int> = [],    // a number for each loop of unknown length around it, outermost first

  // Where its blanks come from:
  searches: List<Search> = [],
  ranges: List<Range> = [],
  found_blanks: List<Blank> = [],  // those that a search filled in, if these are its very files
  is_obscure: Bool = false,        // whether one is made from a borehole in an unknown way

  // Only for a read:
  is_optional: Bool = false,       // whether it's stated to do without its files
  has_fallback: Bool = false,      // whether its file may be gone, as the script would then make it
  unsure_writes: List<Size> = [],  // the turns of earlier writes that may not have happened by then

  // Only for a write:
  appends: Bool = false,     // whether it keeps what's in the file, and makes one if there's none
  changes_on: Size? = none,  // its first line that may change a file, and not just make a new one
  guards: List<Size> = [],   // the turns of the reads whose files have to be there for it to happen
}

// Its searches, apart from those that a read stands for.
pub fn Access.unopened_searches(self) -> List<Search> {
  @searches.filter(search => not search.is_opened)
}

// Its searches, by the blanks that they fill in. A borehole has to be found by one of each group.
pub fn Access.search_groups(self) -> List<List<Search>> {
  @searches.group_by(search => copy search.own_blanks).values()
}

pub fn Access.is_of_found_names(self) -> Bool {
  not @found_blanks.is_empty() or @searches.any(search => not search.is_opened)
}
