// Which of a fixed range's numbers get to a read or a write, and which its script's tests skip.
import ./listing { Listing }
import ./overlap
import ./patterns { Pattern }

// As in reader.Range.
pub data Range { pattern: Pattern, reached: Listing, skipped: Listing }

// Whether one of the script's patterns has a name in this form for skipped numbers alone.
pub fn Range.skips(self, used: Pattern, form: Pattern) -> Bool {
  if @skipped.names.is_empty() { return false }

  rows = overlap.narrow(@pattern, used, form) else return false
  rows.any(row => not @skipped.matching(row).is_empty())
    and rows.all(row => @reached.matching(row).is_empty())
}
