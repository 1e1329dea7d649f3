// Decides which of the files that a script reads are its own results, from this run or an earlier
// one. The others are originals, unless another script writes them.
import ./listing { Listing }
import ./overlap
import ./patterns { Pattern }
import ./survey { Survey }
import ./uses { Use }

// Whether a script's read may be of what one of its own writes has made by then.
//
// Only a loop that has ended would have made a file for each of a blank's texts. Otherwise the
// script has just opened one output, such as {hole}_{run}.csv. It means another file by a fuller
// name, such as {hole}_raw.csv, or by a different one with no new blank, such as {hole}.csv.
fn may_read_back(write: Use, reading: Use) -> Bool {
  if write.turn > reading.turn { return false }

  (output, input) = (write.access.pattern, reading.access.pattern)
  if output == input or not reading.access.loops.starts_with(write.access.loops) { return true }
  if output.ending() is not none { return true }  // The read may just spell out the ending.

  output.fixed_size() >= input.fixed_size() and not input.has_only_blanks_of(output)
}

// Whether a file is taken to be what a script made of one of its inputs, in an earlier run.
//
// If it reads {hole}.csv and writes {hole}_clean.csv, that's any file that has the fuller pattern.
// But many a borehole's own name fits {hole}_{run}.csv, so BH_01.csv is only such a result if
// there's a BH.csv.
fn is_past_result(listing: Listing, file: Size, output: Pattern, input: Pattern) -> Bool {
  if output.fixed_size() <= input.fixed_size() { return false }
  if output.has_only_blanks_of(input) { return true }
  if not output.blanks().any(blank => input.has(blank)) { return true }

  name = Pattern.exact(listing.names[file].char_list())
  sources = overlap.narrow(input, output, name) else return true
  sources.any(source => listing.matching(source).any(other => other != file))
}

// Whether the file is for a borehole that the use skips, or that its searches will never find.
fn passes_over(survey: Survey, use: Use, file: Size) -> Bool {
  name = Pattern.exact(survey.listing.names[file].char_list())
  if use.skips(name) { return true }

  use.access.search_groups().any(group => group.all(each => each.kinds().all(search => {
    forms = overlap.narrow(search.reach(), use.access.pattern, name) else return false
    forms.all(form => {
      not search.finds_any(survey.listing, survey.listing.matching(form))
        and not survey.writes.any(write => write.may_make(form) and search.may_notice(form))
    })
  })))
}

// Whether a script's own write makes a file that it reads, in this run or an earlier one. To append
// to a file isn't to make it, and nor is a write that the script may not have come to.
fn is_own_result(survey: Survey, file: Size, write: Use, reading: Use) -> Bool {
  if write.access.appends or not may_read_back(write, reading) {
    return is_past_result(survey.listing, file, write.access.pattern, reading.access.pattern)
  }

  not reading.access.unsure_writes.has(write.turn)
    and (not passes_over(survey, write, file) or passes_over(survey, reading, file))
}

// Whether a script opens an output such as data/{name}.csv, and then reads the files that it finds
// there. Unless a read shares that blank, nothing says that the script made them.
fn merges(survey: Survey, write: Use, reading: Use) -> Bool {
  if write.turn > reading.turn or not reading.access.is_of_found_names() { return false }

  own = write.access.pattern.blanks().filter(blank => not reading.access.pattern.has(blank))
  not own.is_empty()
    and survey.reads_by_script[write.script].all(
      other => not own.any(blank => survey.reads[other].access.pattern.has(blank))
    )
}

// Whether what a read finds is an input, even if it looks like a result of the script's own write.
fn takes_in(survey: Survey, write: Use, reading: Use) -> Bool {
  (write.access.appends and reading.access.is_of_found_names()) or merges(survey, write, reading)
}

// Whether a merge has emptied the file before any read, if it's the one that the merge writes.
pub fn is_merged_into(survey: Survey, file: Size) -> Bool {
  survey.writers[file].any(position => {
    write = survey.writes[position]
    reads = survey.reads_by_script[write.script].filter(each => survey.reads[each].files.has(file))
    not write.access.appends
      and not reads.is_empty()
      and reads.all(each => merges(survey, write, survey.reads[each]))
  })
}

// Whether a write leaves a file that's read as an original.
spec fn only_changes(survey: Survey, file: Size, write: Use, reading: Use) -> Bool {
  opaque
  write.script == reading.script
    and (not is_own_result(survey, file, write, reading) or takes_in(survey, write, reading))
}

pub spec fn is_unmade(survey: Survey, file: Size, reading: Use) -> Bool {
  every write in survey.writes {
    if survey.listing.offers(file, write.access.pattern, write.sieve) {
      only_changes(survey, file, write, reading)
    }
  }
}

// Whether a file that's read is an original, which no script makes. A script that changes its
// input in place doesn't make it.
pub fn is_original(survey: Survey, file: Size, reading: Use) -> Bool {
  claim result == is_unmade(survey, file, reading)

  survey.writers[file].all(position => {
    write = survey.writes[position]
    write.script == reading.script
      and (not is_own_result(survey, file, write, reading) or takes_in(survey, write, reading))
  })
}

// Those of a read's files that are originals or come from one of these writes, each with its name
// as its one form. That leaves out the script's own results, even those that it takes in.
pub fn others_among(
  survey: Survey,
  reading: Use,
  files: [Size],
  producers: [Size],
) -> List<List<Pattern>> {
  survey.listing.named(files.filter(file => {
    writers = survey.writers[file]
    writers.any(write => producers.has(write))
      or (is_original(survey, file, reading)
        and not writers.any(write => is_own_result(survey, file, survey.writes[write], reading)))
  }))
}

// Whether the script may have written a file in one of these forms by the time that it reads it, or
// would write it in place of reading it.
pub fn supplies_itself(survey: Survey, reading: Use, forms: [Pattern]) -> Bool {
  survey.writes_by_script[reading.script].any(position => {
    write = survey.writes[position]
    forms.any(form => may_supply(survey, write, reading, form))
      and not merges_broken_link(survey, write, reading, forms)
  })
}

fn may_supply(survey: Survey, write: Use, reading: Use, form: Pattern) -> Bool {
  is_fallback = reading.access.has_fallback and write.access.pattern == reading.access.pattern
  may_be_in_time = if is_fallback or may_read_back(write, reading) {
    overlap.is_possible(write.access.pattern, form) and not write.skips(form)
  } else {
    is_from_earlier_turn(survey, write, reading, form)
  }

  may_be_in_time and not write.is_barred_from(form)
}

// A merge's output has a blank that fits whatever its search finds, so it would seem to supply a
// broken link too. But the link was there before the run, and the script stops when it opens it.
fn merges_broken_link(survey: Survey, write: Use, reading: Use, forms: [Pattern]) -> Bool {
  not survey.broken.opened_by(reading, forms).is_empty() and merges(survey, write, reading)
}

// As when each turn through a range reads state/{n}, and then writes state/{n + 1}.
fn is_from_earlier_turn(survey: Survey, write: Use, reading: Use, form: Pattern) -> Bool {
  if write.access.pattern == reading.access.pattern { return false }

  survey.finders_by_script[write.script].any(position => {
    survey.finders[position].range is some(range)
      and range.first_turn(write.access.pattern, form) is some(written)
      and range.first_turn(reading.access.pattern, form) is some(wanted)
      and written < wanted
  })
}
