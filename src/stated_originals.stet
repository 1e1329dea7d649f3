// Finds the stated originals that a read or a search calls for, even if they're gone.
import ./finders { Finder }
import ./needs { Need }
import ./patterns { Pattern }
import ./survey { Survey }
import ./uses { Use }

// A stated original that's gone, and that one of a script's searches would have found.
pub data Unfound { script: Size, name: Text }

// Whether a read would open the file if it was there. It wouldn't if all its blanks come from
// ranges, or from searches for other names. Those say which files it needs.
fn would_open(survey: Survey, reading: Use, name: [Char]) -> Bool {
  reading.access.pattern.blanks().any(blank => {
    finders = survey.finding(survey.finders_by_script[reading.script], blank)
    openers = survey.reads_by_script[reading.script].filter(
      other => survey.reads[other].access.found_blanks.has(blank)
    )
    (finders.is_empty() and openers.is_empty())
      or finders.any(finder => survey.finders[finder].search.reach().fits(name))
      or openers.any(other => survey.reads[other].access.pattern.fits(name))
  })
}

// A need for each that's gone, and that a need with blanks calls for.
pub fn lost_to(survey: Survey, need: Need) -> List<Need> {
  claim every lost in result { lost.lacks_original(survey) }

  (reading, stated) = (survey.reads[need.reading], survey.stated)
  need.forms
    .filter(form => not form.is_exact())
    .flat_map(form => stated.spellings_of(stated.matching_through(form, reading.sieve)))
    .filter(name => {
      survey.listing.matching(Pattern.exact(name)).is_empty() and would_open(survey, reading, name)
    })
    .filter(name => not need.spared.has(name))
    .map(name => Need { reading: need.reading, forms: [Pattern.exact(name)] })
}

// Those that a search looks for in these forms: the files, and those that are gone.
pub fn sought_by(
  survey: Survey,
  finder: Finder,
  forms: [Pattern],
  spared: [List<Char>],
) -> (List<Size>, List<Unfound>) {
  var files = List<Size>(), gone = List<Unfound>()
  for at in forms.flat_map(form => finder.originals.matching(form)) {
    name = finder.originals.names[at]
    if spared.has(name.char_list()) { continue }
    there = survey.listing.matching(Pattern.exact(name.char_list()))
    if there.is_empty() { gone.push(Unfound { script: finder.script, name }) }
    files.extend(there)
  }

  (files, gone)
}
