// What a search comes upon in the folder as it is now, before any script is run.
import ./finders { Finder }
import ./patterns { Pattern }
import ./searches { Search }
import ./survey { Survey }

// Its names in some forms: these files, and the broken links that it takes for files.
pub fn names(survey: Survey, search: Search, forms: [Pattern], files: [Size]) -> List<Pattern> {
  survey.listing.exact_names(files) + survey.broken.found_by([search], forms)
}

// The files in a finder's reach that have one of these forms.
pub fn files_of(survey: Survey, finder: Finder, forms: [Pattern]) -> List<Size> {
  if forms == [finder.search.reach()] { return finder.files.keys() }
  forms.flat_map(form => survey.listing.matching(form)).filter(file => finder.files.has(file))
}

// All that a finder comes upon in these forms, each with its name as its one form.
pub fn of(survey: Survey, finder: Finder, forms: [Pattern]) -> List<List<Pattern>> {
  found = match finder.range {
    some(range) => range.rows_among(forms)
    none => names(survey, finder.search, forms, files_of(survey, finder, forms))
  }

  found.map(name => [name])
}
