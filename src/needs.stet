// What a read calls for, and whether anything could give it that.
import ./own_results
import ./patterns { Pattern }
import ./survey { Survey }

// A read, narrowed to the names that are called for. A file in any one form will do.
pub data Need {
  reading: Size,
  forms: List<Pattern>,
  spared: List<List<Char>> = [],  // names in those forms that only lead to stated originals
}

pub fn Need.is_one_name(self) -> Bool { @forms.size == 1 and @forms[0].is_exact() }

// Whether all of its names are for numbers that its read skips.
pub fn Need.is_skipped(self, survey: Survey) -> Bool {
  not @forms.is_empty() and @forms.all(form => survey.reads[@reading].skips(form))
}

// Whether the file is an original, and will do for it.
pub spec fn Need.is_met_by(self, survey: Survey, file: Size) -> Bool {
  reading = survey.reads.get(@reading) else return false
  own_results.is_unmade(survey, file, reading)
    and any form in @forms { survey.listing.offers(file, form, reading.sieve) }
}

// Whether one of its forms is the file's very name.
pub spec fn Need.names(self, survey: Survey, file: Size) -> Bool {
  reading = survey.reads.get(@reading) else return false
  any form in @forms {
    form.is_exact() and survey.listing.offers(file, form, reading.sieve)
  }
}

pub spec fn Need.lacks_original(self, survey: Survey) -> Bool {
  every file: Size { not @is_met_by(survey, file) }
}

fn Need.originals(self, survey: Survey) -> List<Size> {
  claim every file: Size { result.has(file) == @is_met_by(survey, file) }

  reading = survey.reads[@reading]
  survey.files_of(reading, @forms).filter(file => own_results.is_original(survey, file, reading))
}

// Whether its file may be written before it's read: by one of its producers, by its own script, or
// through a link. The caller says which producers count, since a plan may set some aside.
pub fn Need.may_be_written(self, survey: Survey, has_producer: Bool) -> Bool {
  has_producer
    or own_results.supplies_itself(survey, survey.reads[@reading], @forms)
    or survey.broken.has_awaited(@forms)
}

pub fn Need.has_producer(self, survey: Survey) -> Bool {
  survey.producers[@reading].any(write => @forms.any(form => survey.writes[write].may_make(form)))
}

// Whether its file may be outside the folder, where it can't be checked, or may be written.
pub fn Need.may_be_supplied(self, survey: Survey) -> Bool {
  survey.reads[@reading].access.is_outside or @may_be_written(survey, @has_producer(survey))
}

// Whether nothing could give its read a file.
pub fn Need.is_missing(self, survey: Survey) -> Bool {
  claim result == (@lacks_original(survey) and not @may_be_supplied(survey))

  not @may_be_supplied(survey) and @originals(survey).is_empty()
}

// A need for each broken link in its forms that its read would open.
pub fn Need.for_broken_links(self, survey: Survey) -> List<Need> {
  survey.broken.opened_by(survey.reads[@reading], @forms)
    .map(name => Need { reading: @reading, forms: [name] })
}
