// Decides what's listed under "Missing inputs".
import ./census { Borehole, Census }
import ./listing { Listing }
import ./needs { Need }
import ./own_results
import ./patterns { Pattern }
import ./reach
import ./stated_originals { Unfound }
import ./survey { Survey }

// A script's boreholes, going by the files that are there now.
fn census_of(survey: Survey, script: Size) -> Census {
  var census = Census.new(survey, script)
  if census.reads.is_empty() { return census }

  for position in copy census.finders {
    finder = survey.finders[position]
    census.add_search(survey, position, reach.of(survey, finder, [finder.search.reach()]))
  }

  for position in copy census.reads {
    reading = survey.reads[position]
    links: List<List<Pattern>> =
      survey.broken.opened_by(reading, [reading.access.pattern]).map(name => [name])
    census.add(
      survey,
      position,
      own_results.others_among(survey, reading, reading.files, survey.producers[position]) + links,
    )
  }

  census
}

// Whether the needs have each file that one of the census's boreholes lacks, and that's missing,
// unless it's for a number that its read skips.
spec fn have_losses(needs: [Need], survey: Survey, census: Census) -> Bool {
  every reading, use in survey.reads {
    every borehole: Borehole {
      if census.lacks(survey, reading, borehole)
          and use.access.pattern.filled(borehole) returns name
          and name != use.access.pattern {
        need = Need { reading, forms: [name] }
        if need.is_missing(survey) returns true and need.is_skipped(survey) returns false {
          needs.has(need)
        }
      }
    }
  }
}

fn losses(survey: Survey, take census: Census) -> List<Need> {
  claim have_losses(result, survey, old census)
  claim every need in result { need.lacks_original(survey) }

  counted = census.counted(survey)
  census.gaps(survey, counted).filter(gap => gap.is_missing(survey) and not gap.is_skipped(survey))
}

// What the scripts need that isn't there now, and that no script may write.
pub fn in_folder(survey: Survey) -> List<Need> {
  // A read with no file at all is listed.
  claim every reading, use in survey.reads {
    if Need { reading, forms: [use.access.pattern] }.is_missing(survey) {
      result.has(Need { reading, forms: [use.access.pattern] })
    }
  }

  // **So is each file that a found borehole has lost.**
  claim every script in 0..survey.scripts.size {
    have_losses(result, survey, census_of(survey, script))
  }

  // Nothing is called missing if an original would do for it.
  claim every need in result { need.lacks_original(survey) }

  var needs = List<Need>()
  for position, reading in survey.reads {
    invariant every done, use in survey.reads[..position] {
      if Need { reading: done, forms: [use.access.pattern] }.is_missing(survey) {
        needs.has(Need { reading: done, forms: [use.access.pattern] })
      }
    }

    whole = Need { reading: position, forms: [reading.access.pattern] }
    if whole.is_missing(survey) { needs.push(whole) }
    needs.append(stated_originals.lost_to(survey, whole))
    needs.append(whole.for_broken_links(survey).filter(need => need.is_missing(survey)))
  }

  spec bare = needs
  for script in 0..survey.scripts.size {
    invariant every need in bare { needs.has(need) }
    invariant every need in needs { need.lacks_original(survey) }
    invariant every done in 0..script { have_losses(needs, survey, census_of(survey, done)) }

    needs.append(losses(survey, census_of(survey, script)))
  }

  needs.sorted_by(need => need.reading)
}

// The stated originals that are gone, for each search that would find them.
pub fn unfound_in_folder(survey: Survey) -> List<Unfound> {
  survey.finders.flat_map(
    finder => stated_originals.sought_by(survey, finder, [finder.search.pattern], []).1
  )
}

// Those that the script's own reads don't tell of already, in order.
pub fn still_untold(survey: Survey, unfound: [Unfound], listed: [Need]) -> List<Unfound> {
  if unfound.is_empty() { return [] }

  names = Listing.new(Set.of(unfound.map(each => each.name)).keys())
  told = Set.of(
    listed.flat_map(need => need.forms
      .flat_map(form => names.matching(form))
      .map(at => Unfound { script: survey.reads[need.reading].script, name: names.names[at] }))
  )

  Set.of(unfound).difference(told).keys().sorted_by(each => (each.script, each.name[..]))
}

// Whether the form is the name of a file that's there. If it leaves just the ending open, that has
// to be a file that the read would open.
spec fn names_a_file(survey: Survey, reading: Size, form: Pattern) -> Bool {
  if form.is_exact() {
    return any file in 0..survey.listing.names.size { form.has_name(survey.listing.spelling(file)) }
  }

  form.is_stem()
    and survey.reads.get(reading) is some(use)
    and any file: Size { survey.listing.offers(file, form, use.sieve) }
}

spec fn is_there(survey: Survey, need: Need) -> Bool {
  any form in need.forms { names_a_file(survey, need.reading, form) }
}

fn has_file(survey: Survey, need: Need) -> Bool {
  claim result == is_there(survey, need)

  reading = survey.reads[need.reading]
  need.forms.any(form => {
    if form.is_exact() { return not survey.listing.matching(form).is_empty() }
    form.is_stem() and not survey.listing.matching_through(form, reading.sieve).is_empty()
  })
}

// Whether the needs that are listed tell of all that are lacking, and of no others.
pub spec fn tell_of(survey: Survey, listed: [Need], needs: [Need]) -> Bool {
  // **A file that's there is never listed.**
  (every need in listed { needs.has(need) and not is_there(survey, need) })
    // **Each lost file is listed by its name,** unless its read has no file at all.
    and (every need in needs {
      if need.is_one_name() and not is_there(survey, need) and not is_bare(survey, need.reading) {
        listed.has(need)
      }
    })
    // No read that lacks a file goes without a line.
    and every need in needs {
      is_there(survey, need) or any other in listed { other.reading == need.reading }
    }
}

spec fn is_bare(survey: Survey, reading: Size) -> Bool {
  survey.reads.get(reading) is some(use)
    and Need { reading, forms: [use.access.pattern] }.lacks_original(survey)
}

// Puts each read's needs together, with nothing said twice. A read that has no file at all is left
// with its pattern, and any other with the exact names.
pub fn by_read(survey: Survey, needs: [Need], order: fn(Need) -> Text) -> List<Need> {
  claim tell_of(survey, result, needs)

  // A file that looks like a script's result isn't an original, but nor is it missing.
  lacking = needs.filter(need => not has_file(survey, need))
  readings = Set.of(needs.map(need => need.reading)).into_list()

  var listed = List<Need>()
  for at, reading in readings {
    invariant every need in lacking {
      if readings[..at].has(need.reading) {
        (any other in listed { other.reading == need.reading })
          and (if need.is_one_name() and not is_bare(survey, need.reading) { listed.has(need) })
      }
    }

    own = lines_for(survey, reading, lacking).sorted_by(need => order(need))
    prove if any need in lacking { need.reading == reading } {
      own.size > 0 and own[0].reading == reading
    }

    listed.append(own)
  }

  listed
}

fn lines_for(survey: Survey, reading: Size, lacking: [Need]) -> List<Need> {
  claim every need in result { lacking.has(need) and need.reading == reading }
  claim every need in lacking {
    if need.reading == reading {
      result.size > 0
        and (if need.is_one_name() and not is_bare(survey, reading) { result.has(need) })
    }
  }

  whole = Need { reading, forms: [survey.reads[reading].access.pattern] }
  has_no_file = whole.is_missing(survey) and whole.for_broken_links(survey).is_empty()
  without_repeats(lacking.filter(need => need.reading == reading), keeps_vaguer: has_no_file)
}

// Keeps one of each two needs where any file for one would meet the other too, such as
// logs/BH2/{run}.las and logs/BH2/a.las.
fn without_repeats(needs: [Need], keeps_vaguer: Bool) -> List<Need> {
  claim every need in result { needs.has(need) }
  claim needs.is_empty() or not result.is_empty()
  claim every need in needs {
    if need.is_one_name() and not keeps_vaguer { result.has(need) }
  }

  samples =
    Listing.new(Set.of(needs.flat_map(need => need.forms.map(form => form.sample()))).keys())
  covered = needs.map(need => Set.of(need.forms.flat_map(form => samples.matching(form))))
  pairs = nestings(needs, samples, covered)
  repeats = Set.of(pairs.map(((outer, inner)) => if keeps_vaguer { inner } else { outer }))

  prove every at in 0..needs.size {
    if needs[at].is_one_name() and not keeps_vaguer { not repeats.has(at) }
  }

  // The vaguest of all is no pair's second, and the least vague is no pair's first.
  prove if covered.find_max_by(each => each.size) is some(at) and keeps_vaguer {
    not repeats.has(at)
  }

  prove if covered.find_min_by(each => each.size) is some(at) and not keeps_vaguer {
    not repeats.has(at)
  }

  var kept = List<Need>()
  for at, need in needs {
    invariant every done in 0..at { repeats.has(done) or kept.has(needs[done]) }

    if not repeats.has(at) { kept.push(need) }
  }

  kept
}

// The positions of each such pair, with the vaguer first. `covered` has the samples that each
// meets.
fn nestings(needs: [Need], samples: Listing, covered: [Set<Size>]) -> List<(Size, Size)> {
  require covered.size == needs.size
  claim every (outer, inner) in result {
    outer < needs.size
      and inner < needs.size
      and covered[inner].size < covered[outer].size
      and not needs[outer].is_one_name()
  }

  by_sample = List.filled_by(needs.size, at => Size(at)).group_by(at => needs[at].forms[0].sample())

  var pairs = List<(Size, Size)>()
  for outer, reached in covered {
    if needs[outer].is_one_name() { continue }
    for position in reached {
      for inner in by_sample.get(samples.names[position]) else [] {
        if covered[inner].size < reached.size and reached.has_all(covered[inner]) {
          pairs.push((outer, inner))
        }
      }
    }
  }

  pairs
}
