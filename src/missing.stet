// Decides what's listed under "Missing inputs".
import ./census { Census }
import ./listing { Listing }
import ./survey { Need, Survey }
import ./patterns { Pattern }

// What the scripts need that isn't there now, and that no script may write.
pub fn in_folder(survey: Survey) -> List<Need> {
  var needs = List<Need>()
  for position, reading in survey.reads {
    whole = Need { reading: position, forms: [reading.pattern] }
    if survey.is_missing(whole) { needs.push(whole) }
  }

  for script in 0..survey.scripts.size {
    var census = Census.new(survey, script)
    if census.reads.is_empty() { continue }
    for position in copy census.finders {
      census.add_search(
        survey,
        position,
        survey.listing.named(survey.finders[position].files.keys()),
      )
    }

    for position in copy census.reads {
      reading = survey.reads[position]
      census.add(
        survey,
        position,
        survey.inputs(reading, reading.files, survey.producers[position]),
      )
    }

    counted = census.counted(survey)
    needs.append(census.gaps(survey, counted).filter(gap => survey.is_missing(gap)))
  }

  needs.sorted_by(need => need.reading)
}

// Whether a form is one file's name with its ending left open, and the read would open such a file.
fn is_there_with_ending(survey: Survey, reading: Size, form: Pattern) -> Bool {
  form.ending() is not none
    and form.fixed_size() == form.pieces.size - 1
    and not survey.files_of(survey.reads[reading], [form]).is_empty()
}

// Puts each read's needs together, with nothing said twice. A read that has no file at all is left
// with its pattern, and any other with the exact names.
pub fn by_read(survey: Survey, needs: [Need]) -> List<List<Need>> {
  // **A file that's there is never listed.**
  claim every group in result {
    every need in group {
      every form in need.forms {
        not (form.is_exact() and survey.listing.names.has(form.fixed_start()))
      }
    }
  }

  needs.group_by(need => need.reading).map((reading, wanted) => {
    // A file that looks like a script's result isn't an original, but nor is it missing.
    group = wanted
      .filter(need => not need.forms.any(form => is_there_with_ending(survey, reading, form)))
      .filter(
        need => not need.forms.any(
          form => form.is_exact() and survey.listing.has(form.fixed_start())
        )
      )

    is_bare = survey.is_missing(Need { reading, forms: [survey.reads[reading].pattern] })
    repeats = Set.of(nestings(group).map(((outer, inner)) => if is_bare { inner } else { outer }))
    group.filter(need => not repeats.has(need))
  })
}

// The pairs in which the first need is the vaguer, and any file for the second would meet it too,
// such as logs/BH2/{run}.las and logs/BH2/a.las.
fn nestings(needs: [Need]) -> List<(Need, Need)> {
  by_sample = needs.group_by(need => need.forms[0].sample())
  samples =
    Listing.new(Set.of(needs.flat_map(need => need.forms.map(form => form.sample()))).keys())
  reach = Map.of(needs, need => (need, Set.of(need.forms.flat_map(form => samples.matching(form)))))

  var pairs = List<(Need, Need)>()
  for outer, reached in reach {
    for position in reached {
      for inner in by_sample.get(samples.names[position]) else [] {
        if reach[inner].size < reached.size and reached.has_all(reach[inner]) {
          pairs.push((outer, inner))
        }
      }
    }
  }

  pairs
}
