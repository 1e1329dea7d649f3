// Works back from a result to the scripts and the original files that it comes from.
import ./feedback { Feed }
import ./overlap
import ./patterns { Pattern }
import ./survey { Need, Survey }

// With more forms than this, a read is taken whole, which can only add to what's needed.
const max_forms = 64

pub data Ancestry {
  writes: Set<Size> = Set(),
  originals: Set<Size> = Set(),
  outside: List<Need> = [],  // originals that aren't in the folder, so can't be checked
  missing: List<Need> = [],
}

type Search {
  found: Ancestry = Ancestry {},
  ignored: Set<Feed>,
  seen: Set<Need> = Set(),
  trail: Set<Size> = Set(),  // the scripts between here and the result
  has_met_circle: Bool = false,
}

fn narrowed(input: Pattern, output: Pattern, wanted: [Pattern]) -> List<Pattern> {
  if not input.pieces.any(piece => piece is :blank(_) and output.pieces.has(piece)) {
    return [input]
  }

  var forms = Set<Pattern>()
  for form in wanted {
    forms.extend(overlap.narrow(input, output, form) else return [input])
    if forms.size > max_forms { return [input] }
  }

  forms.keys()
}

// Finds what a write needs, to make the names that are wanted.
fn Search.make(edit self, survey: Survey, position: Size, wanted: [Pattern]) {
  write = survey.writes[position]
  @found.writes.add(position)

  // Around a circle the names could grow forever. There'll be no order, so the search stops.
  if not @trail.add(write.script) { @has_met_circle = true }
  if @has_met_circle { return }

  for reading in survey.reads_by_script[write.script] {
    need = Need { reading, forms: narrowed(survey.reads[reading].pattern, write.pattern, wanted) }
    if not need.forms.is_empty() and @seen.add(need) { @supply(survey, need) }
  }

  @trail.swap_remove(write.script)
}

fn Search.supply(edit self, survey: Survey, need: Need) {
  reading = survey.reads[need.reading]
  files = need.forms.flat_map(form => survey.listing.matching(form))
  originals = files.filter(file => survey.is_original(file, reading))
  @found.originals.extend(originals)

  var has_source = not originals.is_empty()
  for write in survey.producers[need.reading] {
    if @ignored.has(Feed { write, reading: need.reading }) { continue }
    wanted = need.forms.filter(form => overlap.is_possible(survey.writes[write].pattern, form))
    if wanted.is_empty() { continue }
    has_source = true
    @make(survey, write, wanted)

    // Each file that was made before has to be made again, so its own inputs have to be there.
    if wanted.size == 1 and wanted[0].is_exact() { continue }
    for file in files {
      if survey.writers[file].has(write) {
        @make(survey, write, [Pattern.exact(survey.listing.names[file].char_list())])
      }
    }
  }

  if has_source or need.forms.any(form => survey.supplies_itself(reading, form)) { return }
  if reading.is_outside { @found.outside.push(need) } else { @found.missing.push(need) }
}

pub fn of(survey: Survey, result_name: Str, ignored: Set<Feed>) -> Ancestry {
  name = result_name.char_list()
  var search = Search { ignored }
  for position, write in survey.writes {
    if write.pattern.matches(name) { search.make(survey, position, [Pattern.exact(name)]) }
  }

  search.found
}
