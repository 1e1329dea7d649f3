// Finds the stated originals that scripts would overwrite. A script is run for all of its
// boreholes, whichever of them a result needs.
import ./overlap
import ./patterns { Pattern, Value }
import ./reach
import ./searches { Search }
import ./survey { Survey }
import ./uses { Use }

// It isn't sure if the write's boreholes can't be worked out.
pub data Overwrite { file: Size, script: Size, line: Size, is_sure: Bool }

// A file that's there, or would be. It's obscure if it comes from boreholes that can't be worked
// out.
data Foreseen { name: Pattern, is_obscure: Bool = false }

// The texts that some of a write's blanks have in one turn of its loops.
data Turn { values: List<Value> = [], is_obscure: Bool = false }

// Around a circle the names could grow forever, so a write is asked about this many at most.
const max_forms = 64

data Forecast {
  order: List<Size>?,                                     // without one, any script may come first
  makers: Map<(Size, Pattern), List<Size>> = Map(),       // for a write and what it goes by
  made: Map<Size, Map<Pattern, List<Foreseen>>> = Map(),  // by write and form
}

fn Forecast.comes_before(self, a: Use, b: Use) -> Bool {
  if a.script == b.script { return a.turn < b.turn }

  order = @order else return true
  order.find(a.script) is some(at) and order[at..].has(b.script)
}

// The files in a form of a pattern that would have been made by the time a script comes to a write.
// `there` has those that are there already.
fn Forecast.made_before(
  edit self,
  survey: Survey,
  write: Size,
  pattern: Pattern,
  form: Pattern,
  there: [Size],
) -> List<Foreseen> {
  if form.is_exact() and not there.is_empty() { return [] }

  key = (write, pattern)
  if not @makers.has(key) {
    var makers = List<Size>()
    for position, other in survey.writes {
      if overlap.is_possible(other.access.pattern, pattern)
          and @comes_before(other, survey.writes[write]) {
        makers.push(position)
      }
    }

    @makers[key] = makers
  }

  var files = List<Foreseen>()
  for maker in copy @makers[key] { files.extend(@made_by(survey, maker, form)) }
  files
}

// The forms that one of its script's patterns may have in this turn, if the write has this one.
fn Turn.forms_of(self, pattern: Pattern, write: Use, form: Pattern) -> List<Pattern> {
  open = pattern.filled(@values)
  overlap.narrow(open, write.access.pattern.filled(@values), form) else [open]
}

// The same turn, for each way in which the pattern may have a name that's found.
fn Turn.finding(self, pattern: Pattern, found: Foreseen) -> List<Turn> {
  open = pattern.filled(@values)
  overlap.values(open.blanks(), open, found.name)
    .map(more => Turn { values: @values + more, is_obscure: @is_obscure or found.is_obscure })
}

fn Forecast.searched(
  edit self,
  survey: Survey,
  write: Size,
  form: Pattern,
  turn: Turn,
  search: Search,
) -> List<Turn> {
  whole = search.reach()
  var files = List<Foreseen>()
  for each in turn.forms_of(whole, survey.writes[write], form) {
    there = survey.listing.matching(each)
    files.extend(reach.names(survey, search, [each], there).map(name => Foreseen { name }))
    files.extend(@made_before(survey, write, whole, each, there))
  }

  found = files.flat_map(file => {
    search.found_among([[file.name]])
      .flat_map(names => names)
      .map(name => Foreseen { ..file, name })
  })

  Set.of(found).into_list().flat_map(each => turn.finding(search.pattern, each))
}

// The turns in which a script comes to a write, and may give it a name in this form.
fn Forecast.turns(edit self, survey: Survey, write: Size, form: Pattern) -> List<Turn> {
  use = survey.writes[write]
  access = use.access

  var turns: List<Turn> = [Turn {}]
  for range in use.ranges {
    turns = turns.flat_map(turn => {
      range.rows_among(turn.forms_of(range.pattern, use, form))
        .flat_map(row => turn.finding(range.pattern, Foreseen { name: row }))
    })
  }

  for group in access.search_groups() {
    var longer = Set<Turn>()
    for search in group.flat_map(source => source.kinds()) {
      for turn in turns { longer.extend(@searched(survey, write, form, turn, search)) }
    }

    turns = longer.into_list()
  }

  for guard in access.guards {
    needed = survey.scripts[use.script].accesses[guard].pattern
    turns.retain(turn => {
      name = needed.filled(turn.values)
      there = survey.listing.matching(name)
      made = @made_before(survey, write, needed, name, there)
      not there.is_empty() or not made.is_empty()
    })
  }

  turns
}

// The files in a form that a write would make.
fn Forecast.made_by(edit self, survey: Survey, write: Size, form: Pattern) -> List<Foreseen> {
  edit asked = @made.get_or_insert(write, Map())
  if asked.get(form) is some(known) { return known }
  if asked.size == max_forms { return [Foreseen { name: form, is_obscure: true }] }
  asked[form] = []  // A circle adds nothing.

  access = survey.writes[write].access
  var files = Set<Foreseen>()
  for turn in @turns(survey, write, form) {
    name = access.pattern.filled(turn.values)
    if overlap.is_possible(name, form) and access.sieve.may_pass(name) {
      files.add(Foreseen { name, is_obscure: access.is_obscure or turn.is_obscure })
    }
  }

  @made[write][form] = files.keys()
  files.into_list()
}

// What the steps would overwrite, or without any, what all the scripts would. They're in order of
// file, script and line.
pub fn find(survey: Survey, steps: List<Size>?) -> List<Overwrite> {
  var forecast = Forecast { order: steps }, found = List<Overwrite>()
  for position, write in survey.writes {
    if write.sieve.barred.is_empty() or (steps is some(order) and not order.has(write.script)) {
      continue
    }

    line = write.access.changes_on else continue
    for name in write.sieve.barred.map(each => Pattern.exact(each)) {
      file = survey.listing.matching(name).first() else continue
      forecast.made.clear()
      for made in forecast.made_by(survey, position, name) {
        if made.is_obscure or made.name == name {
          found.push(Overwrite { file, script: write.script, line, is_sure: not made.is_obscure })
        }
      }
    }
  }

  found.sort_by(each => (each.file, each.script, each.line, not each.is_sure))
  found.dedup_by(each => (each.file, each.script, each.line))
  found
}
