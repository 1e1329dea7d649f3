// Reports the names that are under an old path for only some texts of a blank, as D:/{site}/a.csv
// is under D:/cores. Such a name isn't moved along with the others there, so a link could be lost.
import ./overlap
import ./patterns { Pattern }
import ./reader { Place }
import ./scripts { Doubt, Script }
import ./searches

// A name that a script reads, writes or searches for. A search has no line.
data Name { pattern: Pattern, is_write: Bool = false, line: Size? = none }

fn names_of(script: Script) -> List<Name> {
  script.accesses.map(access => Name {
    pattern: access.pattern,
    is_write: access.direction is :writes,
    line: access.line,
  }) + script.unopened_searches().map(search => Name { pattern: search.reach() })
}

fn with_slash(folder: Str) -> Pattern {
  Pattern.exact((if folder is "" | "/" { Text(folder) } else { "{folder}/" }).char_list())
}

// What a name inside used to be, if it's in the place's folder.
fn old_name(place: Place, name: Pattern) -> Pattern? {
  folder = with_slash(place.folder).pieces
  if not name.pieces.starts_with(folder) { return none }
  Pattern { pieces: with_slash(place.old_path).pieces + name.pieces[folder.size..] }
}

// Whether a name that was `before` may have been one of the place's, which it no longer meets.
fn Name.loses(self, before: Pattern, place: Place, others: [Name]) -> Bool {
  others.any(other => {
    (@is_write or other.is_write)
      and old_name(place, other.pattern) is some(theirs)
      and overlap.is_possible(before, theirs)
      and not overlap.is_possible(@pattern, other.pattern)
  })
}

// What a name may have been, if that may be under the place's path, but wasn't taken to be.
fn Name.stray_forms(self, script: Script, place: Place, places: [Place]) -> List<Pattern> {
  if @pattern.is_exact() { return [] }

  start = with_slash(place.old_path).pieces
  moved = places.filter(each => script.expects.has(each.old_path))
  ([copy @pattern].list() + moved.filter_map(each => old_name(each, @pattern))).filter(form => {
    not form.pieces.starts_with(start) and overlap.is_possible(form, searches.below(start))
  })
}

// The name as it may have been under the place's path, if that may hide a file or another script's
// name. One that stayed outside is already shown as unchecked, so it hides no file.
fn Name.stray(self, forms: [Pattern], place: Place, others: [Name], files: [Text]) -> Pattern? {
  if forms.is_empty() { return none }

  hidden = if forms.has(@pattern) { files[..0] } else { files }
  there = hidden.map(file => Name { pattern: Pattern.exact(file.char_list()), is_write: true })
  forms.first_where(form => @loses(form, place, others) or @loses(form, place, there))
}

// `all` has no retired script.
pub fn add_doubts(edit all: List<Script>, places: [Place], files: [Text]) {
  for place in places {
    names = all.map(script => names_of(script))
    for at, edit script in all {
      others = (names[..at] + names[at + 1..]).flat_map(own => own)
      for name in names[at] {
        form =
          name.stray(name.stray_forms(script, place, places), place, others, files) else continue
        message = "uses {form.text()}, which may be under {place.old_path}"
        match name.line {
          some(line) => script.add_doubt(line, message)
          none => script.doubts.push_unique(Doubt { line: none, message })
        }
      }
    }
  }
}
