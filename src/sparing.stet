// Finds the names that a plan can do without, because all that they lead to is stated originals.
// If por/BH3.csv is one, then clean/BH3.csv isn't needed for it, and nor is raw/BH3.las for that.
import ./overlap
import ./patterns { Pattern, base_of }
import ./survey { Consumer, Survey }
import ./uses { Use }

// The names in the wanted forms that a write needn't make, given those that its consumer spares.
pub fn outputs_of(write: Use, wanted: [Pattern], spared: [List<Char>]) -> List<List<Char>> {
  claim every name in result { spared.has(name) or write.sieve.barred.has(name) }

  if wanted.all(form => form.is_exact()) { return copy spared }
  (spared + write.sieve.barred).filter(name => wanted.any(form => form.fits(name)))
}

// The names in a form that are there, or that are stated, or that one of the writes would make.
fn names_in(survey: Survey, form: Pattern, writes: [Size]) -> List<List<Char>> {
  if form.exact_name() is some(name) { return [name] }

  made = writes.flat_map(write => {
    output = survey.writes[write].access.pattern
    overlap.narrow(output, output, form) else []
  })

  survey.listing.spellings_of(survey.listing.matching(form))
    + survey.stated.spellings_of(survey.stated.matching(form))
    + made.filter_map(each => each.exact_name())
}

// The names of a script's input that only go into the spared names of its output.
pub fn inputs_of(
  survey: Survey,
  spared: [List<Char>],
  output: Pattern,
  input: Pattern,
  producers: [Size],
) -> List<List<Char>> {
  // **No file is spared that goes into any other.**
  claim every name in result {
    every made: List<Char> {
      if overlap.go_together(input, name, output, made) { spared.has(made) }
    }
  }

  if spared.is_empty() or not output.has_only_blanks_of(input) { return [] }

  forms = spared.flat_map(made => overlap.narrow(input, output, Pattern.exact(made)) else [])
  Set.of(forms.flat_map(form => names_in(survey, form, producers))).into_list().filter(name => {
    base_of(name).find_last('.') != 0  // Narrowing isn't sure of a name such as .csv.
      and overlap.leads_only_to(input, Pattern.exact(name), output, spared)
  })
}

// What's spared of each read or search in some forms, by every way that has led there.
pub data Spared { names: Map<(Consumer, List<Pattern>), List<List<Char>>> = Map() }

// Those of the names that the earlier ways spared too. If each way kept its own, a plan could take
// twice as long for each script that has a stated original.
pub fn Spared.agree(
  edit self,
  consumer: Consumer,
  forms: [Pattern],
  names: [List<Char>],
) -> List<List<Char>> {
  claim every name in result { names.has(name) }

  if names.is_empty() { return [] }

  own = Set.of(names)
  edit agreed = @names.get_or_insert((consumer, copy forms), copy names)
  agreed.retain(name => own.has(name))
  agreed
}
