// Works out whether two patterns can stand for the same name.
//
// With repeated blanks, that's an equation between words, which is solved here by Nielsen's method:
// look at how the two sides begin, try each way in which they could agree, and cancel what's equal.
import ./patterns { Alphabet, Blank, Extent, Pattern, Piece, Value, open_text }

pub type Overlap =
  | disjoint
  | example(Text)  // a name that both patterns match
  | undecided

// The search is sure to end only if no blank appears more than twice, so it stops after it has
// looked at this many symbols.
const max_work = 2_000_000

data Variable { id: Size, alphabet: Alphabet, extent: Extent }
type Symbol = fixed(Char) | variable(Variable)
data Equation { left: List<Symbol>, right: List<Symbol> }

// One way for the sides to begin alike: what to put in place of each variable, by its id.
type Guess = List<(Size, List<Symbol>)>

// Numbers a pattern's blanks, after those that `blanks` already has up to `first`. Only blanks from
// `first` on are reused, which keeps two scripts' blanks apart even if they have the same name.
fn to_symbols(pattern: Pattern, edit blanks: List<Blank>, first: Size) -> List<Symbol> {
  pattern.pieces.map(piece => match piece {
    :fixed(char) => Symbol.fixed(char)
    :blank(blank) => {
      if not blanks[first..].has(blank) { blanks.push(blank) }
      id = blanks.find_last(blank) else panic("the blank was just added")
      Symbol.variable(Variable { id, alphabet: blank.alphabet, extent: blank.extent })
    }
  })
}

fn substitute(guess: Guess, symbols: [Symbol]) -> List<Symbol> {
  var replaced = List<Symbol>()
  for symbol in symbols {
    if symbol is :variable(variable)
        and guess.first_where(((id, _)) => id == variable.id) is some((_, replacement)) {
      replaced.extend(replacement)
    } else {
      replaced.push(symbol)
    }
  }

  replaced
}

// Cancels what both sides begin or end with. Returns none if they end with different characters.
fn Equation.canceled(left: [Symbol], right: [Symbol]) -> Equation? {
  start = left.common_prefix(right).size
  end = left[start..].common_suffix(right[start..]).size
  equation = Equation {
    left: copy left[start..left.size - end],
    right: copy right[start..right.size - end],
  }

  if equation.left.last() is some(:fixed(_)) and equation.right.last() is some(:fixed(_)) {
    return none
  }

  equation
}

fn Equation.after(self, guess: Guess) -> Equation? {
  Equation.canceled(substitute(guess, @left), substitute(guess, @right))
}

fn Equation.size(self) -> Int { @left.size + @right.size }

// Guesses that between them cover every solution.
fn Equation.guesses(self) -> List<Guess> {
  for side in [@left[..], @right[..]] {
    if side.first() is some(:variable(variable)) and empty_or_not(variable) is some(guesses) {
      return guesses
    }
  }

  left = @left.first() else return []
  right = @right.first() else return []
  [same_text(left, right), longer(left, right), longer(right, left)].filter_map(guess => guess)
}

// Splits a variable that may be empty into its two cases.
fn empty_or_not(variable: Variable) -> List<Guess>? {
  filled: List<Symbol> = match variable.extent {
    :one | :one_or_more => return none
    :zero_or_more => [:variable(Variable { ..variable, extent: :one_or_more })]
    :folders => [:variable(Variable { ..variable, extent: :zero_or_more }), :fixed('/')]
    :ending => with_dot(variable)
  }

  [[(variable.id, filled)], [(variable.id, [])]]
}

fn with_dot(ending: Variable) -> List<Symbol> {
  [:fixed('.'), :variable(Variable { id: ending.id, alphabet: :dotless, extent: :zero_or_more })]
}

// What's known at the start about the endings of two patterns that stand for one name. `left` and
// `right` are their symbols.
fn endings(a: Pattern, b: Pattern, left: [Symbol], right: [Symbol]) -> Guess {
  variables = [left, right].filter_map(side => {
    if side.last() is some(:variable(last)) and last.extent is :ending { last } else { none }
  })

  first = variables.first() else return []
  ending: List<Symbol> = if a.has_dot() or b.has_dot() {
    with_dot(first)
  } else if a.is_exact() or b.is_exact() {
    []
  } else {
    [:variable(first)]
  }

  variables.map(variable => (variable.id, ending))
}

fn narrower(a: Alphabet, b: Alphabet) -> Alphabet {
  if (a, b) is (:number, :dotless) | (:dotless, :number) { return :integer }
  if Int(a) < Int(b) { a } else { b }
}

// Guesses that two symbols, which can't be empty, stand for the same text.
fn same_text(left: Symbol, right: Symbol) -> Guess? {
  match (left, right) {
    (:fixed(_), :fixed(_)) => none
    (:variable(variable), :fixed(char)) | (:fixed(char), :variable(variable)) => {
      if variable.alphabet.has(char) { [(variable.id, [:fixed(char)])] } else { none }
    }
    (:variable(a), :variable(b)) => {
      extent = if a.extent is :one { a.extent } else { b.extent }
      both =
        Symbol.variable(Variable { id: a.id, alphabet: narrower(a.alphabet, b.alphabet), extent })
      [(a.id, [both]), (b.id, [both])]
    }
  }
}

// Guesses that `long` begins with all of `short`. It then stands for what's left of its text.
fn longer(long: Symbol, short: Symbol) -> Guess? {
  :variable(outer) = long else return none
  if outer.extent is :one { return none }
  match short {
    :fixed(char) => if outer.alphabet.has(char) { [(outer.id, [short, long])] } else { none }
    :variable(inner) => {
      start =
        Symbol.variable(Variable { ..inner, alphabet: narrower(inner.alphabet, outer.alphabet) })
      [(outer.id, [start, long]), (inner.id, [start])]
    }
  }
}

fn example_of(symbols: [Symbol]) -> Text {
  var name = ""
  for symbol in symbols {
    match symbol {
      :fixed(char) => name.push_char(char)
      :variable(variable) => if variable.extent is not :folders | :ending {
        name.push(if variable.alphabet is :integer | :number { '1' } else { 'x' })
      }
    }
  }

  name
}

// A quick test, which settles most pairs: do they plainly begin or end differently?
fn differ_at_an_end(a: [Piece], b: [Piece]) -> Bool {
  shared = min(a.size, b.size)
  for at in 0..shared {
    (:fixed(x), :fixed(y)) = (a[at], b[at]) else break
    if x != y { return true }
  }

  for back in 1..=shared {
    (:fixed(x), :fixed(y)) = (a[a.size - back], b[b.size - back]) else break
    if x != y { return true }
  }

  false
}

// The two patterns' blanks are filled separately, even if they have the same names.
pub fn between(a: Pattern, b: Pattern) -> Overlap {
  if differ_at_an_end(a.pieces, b.pieces) { return :disjoint }

  var blanks = List<Blank>()
  left = to_symbols(a, edit blanks, 0)
  right = to_symbols(b, edit blanks, blanks.size)
  known = endings(a, b, left, right)
  start = Equation { left, right }.after(known) else return :disjoint

  var seen = Set<Equation>(), waiting = Deque<(Equation, List<Symbol>)>(), work = 0
  waiting.push_back((start, substitute(known, left)))
  while waiting.pop_front() is some((equation, name)) {
    if equation.size() == 0 { return :example(example_of(name)) }
    work += equation.size() + name.size
    if work > max_work { return :undecided }
    for guess in equation.guesses() {
      next = equation.after(guess) else continue
      if seen.add(next) { waiting.push_back((next, substitute(guess, name))) }
    }
  }

  :disjoint
}

// A pair that can't be decided counts as overlapping, so that no link or conflict is missed.
pub fn is_possible(a: Pattern, b: Pattern) -> Bool { between(a, b) is not :disjoint }

// Gives each blank a name of its own, since two scripts' blanks may now be in one pattern.
fn to_pattern(symbols: [Symbol], blanks: [Blank]) -> Pattern {
  var names = List<Text>()
  for blank in blanks {
    var name = copy blank.name
    while names.has(name) { name.add("'") }
    names.push(name)
  }

  pieces = symbols.map(symbol => match symbol {
    :fixed(char) => Piece.fixed(char)
    :variable(each) => {
      // What's left of the ending {.*} once its dot is spelled out is {*}.
      name = if each.extent is :ending { names[each.id] } else { names[each.id].trim_prefix(".") }
      Piece.blank(Blank { name, alphabet: each.alphabet, extent: each.extent })
    }
  })

  Pattern { pieces }
}

// The names that a script's `input` may have when its `output` is a name that `wanted` matches.
// If the output is plots/{hole}.png and plots/BH7.png is wanted, raw/{hole}.csv becomes
// raw/BH7.csv. Returns none if there are too many forms to list.
pub fn narrow(input: Pattern, output: Pattern, wanted: Pattern) -> List<Pattern>? {
  if differ_at_an_end(output.pieces, wanted.pieces) { return [] }

  var blanks = List<Blank>()
  left = to_symbols(output, edit blanks, 0)
  carried = to_symbols(input, edit blanks, 0)
  right = to_symbols(wanted, edit blanks, blanks.size)
  known = endings(output, wanted, left, right)
  start = Equation { left, right }.after(known) else return []

  var seen = Set<(Equation, List<Symbol>)>(), forms = List<Pattern>(), work = 0
  var waiting = [(start, substitute(known, carried))].list()
  while waiting.pop() is some((equation, name)) {
    if equation.size() == 0 { forms.push(to_pattern(name, blanks)) }
    work += equation.size() + name.size
    if work > max_work { return none }
    for guess in equation.guesses() {
      next = (equation.after(guess) else continue, substitute(guess, name))
      if seen.add(next) { waiting.push(next) }
    }
  }

  forms
}

// No script's blank has this name.
const divider = Piece.blank(Blank { name: "#", alphabet: :name, extent: :one })

// What these blanks stand for when `pattern` is spelled as `name`, for each way to spell it.
fn spellings(blanks: [Blank], pattern: Pattern, name: Pattern) -> List<List<Value>> {
  row = Pattern { pieces: blanks.flat_map(blank => [Piece.blank(blank), divider]) }
  (narrow(row, pattern, name) else []).map(form => {
    var known = List<Value>()
    for at, section in form.pieces.split_where(piece => piece == divider)[..blanks.size] {
      text = section.filter_map(piece => if piece is :fixed(char) { char } else { none })
      if text.size == section.size and not text.has(open_text) {
        known.push(Value { blank: blanks[at], text })
      }
    }

    known
  })
}

// The values that every one of the ways has.
pub fn agreed(ways: [List<Value>]) -> List<Value> {
  first = ways.first() else return []
  first.filter(value => ways.all(way => way.has(value)))
}

// The texts of these blanks in a name that fits `pattern`, for each way to split the name.
//
// The name may have blanks of its own, for text that only a run could tell. A blank that takes in
// such text is left out. That text is kept whole if it can be, so BH1_{part} is taken to be BH1's.
pub fn values(blanks: [Blank], pattern: Pattern, name: Pattern) -> List<List<Value>> {
  ways = spellings(blanks, pattern, Pattern.exact(name.sample().char_list()))
  if not ways.is_empty() or name.is_exact() { return ways }

  others = spellings(blanks, pattern, name)
  if others.is_empty() { [] } else { [agreed(others)] }
}
