// Works out whether two patterns can stand for the same name.
//
// With repeated blanks, that's an equation between words, which is solved here by Nielsen's method:
// look at how the two sides begin, try each way in which they could agree, and cancel what's equal.
part proofs/equations, proofs/guesses, proofs/solving, proofs/narrowing

import ./patterns {
  Alphabet, Blank, Extent, Filling, Pattern, Piece, Value, is_spelled, open_text, spells,
}

pub type Overlap =
  | disjoint
  | example(Text)  // a name that both patterns match
  | undecided

// The search is sure to end only if no blank appears more than twice, so it stops after it has
// looked at this many symbols.
const max_work = 2_000_000

data Variable { id: Size, alphabet: Alphabet, extent: Extent }
type Symbol = fixed(Char) | variable(Variable)
data Equation { left: List<Symbol>, right: List<Symbol> }

// One way for the sides to begin alike: what to put in place of each variable, by its id.
type Guess = List<(Size, List<Symbol>)>

// Numbers a pattern's blanks, after those that `blanks` already has up to `first`. Only blanks from
// `first` on are reused, which keeps two scripts' blanks apart even if they have the same name.
fn to_symbols(pattern: Pattern, edit blanks: List<Blank>, first: Size) -> List<Symbol> {
  require first <= blanks.size
  claim (old blanks).is_prefix_of(blanks)
  claim are_numbered(pattern.pieces, result, blanks, first)

  var symbols = List<Symbol>()
  symbols.reserve(pattern.pieces.size)
  for piece in pattern.pieces {
    match piece {
      :fixed(char) => symbols.push(:fixed(char))
      :blank(blank) => {
        id = first + (blanks[first..].find(blank) else blanks.size - first)
        if id == blanks.size { blanks.push(blank) }
        symbols.push(:variable(Variable { id, alphabet: blank.alphabet, extent: blank.extent }))
      }
    }
  }

  symbols
}

fn substitute(guess: Guess, symbols: [Symbol]) -> List<Symbol> {
  claim result == substituted(guess, symbols)

  var replaced = List<Symbol>()
  replaced.reserve(symbols.size + 2)
  for symbol in symbols {
    if symbol is :variable(variable)
        and guess.first_where(((id, _)) => id == variable.id) is some((_, others)) {
      replaced.extend(others)
    } else {
      replaced.push(symbol)
    }
  }

  replaced
}

// Cancels what both sides begin or end with. Returns none if they end with different characters.
fn Equation.canceled(left: [Symbol], right: [Symbol]) -> Equation? {
  claim every solution: Solution { solution.carries_to(left, right, result) }

  start = left.common_prefix(right).size
  end = left[start..].common_suffix(right[start..]).size
  equation = Equation {
    left: copy left[start..left.size - end],
    right: copy right[start..right.size - end],
  }

  prove every solution: Solution {
    if solution.balances(left, right) {
      solution.solves(equation)
        and solution.cost_of(equation) + Int(start > 0)
          <= solution.cost(left) + solution.cost(right)
        and not (equation.left.last() is some(:fixed(_))
          and equation.right.last() is some(:fixed(_)))
    }
  } by {
    canceling(solution, left, right, start, end)
  }

  if equation.left.last() is some(:fixed(_)) and equation.right.last() is some(:fixed(_)) {
    return none
  }

  equation
}

fn Equation.after(self, guess: Guess) -> Equation? {
  claim follows(self, guess, result)

  Equation.canceled(substitute(guess, @left), substitute(guess, @right))
}

fn Equation.size(self) -> Int { @left.size + @right.size }

// Guesses that between them cover every solution.
fn Equation.guesses(self) -> List<Guess> {
  claim every guess: Guess {
    if is_tried(guess, self) { result.has(guess) }
  }

  for side in [@left[..], @right[..]] {
    if side.first() is some(:variable(variable)) and empty_or_not(variable) is some(guesses) {
      return guesses
    }
  }

  left = @left.first() else return []
  right = @right.first() else return []
  [same_text(left, right), longer(left, right), longer(right, left)].filter_map(guess => guess)
}

// Each of those guesses that may be right, with the equation that it leaves.
fn Equation.branches(self) -> List<(Guess, Equation)> {
  claim every solution: Solution {
    if solution.solves(self) and @size() > 0 {
      any (guess, next) in result { solution.goes_by(self, guess, next) }
    }
  }

  var branches = List<(Guess, Equation)>()
  guesses = @guesses()
  for at, guess in guesses {
    invariant every solution: Solution {
      if solution.solves(self) and @size() > 0 and guesses[..at].has(solution.step(self).guess) {
        any (made, next) in branches { solution.goes_by(self, made, next) }
      }
    }

    left = @after(guess)
    prove every solution: Solution {
      if solution.solves(self) and @size() > 0 and guess == solution.step(self).guess {
        left is some(next) and solution.goes_by(self, guess, next)
      }
    } by {
      branching(solution, self, left)
    }

    if left is some(next) { branches.push((guess, next)) }
  }

  prove every solution: Solution {
    if solution.solves(self) and @size() > 0 { guesses.has(solution.step(self).guess) }
  } by {
    // The guess that agrees with a solution is always tried.
    stepping(solution, self)
  }

  branches
}

// Splits a variable that may be empty into its two cases.
fn empty_or_not(variable: Variable) -> List<Guess>? {
  filled: List<Symbol> = match variable.extent {
    :one | :one_or_more => return none
    :zero_or_more => [:variable(Variable { ..variable, extent: :one_or_more })]
    :folders => [:variable(Variable { ..variable, extent: :zero_or_more }), :fixed('/')]
    :ending => with_dot(variable)
  }

  [[(variable.id, filled)], [(variable.id, [])]]
}

fn with_dot(ending: Variable) -> List<Symbol> {
  [:fixed('.'), :variable(Variable { id: ending.id, alphabet: :dotless, extent: :zero_or_more })]
}

fn last_ending(side: [Symbol]) -> Variable? {
  if side.last() is some(:variable(last)) and last.extent is :ending { last } else { none }
}

// What's known at the start about the endings of two patterns that stand for one name. `left` and
// `right` are their symbols.
fn endings(a: Pattern, b: Pattern, left: [Symbol], right: [Symbol]) -> Guess {
  first = (last_ending(left) else last_ending(right)) else return []
  second = last_ending(right) else first
  ending: List<Symbol> = if a.has_dot() or b.has_dot() {
    with_dot(first)
  } else if a.is_exact() or b.is_exact() {
    []
  } else {
    [:variable(first)]
  }

  [(first.id, ending), (second.id, ending)]
}

pub fn narrower(a: Alphabet, b: Alphabet) -> Alphabet {
  claim every char: Char { result.has(char) == (a.has(char) and b.has(char)) }

  if (a, b) is (:number, :dotless) | (:dotless, :number) { return :integer }
  if Int(a) < Int(b) { a } else { b }
}

// A variable for the text that two others both stand for.
fn merged(a: Variable, b: Variable) -> Variable {
  Variable { ..within(a, b), extent: if a.extent is :one { a.extent } else { b.extent } }
}

// The inner variable, once its text is known to be a part of the outer one's.
fn within(inner: Variable, outer: Variable) -> Variable {
  Variable { ..inner, alphabet: narrower(inner.alphabet, outer.alphabet) }
}

// Guesses that two symbols, which can't be empty, stand for the same text.
fn same_text(left: Symbol, right: Symbol) -> Guess? {
  match (left, right) {
    (:fixed(_), :fixed(_)) => none
    (:variable(variable), :fixed(char)) | (:fixed(char), :variable(variable)) => {
      if variable.alphabet.has(char) { [(variable.id, [:fixed(char)])] } else { none }
    }
    (:variable(a), :variable(b)) => {
      both = Symbol.variable(merged(a, b))
      [(a.id, [both]), (b.id, [both])]
    }
  }
}

// Guesses that `long` begins with all of `short`. It then stands for what's left of its text.
fn longer(long: Symbol, short: Symbol) -> Guess? {
  :variable(outer) = long else return none
  if outer.extent is :one { return none }
  match short {
    :fixed(char) => if outer.alphabet.has(char) { [(outer.id, [short, long])] } else { none }
    :variable(inner) => {
      start = Symbol.variable(within(inner, outer))
      [(outer.id, [start, long]), (inner.id, [start])]
    }
  }
}

fn example_of(symbols: [Symbol]) -> Text {
  var name = ""
  for symbol in symbols {
    match symbol {
      :fixed(char) => name.push_char(char)
      :variable(variable) => if variable.extent is not :folders | :ending {
        name.push(if variable.alphabet is :integer | :number { '1' } else { 'x' })
      }
    }
  }

  name
}

// A quick test, which settles most pairs: do they plainly begin or end differently?
fn differ_at_an_end(a: [Piece], b: [Piece]) -> Bool {
  claim if result {
    every name: List<Char> { not (is_spelled(a, name) and is_spelled(b, name)) }
  }

  shared = min(a.size, b.size)
  for at in 0..shared {
    (:fixed(x), :fixed(y)) = (a[at], b[at]) else break
    proof patterns.fixed_from_start(a, at, x)
    proof patterns.fixed_from_start(b, at, y)
    if x != y { return true }
  }

  for back in 1..shared + 1 {
    (:fixed(x), :fixed(y)) = (a[a.size - back], b[b.size - back]) else break
    proof patterns.fixed_from_end(a, back, x)
    proof patterns.fixed_from_end(b, back, y)
    if x != y { return true }
  }

  false
}

// Looks for a solution, and gives what `first_name` reads as in the first that it finds.
fn solve(start: Equation, first_name: [Symbol]) -> Overlap {
  claim if result is :disjoint {
    every solution: Solution { not solution.solves(start) }
  }

  var seen = Set.of([start]), waiting = Deque<(Equation, List<Symbol>)>(), work = 0
  waiting.push_back((start, first_name))
  while not waiting.is_empty() {
    invariant every each in seen {
      is_explored(each, seen) or any entry in waiting { entry.0 == each }
    }

    (equation, name) = waiting.pop_front() else break
    if equation.size() == 0 { return :example(example_of(name)) }
    work += equation.size() + name.size
    if work > max_work { return :undecided }

    spec (seen_before, waiting_before) = (seen, waiting.items())
    branches = equation.branches()
    for at, (guess, next) in branches {
      invariant every each in seen_before { seen.has(each) }
      invariant every entry in waiting_before { waiting.items().has(entry) }
      invariant every each in seen {
        seen_before.has(each) or any entry in waiting { entry.0 == each }
      }

      invariant every branch in branches[..at] { seen.has(branch.1) }

      if seen.add(next) { waiting.push_back((next, substitute(guess, name))) }
    }

    prove is_explored(equation, seen)
    prove every each in seen_before {
      if is_explored(each, seen_before) { is_explored(each, seen) }
    }
  }

  prove every solution: Solution { not solution.solves(start) } by {
    descending(solution, start, seen)
  }

  :disjoint
}

// If either pattern has a blank for an ending, what's proved leaves out a name such as .csv, whose
// only dot starts it.
pub spec fn is_left_out(a: Pattern, b: Pattern, name: [Char]) -> Bool {
  (a.ending() is not none or b.ending() is not none) and patterns.is_only_an_ending(name)
}

spec fn share(a: Pattern, b: Pattern, name: [Char], heeds_endings: Bool) -> Bool {
  if not heeds_endings {
    return is_spelled(a.pieces, name) and is_spelled(b.pieces, name)
  }

  a.has_name(name) and b.has_name(name) and not is_left_out(a, b, name)
}

fn look_for_name(a: Pattern, b: Pattern, heeds_endings: Bool) -> Overlap {
  claim every name: List<Char> {
    if share(a, b, name, heeds_endings) { result is not :disjoint }
  }

  if differ_at_an_end(a.pieces, b.pieces) { return :disjoint }

  var blanks = List<Blank>()
  left = to_symbols(a, edit blanks, 0)
  split = blanks.size
  right = to_symbols(b, edit blanks, split)
  known: Guess = if heeds_endings { endings(a, b, left, right) } else { [] }
  whole = Equation { left, right }
  start = whole.after(known)
  proof if heeds_endings {
    sharing_a_name(a, b, whole, blanks, split, known, start)
  } else {
    spelling_alike(a, b, whole, blanks, split, start)
  }

  solve(start else return :disjoint, substitute(known, left))
}

// The two patterns' blanks are filled separately, even if they have the same names.
pub fn between(a: Pattern, b: Pattern) -> Overlap {
  // **Two patterns that have a name in common are never called apart.**
  claim every name: List<Char> {
    if a.has_name(name) and b.has_name(name) and not is_left_out(a, b, name) {
      result is not :disjoint
    }
  }

  look_for_name(a, b, heeds_endings: true)
}

// A pair that can't be decided counts as overlapping, so that no link or conflict is missed.
pub fn is_possible(a: Pattern, b: Pattern) -> Bool { between(a, b) is not :disjoint }

// The same, if a blank for an ending needn't be the name's own ending.
pub fn may_spell_alike(a: Pattern, b: Pattern) -> Bool {
  claim every name: List<Char> {
    if is_spelled(a.pieces, name) and is_spelled(b.pieces, name) { result }
  }

  look_for_name(a, b, heeds_endings: false) is not :disjoint
}

// Gives each blank a name of its own, since two scripts' blanks may now be in one pattern.
fn to_pattern(symbols: [Symbol], blanks: [Blank]) -> Pattern {
  claim are_like(result.pieces, symbols)

  var names = List<Text>()
  for blank in blanks {
    var name = copy blank.name
    while names.has(name) { name.add("'") }
    names.push(name)
  }

  var pieces = List<Piece>()
  for at, symbol in symbols {
    piece = match symbol {
      :fixed(char) => Piece.fixed(char)
      :variable(each) => if symbols[..at].find(symbol) is some(first) {
        copy pieces[first]
      } else {
        new_blank(each, names[each.id], pieces)
      }
    }

    pieces.push(piece)
  }

  Pattern { pieces }
}

fn new_blank(variable: Variable, label: Str, taken: [Piece]) -> Piece {
  claim is_like(result, :variable(variable)) and not taken.has(result)

  // What's left of the ending {.*} once its dot is spelled out is {*}.
  name = if variable.extent is :ending { label } else { label.trim_prefix(".") }
  var blank = Blank { name, alphabet: variable.alphabet, extent: variable.extent }
  while taken.has(:blank(blank)) { blank.name.add("'") }
  :blank(blank)
}

// An equation, and what the guesses that led to it have made of a name.
data State { equation: Equation, name: List<Symbol> }

// What the name becomes in each solution. Returns none if there are too many.
fn forms_of(start: State) -> List<List<Symbol>>? {
  claim if result is some(forms) { cover(forms, start) }

  var seen = Set.of([start]), waiting = [start].list(), forms = List<List<Symbol>>(), work = 0
  while not waiting.is_empty() {
    invariant seen.has(start)
    invariant every each in seen { is_followed(each, seen, forms) or waiting.has(each) }

    spec (seen_before, forms_before) = (seen, forms)
    state = waiting.pop() else break
    if state.equation.size() == 0 { forms.push(state.name) }
    work += state.equation.size() + state.name.size
    if work > max_work { return none }

    spec waiting_before = waiting
    branches = state.equation.branches()
    for at, (guess, equation) in branches {
      invariant every each in seen_before { seen.has(each) }
      invariant every each in waiting_before { waiting.has(each) }
      invariant every each in seen { seen_before.has(each) or waiting.has(each) }
      invariant every branch in branches[..at] {
        any each in seen {
          each.equation == branch.1 and each.name == substituted(branch.0, state.name)
        }
      }

      next = State { equation, name: substitute(guess, state.name) }
      if seen.add(next) { waiting.push(next) }
    }

    prove is_followed(state, seen, forms)
    prove every each in seen_before {
      if is_followed(each, seen_before, forms_before) { is_followed(each, seen, forms) }
    }
  }

  proof covering(start, seen, forms)
  forms
}

// Whether a script's two patterns stand for these two names, with one text for each blank.
pub spec fn go_together(input: Pattern, name: [Char], output: Pattern, made: [Char]) -> Bool {
  any filling: Filling {
    input.reads_as(filling, name) and output.reads_as(filling, made)
  }
}

// Whether the input has this name when the output has one of those that are wanted.
pub spec fn is_needed(input: Pattern, name: [Char], output: Pattern, wanted: Pattern) -> Bool {
  not input.has_loose_ending() and any made: List<Char> {
    wanted.has_name(made)
      and not is_left_out(output, wanted, made)
      and go_together(input, name, output, made)
  }
}

// The names that a script's `input` may have when its `output` is a name that `wanted` matches.
// If the output is plots/{hole}.png and plots/BH7.png is wanted, raw/{hole}.csv becomes
// raw/BH7.csv. Returns none if there are too many forms to list.
pub fn narrow(input: Pattern, output: Pattern, wanted: Pattern) -> List<Pattern>? {
  // **Narrowing loses no name.**
  claim if result is some(forms) {
    every name: List<Char> {
      if is_needed(input, name, output, wanted) {
        any form in forms { form.has_name(name) }
      }
    }
  }

  if differ_at_an_end(output.pieces, wanted.pieces) { return [] }

  var blanks = List<Blank>()
  left = to_symbols(output, edit blanks, 0)
  carried = to_symbols(input, edit blanks, 0)
  split = blanks.size
  right = to_symbols(wanted, edit blanks, split)
  known = endings(output, wanted, left, right)
  whole = Equation { left, right }
  start = whole.after(known)
  proof carrying_a_name(input, output, wanted, whole, carried, blanks, split, known, start)

  forms = try forms_of(State { equation: start else return [], name: substitute(known, carried) })
  named = forms.map(form => to_pattern(form, blanks))
  prove every at in 0..forms.size {
    every name: List<Char> {
      if can_read(forms[at], name, patterns.ending_of(name)) { named[at].has_name(name) }
    }
  } by {
    naming(named[at], forms[at])
  }

  named
}

// Whether a script's pattern `to` is sure to have one of the names, when its pattern `from` has one
// of those of `form`.
pub fn leads_only_to(from: Pattern, form: Pattern, to: Pattern, names: [List<Char>]) -> Bool {
  claim every name: List<Char> {
    every given: List<Char> {
      if result
          and form.has_name(given)
          and not is_left_out(from, form, given)
          and go_together(to, name, from, given) {
        names.has(name)
      }
    }
  }

  if names.is_empty() or to.has_inner_ending() { return false }
  forms = narrow(to, from, form) else return false
  forms.all(each => each.exact_name() is some(name) and names.has(name))
}

// No script's blank has this name.
const divider = Piece.blank(Blank { name: "#", alphabet: :name, extent: :one })

// What these blanks stand for when `pattern` is spelled as `name`, for each way to spell it.
fn spellings(blanks: [Blank], pattern: Pattern, name: Pattern) -> List<List<Value>> {
  row = Pattern { pieces: blanks.flat_map(blank => [Piece.blank(blank), divider]) }
  (narrow(row, pattern, name) else []).map(form => {
    var known = List<Value>()
    for at, section in form.pieces.split_where(piece => piece == divider)[..blanks.size] {
      text = section.filter_map(piece => if piece is :fixed(char) { char } else { none })
      if text.size == section.size and not text.has(open_text) {
        known.push(Value { blank: blanks[at], text })
      }
    }

    known
  })
}

// The values that every one of the ways has.
pub fn agreed(ways: [List<Value>]) -> List<Value> {
  first = ways.first() else return []
  first.filter(value => ways.all(way => way.has(value)))
}

// The texts of these blanks in a name that fits `pattern`, for each way to split the name.
//
// The name may have blanks of its own, for text that only a run could tell. A blank that takes in
// such text is left out. That text is kept whole if it can be, so BH1_{part} is taken to be BH1's.
pub fn values(blanks: [Blank], pattern: Pattern, name: Pattern) -> List<List<Value>> {
  ways = spellings(blanks, pattern, Pattern.exact(name.sample().char_list()))
  if not ways.is_empty() or name.is_exact() { return ways }

  others = spellings(blanks, pattern, name)
  if others.is_empty() { [] } else { [agreed(others)] }
}
