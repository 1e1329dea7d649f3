// Why narrowing loses no name. The input's symbols are carried through each guess, so they still
// read the same when the equation is empty.
part of overlap

// Whether the symbols read as the name, so that any ending among their last blanks is its own.
spec fn Solution.reads(self, symbols: [Symbol], name: [Char], ending: [Char]) -> Bool {
  opaque
  @fills_all(symbols) and @spelled(symbols) == name and @endings_are(symbols, ending)
}

spec fn can_read(symbols: [Symbol], name: [Char], ending: [Char]) -> Bool {
  any solution: Solution { solution.reads(symbols, name, ending) }
}

proof fn still_reading(
  step: Step,
  before: Solution,
  symbols: [Symbol],
  name: [Char],
  ending: [Char],
) {
  require step.is_right(before), before.reads(symbols, name, ending)
  claim step.solution.reads(substituted(step.guess, symbols), name, ending)

  substituting(step, before, symbols)
  substituting_endings(step, before, symbols, ending)
}

// Whether a state has given its form, or each of its solutions leads to one of `seen`.
spec fn is_followed(state: State, seen: Set<State>, forms: [List<Symbol>]) -> Bool {
  if state.equation.size() == 0 { return forms.has(state.name) }
  every solution: Solution {
    if solution.solves(state.equation) {
      any next in seen { solution.moves(state, next) }
    }
  }
}

spec fn Solution.moves(self, state: State, next: State) -> Bool {
  guess = @step(state.equation).guess
  @goes_by(state.equation, guess, next.equation) and next.name == substituted(guess, state.name)
}

proof fn arriving(
  solution: Solution,
  state: State,
  seen: Set<State>,
  forms: [List<Symbol>],
  name: [Char],
  ending: [Char],
) {
  require seen.has(state), every each in seen { is_followed(each, seen, forms) }
  require solution.solves(state.equation), solution.reads(state.name, name, ending)
  decreases solution.cost_of(state.equation)
  claim any form in forms { can_read(form, name, ending) }

  if state.equation.size() == 0 { return }

  step = solution.step(state.equation)
  prove every next in seen {
    if solution.moves(state, next) {
      any form in forms { can_read(form, name, ending) }
    }
  } by {
    still_reading(step, solution, state.name, name, ending)
    arriving(step.solution, next, seen, forms, name, ending)
  }
}

// Whether every name that goes with a solution of the state has one of the forms.
spec fn cover(forms: [List<Symbol>], state: State) -> Bool {
  every name: List<Char> {
    every solution: Solution {
      if solution.solves(state.equation)
          and solution.reads(state.name, name, patterns.ending_of(name)) {
        any form in forms { can_read(form, name, patterns.ending_of(name)) }
      }
    }
  }
}

proof fn covering(start: State, seen: Set<State>, forms: [List<Symbol>]) {
  require seen.has(start), every each in seen { is_followed(each, seen, forms) }
  claim cover(forms, start)

  prove every name: List<Char> {
    every solution: Solution {
      if solution.solves(start.equation)
          and solution.reads(start.name, name, patterns.ending_of(name)) {
        any form in forms { can_read(form, name, patterns.ending_of(name)) }
      }
    }
  } by {
    arriving(solution, start, seen, forms, name, patterns.ending_of(name))
  }
}

spec fn is_like(piece: Piece, symbol: Symbol) -> Bool {
  match symbol {
    :fixed(char) => piece == :fixed(char)
    :variable(variable) => piece is :blank(blank)
      and blank.alphabet == variable.alphabet
      and blank.extent == variable.extent
  }
}

// Whether the pieces are the symbols, with a different blank for each variable.
spec fn are_like(pieces: [Piece], symbols: [Symbol]) -> Bool {
  pieces.size == symbols.size
    and (every at in 0..pieces.size { is_like(pieces[at], symbols[at]) })
    and every i in 0..pieces.size {
      every j in 0..pieces.size {
        if pieces[i] == pieces[j] { symbols[i] == symbols[j] }
      }
    }
}

spec fn Solution.is_given_by(self, filling: Filling, pieces: [Piece], symbols: [Symbol]) -> Bool {
  pieces.size == symbols.size and every at in 0..pieces.size {
    if pieces[at] is :blank(blank) {
      filling.get(blank) is some(text) and text == @text_of(symbols[at])
    }
  }
}

spec fn Solution.filling(self, pieces: [Piece], symbols: [Symbol]) -> Filling {
  require are_like(pieces, symbols), @spelled(symbols).size <= 1 << 48
  claim @is_given_by(result, pieces, symbols)

  first = pieces.first() else return Filling()
  rest = @filling(pieces[1..], symbols[1..])
  if first is :blank(blank) { rest.with_entry(blank, @text_of(symbols[0])) } else { rest }
}

proof fn spelling_back(
  solution: Solution,
  filling: Filling,
  pieces: [Piece],
  symbols: [Symbol],
  name: [Char],
) {
  require are_like(pieces, symbols), solution.is_given_by(filling, pieces, symbols)
  require solution.fills_all(symbols), solution.spelled(symbols) == name
  claim spells(pieces, filling, name)

  if pieces.size == 0 { return }
  size = solution.text_of(symbols[0]).size
  spelling_back(solution, filling, pieces[1..], symbols[1..], name[size..])
}

proof fn naming(pattern: Pattern, symbols: [Symbol]) {
  require are_like(pattern.pieces, symbols)
  claim every name: List<Char> {
    if can_read(symbols, name, patterns.ending_of(name)) { pattern.has_name(name) }
  } by {
    prove every solution: Solution {
      if solution.reads(symbols, name, patterns.ending_of(name)) { pattern.has_name(name) }
    } by {
      filling = solution.filling(pattern.pieces, symbols)
      spelling_back(solution, filling, pattern.pieces, symbols, name)
    }
  }
}

// Whether the input's symbols can be read as its name, along with a solution of the equation.
spec fn is_open(start: Equation?, symbols: [Symbol], name: [Char]) -> Bool {
  start is some(equation) and any solution: Solution {
    solution.solves(equation) and solution.reads(symbols, name, patterns.ending_of(name))
  }
}

proof fn reading_input(
  solution: Solution,
  input: Pattern,
  carried: [Symbol],
  blanks: [Blank],
  filling: Filling,
  name: [Char],
) {
  require are_numbered(input.pieces, carried, blanks, 0), solution.agrees(filling, blanks, 0)
  require input.reads_as(filling, name), not input.has_loose_ending()
  claim solution.reads(carried, name, patterns.ending_of(name))

  numbering(solution, input.pieces, carried, blanks, 0, filling, name)
}

proof fn carrying_a_name(
  input: Pattern,
  output: Pattern,
  wanted: Pattern,
  whole: Equation,
  carried: [Symbol],
  blanks: [Blank],
  split: Int,
  known: Guess,
  start: Equation?,
) {
  require 0 <= split <= blanks.size <= 1 << 48
  require are_numbered(output.pieces, whole.left, blanks[..split], 0),
    are_numbered(input.pieces, carried, blanks[..split], 0)
  require are_numbered(wanted.pieces, whole.right, blanks, split)
  require known == endings(output, wanted, whole.left, whole.right), follows(whole, known, start)
  claim every name: List<Char> {
    if is_needed(input, name, output, wanted) { is_open(start, substituted(known, carried), name) }
  } by {
    spec goal = is_open(start, substituted(known, carried), name)
    prove every made: List<Char> {
      if wanted.has_name(made)
          and not is_left_out(output, wanted, made)
          and go_together(input, name, output, made) {
        goal
      }
    } by {
      prove every ours: Filling {
        if input.reads_as(ours, name) and output.reads_as(ours, made) { goal }
      } by {
        prove every theirs: Filling {
          if wanted.reads_as(theirs, made) { goal }
        } by {
          given = solution_for(blanks, split, ours, theirs)
          step = Step {
            guess: known,
            solution: given.with_endings(output, wanted, whole.left, whole.right),
          }

          starting(given, output, ours, wanted, theirs, made, whole, blanks, split, known)
          following(step, given, whole, start)
          reading_input(given, input, carried, blanks[..split], ours, name)
          still_reading(step, given, carried, name, patterns.ending_of(name))
        }
      }
    }
  }
}
