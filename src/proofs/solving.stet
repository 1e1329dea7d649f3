// From patterns to an equation, and through the search to its end.
part of overlap

// Whether the solution goes on to solve what the guess leaves, at a lower cost.
spec fn Solution.goes_by(self, equation: Equation, guess: Guess, next: Equation) -> Bool {
  opaque
  step = @step(equation)
  guess == step.guess
    and step.is_right(self)
    and step.solution.solves(next)
    and step.solution.cost_of(next) < @cost_of(equation)
}

// Whether `next` has whatever solution the equation has, once a guess that's right for it is made.
spec fn follows(equation: Equation, guess: Guess, next: Equation?) -> Bool {
  opaque
  every solution: Solution {
    solution.carries_to(substituted(guess, equation.left), substituted(guess, equation.right), next)
  }
}

proof fn following(step: Step, before: Solution, equation: Equation, next: Equation?) {
  require step.is_right(before), before.balances(equation.left, equation.right)
  require follows(equation, step.guess, next)
  claim next is some(found) and step.solution.solves(found)
  claim if step.gains(before, equation) and next is some(found) {
    step.solution.cost_of(found) < before.cost_of(equation)
  }

  substituting(step, before, equation.left)
  substituting(step, before, equation.right)
}

proof fn branching(solution: Solution, equation: Equation, next: Equation?) {
  require solution.solves(equation), equation.size() > 0

  spec guess = solution.step(equation).guess

  require follows(equation, guess, next)

  claim next is some(found) and solution.goes_by(equation, guess, found)

  stepping(solution, equation)
  following(solution.step(equation), solution, equation, next)
}

// Whether each of the equation's solutions leads to one of `seen`.
spec fn is_explored(equation: Equation, seen: Set<Equation>) -> Bool {
  every solution: Solution {
    if solution.solves(equation) {
      any next in seen {
        solution.goes_by(equation, solution.step(equation).guess, next)
      }
    }
  }
}

// Costs can't fall forever, so none of the equations has a solution.
proof fn descending(solution: Solution, equation: Equation, seen: Set<Equation>) {
  require seen.has(equation), every each in seen { is_explored(each, seen) }
  decreases solution.cost_of(equation)
  claim not solution.solves(equation)

  step = solution.step(equation)
  prove every next in seen { not solution.goes_by(equation, step.guess, next) } by {
    if solution.goes_by(equation, step.guess, next) { descending(step.solution, next, seen) }
  }
}

// Whether the symbol is for the piece, with an id from `first` on.
spec fn is_numbered(piece: Piece, symbol: Symbol, blanks: [Blank], first: Int) -> Bool {
  match symbol {
    :fixed(char) => piece == :fixed(char)
    :variable(variable) => first <= variable.id < blanks.size
      and piece == :blank(blanks[variable.id])
      and variable.alphabet == blanks[variable.id].alphabet
      and variable.extent == blanks[variable.id].extent
  }
}

spec fn are_numbered(pieces: [Piece], symbols: [Symbol], blanks: [Blank], first: Int) -> Bool {
  symbols.size == pieces.size
    and every at in 0..pieces.size { is_numbered(pieces[at], symbols[at], blanks, first) }
}

spec fn entry_for(id: Size, blank: Blank, filling: Filling) -> Entry {
  Entry {
    variable: Variable { id, alphabet: blank.alphabet, extent: blank.extent },
    text: filling.get(blank) else [],
  }
}

// Whether the ids from `first` on have the texts that the filling gives their blanks.
spec fn Solution.agrees(self, filling: Filling, blanks: [Blank], first: Int) -> Bool {
  blanks.size <= 1 << 48 and blanks.size <= @entries.size and every id in 0..blanks.size {
    if id >= first { @entries[id] == entry_for(id, blanks[id], filling) }
  }
}

proof fn numbering(
  solution: Solution,
  pieces: [Piece],
  symbols: [Symbol],
  blanks: [Blank],
  first: Int,
  filling: Filling,
  name: [Char],
) {
  require are_numbered(pieces, symbols, blanks, first), solution.agrees(filling, blanks, first)
  require spells(pieces, filling, name)
  claim solution.fills_all(symbols) and solution.spelled(symbols) == name

  if pieces.size == 0 { return }
  size = solution.text_of(symbols[0]).size
  numbering(solution, pieces[1..], symbols[1..], blanks, first, filling, name[size..])
}

// The first pattern's blanks are those before `split`.
spec fn solution_for(blanks: [Blank], split: Int, a: Filling, b: Filling) -> Solution {
  require 0 <= split <= blanks.size <= 1 << 48
  claim result.agrees(a, blanks[..split], 0) and result.agrees(b, blanks, split)

  Solution {
    entries: range_list(0, blanks.size)
      .map(id => entry_for(id, blanks.get(id) else blanks[0], if id < split { a } else { b })),
  }
}

spec fn Solution.with_endings(
  self,
  a: Pattern,
  b: Pattern,
  left: [Symbol],
  right: [Symbol],
) -> Solution {
  first = (last_ending(left) else last_ending(right)) else return self
  text = @text_of(:variable(first))
  if text.size == 0 or not (a.has_dot() or b.has_dot()) { return self }
  @with_text(Variable { id: first.id, alphabet: :dotless, extent: :zero_or_more }, text[1..])
}

// What `endings` says is true of any name's own ending.
proof fn knowing_endings(
  solution: Solution,
  a: Pattern,
  b: Pattern,
  left: [Symbol],
  right: [Symbol],
  ending: [Char],
  guess: Guess,
) {
  require solution.fills_all(left), solution.fills_all(right)
  require if last_ending(left) is some(last) { solution.text_of(:variable(last)) == ending }
  require if last_ending(right) is some(last) { solution.text_of(:variable(last)) == ending }

  spec has_one = last_ending(left) is not none or last_ending(right) is not none

  require if has_one and (a.has_dot() or b.has_dot()) { ending.size > 0 }
  require if has_one and not (a.has_dot() or b.has_dot()) and (a.is_exact() or b.is_exact()) {
    ending.size == 0
  }

  require guess == endings(a, b, left, right)

  spec step = Step { guess, solution: solution.with_endings(a, b, left, right) }
  claim step.is_right(solution)

  if (last_ending(left) else last_ending(right)) is some(first) {
    second = last_ending(right) else first
    prove solution.fills(:variable(first)) and solution.fills(:variable(second))
    symbols = guess[0].1
    prove replacement(guess, :variable(first)) == symbols
      and replacement(guess, :variable(second)) == symbols
    if symbols.size > 0 {
      spelling_few(step.solution, symbols[0], symbols[symbols.size - 1])
    }

    prove step.solution.fills_all(symbols)
    prove step.solution.spelled(symbols) == ending
    keeping_others(step, solution, first, second)
  } else {
    knowing_nothing(solution)
  }
}

proof fn knowing_nothing(solution: Solution) {
  spec step = Step { guess: [], solution }
  claim step.is_right(solution)
}

// A name that two patterns share solves their equation, and agrees with what's known of endings.
proof fn starting(
  solution: Solution,
  a: Pattern,
  ours: Filling,
  b: Pattern,
  theirs: Filling,
  name: [Char],
  whole: Equation,
  blanks: [Blank],
  split: Int,
  known: Guess,
) {
  require a.reads_as(ours, name), b.reads_as(theirs, name), not is_left_out(a, b, name)
  require 0 <= split <= blanks.size
  require are_numbered(a.pieces, whole.left, blanks[..split], 0),
    are_numbered(b.pieces, whole.right, blanks, split)
  require solution.agrees(ours, blanks[..split], 0), solution.agrees(theirs, blanks, split)
  require known == endings(a, b, whole.left, whole.right)
  claim solution.balances(whole.left, whole.right)
  claim Step {
    guess: known,
    solution: solution.with_endings(a, b, whole.left, whole.right),
  }.is_right(solution)

  numbering(solution, a.pieces, whole.left, blanks[..split], 0, ours, name)
  numbering(solution, b.pieces, whole.right, blanks, split, theirs, name)
  ending = patterns.ending_of(name)

  if not patterns.is_only_an_ending(name) {
    if a.has_dot() { patterns.having_a_dot(a, ours, name) }
  }

  if a.is_exact() and not a.has_dot() { patterns.having_no_dot(a, ours, name) }
  knowing_endings(solution, a, b, whole.left, whole.right, ending, known)
}

spec fn is_solvable(equation: Equation?) -> Bool {
  equation is some(found) and any solution: Solution { solution.solves(found) }
}

proof fn sharing_a_name(
  a: Pattern,
  b: Pattern,
  whole: Equation,
  blanks: [Blank],
  split: Int,
  known: Guess,
  start: Equation?,
) {
  require 0 <= split <= blanks.size <= 1 << 48
  require are_numbered(a.pieces, whole.left, blanks[..split], 0),
    are_numbered(b.pieces, whole.right, blanks, split)
  require known == endings(a, b, whole.left, whole.right), follows(whole, known, start)
  claim every name: List<Char> {
    if a.has_name(name) and b.has_name(name) and not is_left_out(a, b, name) { is_solvable(start) }
  } by {
    prove every ours: Filling {
      if a.reads_as(ours, name) { is_solvable(start) }
    } by {
      prove every theirs: Filling {
        if b.reads_as(theirs, name) { is_solvable(start) }
      } by {
        given = solution_for(blanks, split, ours, theirs)
        starting(given, a, ours, b, theirs, name, whole, blanks, split, known)
        following(
          Step { guess: known, solution: given.with_endings(a, b, whole.left, whole.right) },
          given,
          whole,
          start,
        )
      }
    }
  }
}

proof fn spelling_alike(
  a: Pattern,
  b: Pattern,
  whole: Equation,
  blanks: [Blank],
  split: Int,
  start: Equation?,
) {
  require 0 <= split <= blanks.size <= 1 << 48, follows(whole, [], start)
  require are_numbered(a.pieces, whole.left, blanks[..split], 0),
    are_numbered(b.pieces, whole.right, blanks, split)
  claim every name: List<Char> {
    if is_spelled(a.pieces, name) and is_spelled(b.pieces, name) { is_solvable(start) }
  } by {
    prove every ours: Filling {
      if spells(a.pieces, ours, name) { is_solvable(start) }
    } by {
      prove every theirs: Filling {
        if spells(b.pieces, theirs, name) { is_solvable(start) }
      } by {
        solution = solution_for(blanks, split, ours, theirs)
        numbering(solution, a.pieces, whole.left, blanks[..split], 0, ours, name)
        numbering(solution, b.pieces, whole.right, blanks, split, theirs, name)
        following(Step { guess: [], solution }, solution, whole, start)
      }
    }
  }
}
