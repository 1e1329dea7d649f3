// The guess that agrees with a solution is always among those that are tried.
part of overlap

spec fn Solution.with_text(self, variable: Variable, text: [Char]) -> Solution {
  if variable.id >= @entries.size { return self }
  Solution { entries: @entries.with_item_at(variable.id, Entry { variable, text }) }
}

spec fn may_be_empty(symbol: Symbol) -> Bool { splits_left(symbol) > 0 }

spec fn Solution.split(self, variable: Variable) -> Step {
  text = @text_of(:variable(variable))
  if text.size == 0 { return Step { guess: [(variable.id, [])], solution: self } }
  match variable.extent {
    :folders => {
      inner = Variable { ..variable, extent: :zero_or_more }
      Step {
        guess: [(variable.id, [:variable(inner), :fixed('/')])],
        solution: @with_text(inner, text[..text.size - 1]),
      }
    }
    :ending => {
      inner = Variable { id: variable.id, alphabet: :dotless, extent: :zero_or_more }
      Step {
        guess: [(variable.id, [:fixed('.'), :variable(inner)])],
        solution: @with_text(inner, text[1..]),
      }
    }
    else => {
      inner = Variable { ..variable, extent: :one_or_more }
      Step { guess: [(variable.id, [:variable(inner)])], solution: @with_text(inner, text) }
    }
  }
}

proof fn spelling_few(solution: Solution, a: Symbol, b: Symbol) {
  claim solution.spelled([a]) == solution.text_of(a)
  claim solution.spelled([a, b]) == solution.text_of(a) + solution.text_of(b)
  claim solution.cost([a]) == solution.text_of(a).size + splits_left(a)
  claim solution.cost([a, b]) == solution.cost([a]) + solution.text_of(b).size + splits_left(b)
}

// A step is right if it is for the variables that it replaces, and it leaves the others alone.
proof fn keeping_others(step: Step, before: Solution, a: Variable, b: Variable) {
  require before.fills(:variable(a)), before.fills(:variable(b))
  require step.keeps(before, :variable(a)), step.keeps(before, :variable(b))
  require every (id, _) in step.guess { id == a.id or id == b.id }
  require step.solution.entries.size == before.entries.size
  require every id in 0..before.entries.size {
    id == a.id or id == b.id or step.solution.entries[id] == before.entries[id]
  }

  claim step.is_right(before)
}

proof fn splitting(solution: Solution, variable: Variable) {
  require solution.fills(:variable(variable)), may_be_empty(:variable(variable))

  spec step = solution.split(variable)
  claim step.is_right(solution)
  claim step.solution.cost(replacement(step.guess, :variable(variable)))
    < solution.text_of(:variable(variable)).size + splits_left(:variable(variable))
}

// For two symbols that stand for the same text.
spec fn Solution.merge(self, left: Symbol, right: Symbol) -> Step {
  guess = same_text(left, right) else []
  (:variable(a), :variable(b)) = (left, right) else return Step { guess, solution: self }
  Step { guess, solution: @with_text(merged(a, b), @text_of(left)) }
}

proof fn merging(solution: Solution, left: Symbol, right: Symbol) {
  require solution.fills(left), solution.fills(right), left != right
  require not may_be_empty(left), not may_be_empty(right)
  require solution.text_of(left) == solution.text_of(right)

  spec step = solution.merge(left, right)
  claim same_text(left, right) == step.guess
  claim step.is_right(solution)
  claim begin_alike(replacement(step.guess, left), replacement(step.guess, right))

  // Two variables become one, and a variable that faces a character becomes that character.
  if left is :variable(a) and right is :variable(b) {
    both = Symbol.variable(merged(a, b))
    prove step.solution.fills(both)
    spelling_few(step.solution, both, both)
    keeping_others(step, solution, a, b)
  }

  if left is :variable(a) and right is :fixed(char) {
    spelling_few(solution, right, right)
    keeping_others(step, solution, a, a)
  }

  if left is :fixed(char) and right is :variable(b) {
    prove b.alphabet.has(solution.text_of(right)[0])
    prove replacement(step.guess, right) == [left]
    spelling_few(solution, left, left)
    keeping_others(step, solution, b, b)
  }
}

// For a symbol whose text begins with all of another's, and goes on.
spec fn Solution.peel(self, long: Symbol, short: Symbol) -> Step {
  guess = longer(long, short) else []
  :variable(outer) = long else return Step { guess, solution: self }
  rest = @with_text(outer, @text_of(long)[min(@text_of(short).size, @text_of(long).size)..])
  :variable(inner) = short else return Step { guess, solution: rest }
  Step { guess, solution: rest.with_text(within(inner, outer), @text_of(short)) }
}

proof fn peeling(solution: Solution, long: Symbol, short: Symbol) {
  require solution.fills(long), solution.fills(short)
  require not may_be_empty(long), not may_be_empty(short)
  require solution.text_of(short).size < solution.text_of(long).size
  require solution.text_of(long)[..solution.text_of(short).size] == solution.text_of(short)

  spec step = solution.peel(long, short)
  claim longer(long, short) == step.guess
  claim step.is_right(solution)
  claim begin_alike(replacement(step.guess, long), replacement(step.guess, short))

  prove solution.text_of(short).size > 0
  if long is :variable(outer) {
    prove every char in solution.text_of(short) { outer.alphabet.has(char) }
    if short is :variable(inner) {
      start = Symbol.variable(within(inner, outer))
      prove replacement(step.guess, long) == [start, long]
        and replacement(step.guess, short) == [start]
      prove step.solution.fills(start) and step.solution.fills(long)
      spelling_few(step.solution, start, long)
      keeping_others(step, solution, outer, inner)
    } else {
      prove outer.alphabet.has(solution.text_of(short)[0])
      prove replacement(step.guess, long) == [short, long]
      prove step.solution.fills(long)
      spelling_few(step.solution, short, long)
      keeping_others(step, solution, outer, outer)
    }
  }
}

// The step that agrees with the solution.
spec fn Solution.step(self, equation: Equation) -> Step {
  opaque
  if equation.left.first() is some(:variable(first)) and may_be_empty(:variable(first)) {
    return @split(first)
  }

  if equation.right.first() is some(:variable(first)) and may_be_empty(:variable(first)) {
    return @split(first)
  }

  left = equation.left.first() else return Step { guess: [], solution: self }
  right = equation.right.first() else return Step { guess: [], solution: self }
  if @text_of(left).size == @text_of(right).size { return @merge(left, right) }
  if @text_of(left).size > @text_of(right).size { @peel(left, right) } else { @peel(right, left) }
}

// Whether the step lowers the cost of the sides, or lets them be canceled.
spec fn Step.gains(self, before: Solution, equation: Equation) -> Bool {
  (left, right) = (substituted(@guess, equation.left), substituted(@guess, equation.right))
  begin_alike(left, right)
    or @solution.cost(left) + @solution.cost(right) < before.cost_of(equation)
}

proof fn gaining_at_start(step: Step, before: Solution, symbols: [Symbol]) {
  require step.is_right(before), before.fills_all(symbols), symbols.size > 0

  spec start = replacement(step.guess, symbols[0])
  claim if start.size > 0 { substituted(step.guess, symbols).first() == start[0] }
  claim if step.solution.cost(start) < before.text_of(symbols[0]).size + splits_left(symbols[0]) {
    step.solution.cost(substituted(step.guess, symbols)) < before.cost(symbols)
  }

  substituting_first(step.guess, symbols)
  substituting(step, before, symbols[1..])
}

// Whether a guess is among those that `guesses` would give.
spec fn is_tried(guess: Guess, equation: Equation) -> Bool {
  if equation.left.first() is some(:variable(first)) and empty_or_not(first) is some(both) {
    return both.has(guess)
  }

  if equation.right.first() is some(:variable(first)) and empty_or_not(first) is some(both) {
    return both.has(guess)
  }

  left = equation.left.first() else return false
  right = equation.right.first() else return false
  same_text(left, right) == guess or longer(left, right) == guess or longer(right, left) == guess
}

proof fn stepping(solution: Solution, equation: Equation) {
  require solution.solves(equation), equation.left.size + equation.right.size > 0

  spec step = solution.step(equation)
  claim is_tried(step.guess, equation)
  claim step.is_right(solution)
  claim step.gains(solution, equation)

  (left, right) = (equation.left, equation.right)
  if left.first() is some(:variable(first)) and may_be_empty(:variable(first)) {
    splitting(solution, first)
    gaining_at_start(step, solution, left)
    substituting(step, solution, right)
    return
  }

  if right.first() is some(:variable(first)) and may_be_empty(:variable(first)) {
    splitting(solution, first)
    gaining_at_start(step, solution, right)
    substituting(step, solution, left)
    return
  }

  (a, b) = (solution.text_of(left[0]).size, solution.text_of(right[0]).size)
  if a == b { merging(solution, left[0], right[0]) }
  if a > b { peeling(solution, left[0], right[0]) }
  if a < b { peeling(solution, right[0], left[0]) }
}
