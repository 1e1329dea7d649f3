// Why Nielsen's method loses no solution. Whatever solves an equation also solves one of its
// branches, at a lower cost, so a search that tries every branch must come to an empty equation.
part of overlap

// What each variable stands for, by its id.
spec data Entry { variable: Variable, text: List<Char> }
spec data Solution { entries: List<Entry> }

spec fn allows(variable: Variable, text: [Char]) -> Bool {
  has_right_extent = match variable.extent {
    :one => text.size == 1
    :one_or_more => text.size >= 1
    :zero_or_more => true
    :folders => text.size == 0 or text[text.size - 1] == '/'
    :ending => text.size == 0
      or (text[0] == '.' and every at in 1..text.size { text[at] != '.' and text[at] != '/' })
  }

  has_right_extent and every char in text { variable.alphabet.has(char) }
}

spec fn Solution.fills(self, symbol: Symbol) -> Bool {
  :variable(variable) = symbol else return true
  @entries.get(variable.id) is some(entry)
    and entry.variable == variable
    and allows(variable, entry.text)
}

spec fn Solution.fills_all(self, symbols: [Symbol]) -> Bool {
  every symbol in symbols { @fills(symbol) }
}

spec fn Solution.text_of(self, symbol: Symbol) -> [Char] {
  match symbol {
    :fixed(char) => [char]
    :variable(variable) => if variable.id < @entries.size { @entries[variable.id].text } else { [] }
  }
}

spec fn Solution.spelled(self, symbols: [Symbol]) -> [Char] {
  first = symbols.first() else return []
  @text_of(first) + @spelled(symbols[1..])
}

// The most times that a symbol can be split before it's sure not to be empty.
spec fn splits_left(symbol: Symbol) -> Int {
  :variable(variable) = symbol else return 0
  match variable.extent {
    :one | :one_or_more => 0
    :zero_or_more => 1
    :folders | :ending => 2
  }
}

spec fn Solution.cost(self, symbols: [Symbol]) -> Int {
  claim result >= 0

  first = symbols.first() else return 0
  @text_of(first).size + splits_left(first) + @cost(symbols[1..])
}

spec fn Solution.balances(self, left: [Symbol], right: [Symbol]) -> Bool {
  @fills_all(left) and @fills_all(right) and @spelled(left) == @spelled(right)
}

spec fn begin_alike(left: [Symbol], right: [Symbol]) -> Bool {
  left.size > 0 and right.size > 0 and left[0] == right[0]
}

spec fn Solution.solves(self, equation: Equation) -> Bool {
  @balances(equation.left, equation.right) and not begin_alike(equation.left, equation.right)
}

spec fn Solution.cost_of(self, equation: Equation) -> Int {
  @cost(equation.left) + @cost(equation.right)
}

proof fn joining(solution: Solution, a: [Symbol], b: [Symbol]) {
  claim solution.spelled(a + b) == solution.spelled(a) + solution.spelled(b)
  claim solution.cost(a + b) == solution.cost(a) + solution.cost(b)

  if a.size > 0 { joining(solution, a[1..], b) }
}

// Canceling

// Whether `canceled` has the sides' solution, at no more cost, and at less if they begin alike.
spec fn Solution.carries_to(self, left: [Symbol], right: [Symbol], canceled: Equation?) -> Bool {
  opaque
  if @balances(left, right) {
    canceled is some(equation)
      and @solves(equation)
      and @cost_of(equation) + Int(begin_alike(left, right)) <= @cost(left) + @cost(right)
  }
}

proof fn three_parts(solution: Solution, symbols: [Symbol], start: Int, end: Int) {
  require 0 <= start <= end <= symbols.size

  spec (before, middle, after) = (symbols[..start], symbols[start..end], symbols[end..])
  claim solution.spelled(symbols)
    == solution.spelled(before) + solution.spelled(middle) + solution.spelled(after)
  claim solution.cost(symbols)
    == solution.cost(before) + solution.cost(middle) + solution.cost(after)
}

proof fn last_char(solution: Solution, symbols: [Symbol]) {
  claim if symbols.last() is some(:fixed(char)) { solution.spelled(symbols).last() == char }

  if symbols.size > 1 { last_char(solution, symbols[1..]) }
}

proof fn canceling(solution: Solution, left: [Symbol], right: [Symbol], start: Int, end: Int) {
  require 0 <= start, 0 <= end, start + end <= left.size, start + end <= right.size
  require left[..start] == right[..start], left[left.size - end..] == right[right.size - end..]
  require solution.balances(left, right)

  spec (a, b) = (left[start..left.size - end], right[start..right.size - end])
  claim solution.balances(a, b)
  claim solution.cost(a) + solution.cost(b) + Int(start > 0)
    <= solution.cost(left) + solution.cost(right)
  claim if a.last() is some(:fixed(_)) and b.last() is some(:fixed(_)) { a.last() == b.last() }

  three_parts(solution, left, start, left.size - end)
  three_parts(solution, right, start, right.size - end)
  last_char(solution, b)
}

// Substituting

spec fn replacement(guess: Guess, symbol: Symbol) -> [Symbol] {
  :variable(variable) = symbol else return [symbol]
  if guess.first_where(((id, _)) => id == variable.id) is some((_, symbols)) {
    symbols
  } else {
    [symbol]
  }
}

spec fn substituted(guess: Guess, symbols: [Symbol]) -> [Symbol] {
  symbols.flat_map(symbol => replacement(guess, symbol))
}

spec fn is_ending(symbol: Symbol) -> Bool {
  symbol is :variable(variable) and variable.extent is :ending
}

spec fn has_fixed(symbols: [Symbol]) -> Bool {
  any symbol in symbols { symbol is :fixed(_) }
}

// Whether each ending that may come to be the last symbol stands for this text.
spec fn Solution.endings_are(self, symbols: [Symbol], ending: [Char]) -> Bool {
  every at in 0..symbols.size {
    if is_ending(symbols[at]) {
      @text_of(symbols[at]) == ending or has_fixed(symbols[at + 1..])
    }
  }
}

// A guess, and what the variables stand for once it's made.
spec data Step { guess: Guess, solution: Solution }

spec fn Step.keeps(self, before: Solution, symbol: Symbol) -> Bool {
  symbols = replacement(@guess, symbol)
  @solution.fills_all(symbols)
    and @solution.spelled(symbols) == before.text_of(symbol)
    and @solution.cost(symbols) <= before.text_of(symbol).size + splits_left(symbol)
    and every each in symbols {
      if is_ending(each) {
        is_ending(symbol) and @solution.text_of(each) == before.text_of(symbol)
      }
    }
}

// Whether every symbol still stands for the same text, once it's replaced.
spec fn Step.is_right(self, before: Solution) -> Bool {
  opaque
  every symbol: Symbol {
    if before.fills(symbol) { @keeps(before, symbol) }
  }
}

proof fn substituting_first(guess: Guess, symbols: [Symbol]) {
  require symbols.size > 0
  claim substituted(guess, symbols)
    == replacement(guess, symbols[0]) + substituted(guess, symbols[1..])
}

proof fn substituting(step: Step, before: Solution, symbols: [Symbol]) {
  require step.is_right(before), before.fills_all(symbols)

  spec replaced = substituted(step.guess, symbols)
  claim step.solution.fills_all(replaced)
  claim step.solution.spelled(replaced) == before.spelled(symbols)
  claim step.solution.cost(replaced) <= before.cost(symbols)

  if symbols.size == 0 { return }
  prove step.keeps(before, symbols[0])
  substituting(step, before, symbols[1..])
  joining(step.solution, replacement(step.guess, symbols[0]), substituted(step.guess, symbols[1..]))
}

proof fn substituting_endings(step: Step, before: Solution, symbols: [Symbol], ending: [Char]) {
  require step.is_right(before), before.fills_all(symbols), before.endings_are(symbols, ending)
  claim step.solution.endings_are(substituted(step.guess, symbols), ending)
  claim if has_fixed(symbols) { has_fixed(substituted(step.guess, symbols)) }

  if symbols.size == 0 { return }
  substituting_endings(step, before, symbols[1..], ending)
}
