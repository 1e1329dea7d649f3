import ./notation { pattern }

fn compare(a: Str, b: Str) -> Overlap { between(pattern(a), pattern(b)) }

test "patterns that overlap come with a name that fits both" {
  expect compare("out/<hole>.csv", "out/BH<#n>.csv") == :example("out/BH1.csv")
  expect compare("<hole>_log.csv", "BH_<kind>.csv") == :example("BH_log.csv")
  expect compare("</>log.csv", "raw/<hole>/log.csv") == :example("raw/x/log.csv")
  expect compare("a.csv", "a.csv") == :example("a.csv")
}

test "fixed text, folders and numbers keep patterns apart" {
  expect compare("out/<hole>.csv", "out/<hole>.png") == :disjoint
  expect compare("out/<hole>.csv", "out/<hole>/log.csv") == :disjoint
  expect compare("core_<#n>.csv", "core_<#n>_clean.csv") == :disjoint
}

test "a repeated blank keeps patterns apart" {
  expect compare("<hole>/<hole>.csv", "BH1/BH2.csv") == :disjoint
  expect compare("<hole>/<hole>.csv", "<site>/<site>_clean.csv") == :disjoint
  expect compare("<hole>_<hole>.csv", "<site>_<site>_clean.csv") == :disjoint
  expect compare("<hole>/<hole>.csv", "<site>/<run>_clean.csv") == :example("x_clean/x_clean.csv")
}

test "two scripts' blanks are separate, even if they have the same name" {
  expect compare("<hole>.csv", "<hole>_clean.csv") == :example("x_clean.csv")
}

test "a pair that's too hard to decide may overlap" {
  // One's size is always even and the other's odd, but the search doesn't count.
  (a, b) = (pattern("<x><y><x><x><y><x>"), pattern("<z><w><w>a<z><z><z>"))
  expect between(a, b) == :undecided and is_possible(a, b)
}

// A small world, in which patterns often overlap and blanks are often repeated.
table Token | notation: Str {
  letter    | "a"
  digit     | "1"
  slash     | "/"
  first     | "<x>"
  second    | "<y>"
  number    | "<#n>"
  character | "<?>"
  wildcard  | "<*>"
  folders   | "</>"
}

type Tokens = List<Token> where it.size <= 5

fn from_tokens(tokens: [Token]) -> Pattern { pattern(tokens.map(token => token.notation).join("")) }

fn names_up_to(size: Size, alphabet: Str = "a1/") -> List<List<Char>> {
  if size == 0 { return [[]] }
  var names: List<List<Char>> = [[]]
  for name in names_up_to(size - 1, alphabet) {
    for char in alphabet.chars { names.push(name + [char]) }
  }

  names
}

fn agrees_with_matching(a: Pattern, b: Pattern, names: [List<Char>]) -> Bool {
  match between(a, b) {
    :disjoint => not names.any(name => a.matches(name) and b.matches(name))
    :example(name) => a.matches(name.char_list()) and b.matches(name.char_list())
    :undecided => [a, b].any(
      each => each.pieces.any(
        piece => piece is :blank(_) and each.pieces.count(other => other == piece) > 2
      )
    )
  }
}

test "the answer agrees with trying every short name" (a: Tokens, b: Tokens) {
  expect agrees_with_matching(from_tokens(a), from_tokens(b), names_up_to(6))
}

test "so does the answer for every pair of up to three tokens and up to two" {
  var all: List<List<Token>> = [[]]
  for _ in 0..3 {
    all = [[]] + all.flat_map(start => Token.all.map(token => start + [token]))
  }

  names = names_up_to(5)
  for short in all.filter(tokens => tokens.size <= 2).map(tokens => from_tokens(tokens)) {
    fitting = names.filter(name => short.matches(name))
    for tokens in all {
      expect agrees_with_matching(from_tokens(tokens), short, fitting)
    }
  }
}

fn narrowed(input: Str, output: Str, wanted: Str) -> List<Text>? {
  forms = try narrow(pattern(input), pattern(output), pattern(wanted))
  forms.map(form => form.text()).sorted()
}

test "a wanted output fills in the blanks that its input shares" {
  expect narrowed("raw/<hole>/<run>.csv", "plots/<hole>.png", "plots/BH7.png")
    == [`raw/BH7/{run}.csv`]
  expect narrowed("raw/<hole>/<#n>", "clean/<hole>/<#n>", "clean/BH7/<n>") == [`raw/BH7/{#n}`]
  expect narrowed("raw/<hole>.csv", "plots/<hole>.png", "maps/BH7.png") == []
}

test "a name that can be split in two ways gives both inputs" {
  expect narrowed("raw/<hole>", "<hole>_<depth>", "BH_7_20") == ["raw/BH", "raw/BH_7"]
}

test "narrowing keeps every input that goes with a wanted output" (
  input: Tokens,
  output: Tokens,
  wanted: Tokens,
) {
  (reads, writes, goal) = (
    from_tokens(input.first_items(2)),
    from_tokens(output.first_items(3)),
    from_tokens(wanted.first_items(3)),
  )
  forms = narrow(reads, writes, goal) else return

  // Joined like this, the input and the output share their blanks.
  both = Pattern { pieces: reads.pieces + [:fixed('\n')] + writes.pieces }
  outputs = names_up_to(4).filter(name => goal.matches(name) and writes.matches(name))
  for name in names_up_to(3) {
    if outputs.any(made => both.matches(name + ['\n'] + made)) {
      expect forms.any(form => form.matches(name))
    }

    if forms.any(form => form.matches(name)) { expect reads.matches(name) }
  }
}

// Each way to spell the name, with the texts of the blanks x and y that it settles.
fn ways(notation: Str, name: Str) -> List<Text> {
  found = values(pattern("<x><y>").blanks(), pattern(notation), pattern(name))
  found.map(way => pattern("<x>,<y>").filled(way).text()).sorted()
}

test "a name gives the texts of a pattern's blanks, in each way that it can be split" {
  expect ways("raw/<x>/<x>_<z>", "raw/BH_1/BH_1_a") == [`BH_1,{y}`]
  expect ways("<x>_<y>", "BH_1_a") == ["BH,1_a", "BH_1,a"]
  expect ways("raw/<x>", "clean/BH1") == []
}

test "what's open in the name settles no blank" {
  expect ways("<x>_<y>", "BH1_<part>") == [`BH1,{y}`]
  expect ways("<x>.csv", "BH<*>.csv") == [`{x},{y}`]
  expect ways("<x>_<y>", "BH<part>") == [`{x},{y}`]
  expect ways("<x>/<y>.csv", "BH1/<part>") == [`BH1,{y}`]
}

test "no name that fits two patterns is missed for its ending" {
  starts = ["", "1", "1.", "1.1", ".", "<x>", "<*>", "<#n>", "<?>.", "<x>.1", "</><x>", "<x><.>1"]
  all = starts.flat_map(start => [pattern(start), pattern(start + "<.>")].list())
  names = names_up_to(5, "a1./")
  for a in all {
    fitting = names.filter(name => a.fits(name))
    for b in all {
      match between(a, b) {
        :example(name) => expect a.matches(name.char_list()) and b.matches(name.char_list())
        else => expect not fitting.any(name => b.fits(name))
      }
    }
  }
}

test "a name is only split from its ending at the last dot" {
  expect ways("<x><.>", "BH1.5.csv") == [`BH1.5,{y}`]
  expect ways("<x><.>", each("BH1", "BH1<.>")) == [`BH1,{y}`]
  expect narrowed("depth/<x>", "clean/<x><.>", each("clean/BH1.csv", "clean/BH1<.e>"))
    == ["depth/BH1"]
  expect narrowed("raw/<x><.*>", "clean/<x>.csv", "clean/BH1.csv") == [`raw/BH1{.*}`]
  expect narrowed("field/<x>.dat", "raw/<x>.csv", "raw/BH1<.>") == ["field/BH1.dat"]
}
