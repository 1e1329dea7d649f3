// Writes patterns briefly, for tests.
import ./patterns { Blank, Pattern, Piece }

// Reads a pattern such as raw/<hole>.csv. A blank's first character may give its kind: # for a
// number, ? for one character, * for a wildcard, / for folders and . for an ending.
pub fn pattern(notation: Str) -> Pattern {
  var pieces = List<Piece>()
  for section in notation.split('<') {
    (before, after) = section.cut('>')
    if after is not none { pieces.push(:blank(blank(before))) }
    for char in (after else before).chars { pieces.push(:fixed(char)) }
  }

  Pattern { pieces }
}

fn blank(name: Str) -> Blank {
  match name[0] {
    '#' => Blank { name, alphabet: :number, extent: :one_or_more }
    '?' => Blank { name, alphabet: :name, extent: :one }
    '*' => Blank { name, alphabet: :name, extent: :zero_or_more }
    '/' => Blank { name, alphabet: :path, extent: :folders }
    '.' => Blank { name, alphabet: :name, extent: :ending }
    else => Blank { name, alphabet: :name, extent: :one_or_more }
  }
}
