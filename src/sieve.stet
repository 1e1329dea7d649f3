// The tests by which a script chooses among the names that it finds.
import unicode
import ./overlap
import ./patterns { Pattern, Piece }

// Whether a name, without its folders, has to have a shape or mustn't.
pub data Test { shape: Pattern, ignores_case: Bool, holds: Bool }

// A name gets through if it passes all the tests of any one way.
pub data Sieve { ways: List<List<Test>> = [[]] }

pub fn Sieve.skips_nothing(self) -> Bool { @ways.any(way => way.is_empty()) }

fn lowered(pattern: Pattern) -> Pattern {
  pieces = pattern.pieces.map(piece => {
    if piece is :fixed(char) { Piece.fixed(unicode.lower_char(char)) } else { piece }
  })

  Pattern { pieces }
}

fn may_go(shape: Pattern, name: Pattern, holds: Bool) -> Bool {
  if holds and not name.is_exact() { return overlap.is_possible(shape, name) }
  shape.fits(name.sample().char_list()) == holds
}

// Whether any of the pattern's names may get through.
pub fn Sieve.may_pass(self, pattern: Pattern) -> Bool {
  @ways.any(way => way.all(each => {
    name = pattern.base_name()
    if each.ignores_case {
      return may_go(lowered(each.shape), lowered(name), each.holds)
    }

    may_go(each.shape, name, each.holds)
  }))
}
