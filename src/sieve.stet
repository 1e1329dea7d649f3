// The tests by which a script chooses among the names that it finds.
part proofs/sifting

import unicode
import ./overlap
import ./patterns { Alphabet, Blank, Filling, Pattern, Piece, base_of, is_spelled, spells }

// Whether a name, with or without its folders, has to have a shape or mustn't.
pub data Test { shape: Pattern, ignores_case: Bool, has_folders: Bool = false, holds: Bool }

fn Test.subject(self, name: [Char]) -> [Char] {
  if @has_folders { name } else { base_of(name) }
}

// A name gets through if it passes all the tests of any one way, and isn't barred.
pub data Sieve {
  ways: List<List<Test>> = [[]],
  barred: List<List<Char>> = [],  // for a write, the stated originals that it would otherwise fit
}

spec fn Test.is_passed_by(self, base: [Char]) -> Bool {
  if @ignores_case {
    in_lower_case(@shape).has_name(lower_name(base)) == @holds
  } else {
    @shape.has_name(base) == @holds
  }
}

pub spec fn Sieve.lets_through(self, name: [Char]) -> Bool {
  not @barred.has(name) and any way in @ways {
    every each in way { each.is_passed_by(each.subject(name)) }
  }
}

pub fn Sieve.skips_nothing(self) -> Bool {
  claim if result {
    every name: List<Char> { @lets_through(name) }
  }

  @barred.is_empty() and @ways.any(way => way.is_empty())
}

fn lower(char: Char) -> Char {
  claim every alphabet: Alphabet {
    if alphabet.has(char) { alphabet.has(result) }
  }

  claim if char == '/' or char == '.' { result == char }

  // No other character's lower case is a slash or a dot, but the library doesn't promise that.
  small = unicode.lower_char(char)
  if small is '/' | '.' { char } else { small }
}

fn lower_piece(piece: Piece) -> Piece {
  if piece is :fixed(char) { :fixed(lower(char)) } else { piece }
}

fn lowered(pattern: Pattern) -> Pattern {
  claim result == in_lower_case(pattern)

  Pattern { pieces: pattern.pieces.map(piece => lower_piece(piece)) }
}

fn Test.passes(self, base: [Char]) -> Bool {
  claim result == @is_passed_by(base)

  if not @ignores_case { return @shape.fits(base) == @holds }
  lowered(@shape).fits(base.map(char => lower(char))) == @holds
}

pub fn Sieve.passes(self, name: [Char]) -> Bool {
  claim result == @lets_through(name)

  not @barred.has(name) and @ways.any(way => way.all(each => each.passes(each.subject(name))))
}

// Whether the blank may stand for whatever text the pieces do.
fn takes(blank: Blank, pieces: [Piece]) -> Bool {
  has_right_extent = match blank.extent {
    :one => pieces.size == 1
      and (pieces[0] is :fixed(_) or (pieces[0] is :blank(inner) and inner.extent is :one))
    :one_or_more => pieces.any(piece => not may_be_empty(piece))
    :zero_or_more => true
    :folders | :ending => false
  }

  has_right_extent and pieces.all(piece => is_within(piece, blank.alphabet))
}

fn may_be_empty(piece: Piece) -> Bool {
  piece is :blank(blank) and blank.extent is not :one | :one_or_more
}

fn is_within(piece: Piece, alphabet: Alphabet) -> Bool {
  match piece {
    :fixed(char) => alphabet.has(char)
    :blank(blank) => overlap.narrower(blank.alphabet, alphabet) == blank.alphabet
  }
}

// Whether the pieces plainly have the shape, whatever their blanks stand for.
fn always_have(pieces: [Piece], shape: [Piece]) -> Bool {
  claim if result { has_only(shape, pieces) }

  first = shape.first() else return pieces.is_empty()
  match first {
    :fixed(_) => pieces.first() == first and always_have(pieces[1..], shape[1..])
    :blank(blank) => {
      if shape[1..].has(first) { return false }
      for size in 0..pieces.size + 1 {
        if takes(blank, pieces[..size]) and always_have(pieces[size..], shape[1..]) {
          proof after_a_blank(shape, pieces, blank, size)
          return true
        }
      }

      false
    }
  }
}

// Whether any of the names of `base` may have the shape, or may lack it if `holds` is false.
fn may_go(shape: Pattern, base: Pattern, holds: Bool) -> Bool {
  claim every name: List<Char> {
    if is_spelled(base.pieces, name) and shape.has_name(name) == holds { result }
  }

  if base.exact_name() is some(name) { return shape.fits(name) == holds }
  if holds { return overlap.may_spell_alike(shape, base) }
  shape.ending() is not none or not always_have(base.pieces, shape.pieces)
}

fn Test.may_pass(self, base: Pattern) -> Bool {
  claim every name: List<Char> {
    if is_spelled(base.pieces, name) and @is_passed_by(name) { result }
  }

  if not @ignores_case { return may_go(@shape, base, @holds) }
  proof lowering(base)
  may_go(lowered(@shape), lowered(base), @holds)
}

// Whether any of the pattern's names may get through.
pub fn Sieve.may_pass(self, pattern: Pattern) -> Bool {
  // **A script's tests never rule out a name that passes them.**
  claim every name: List<Char> {
    if is_spelled(pattern.pieces, name) and @lets_through(name) { result }
  }

  if @skips_nothing() { return true }
  if pattern.exact_name() is some(name) and @barred.has(name) { return false }
  base = pattern.base_name()
  @ways.any(way => way.all(each => {
    if each.has_folders { return each.may_pass(pattern) }
    each.may_pass(base else return true)
  }))
}
