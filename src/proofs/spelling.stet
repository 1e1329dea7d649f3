// What a name must be like, if some pieces spell it.
part of patterns

import unicode

// The size of the text that the pieces stand for.
pub spec fn width(pieces: [Piece], filling: Filling) -> Int {
  claim result >= 0

  first = pieces.first() else return 0
  size = match first {
    :fixed(_) => 1
    :blank(blank) => if filling.get(blank) is some(text) { text.size } else { 0 }
  }

  size + width(pieces[1..], filling)
}

pub proof fn cutting(pieces: [Piece], filling: Filling, name: [Char], at: Int) {
  require spells(pieces, filling, name), 0 <= at <= pieces.size

  spec cut = width(pieces[..at], filling)
  claim cut <= name.size
    and spells(pieces[..at], filling, name[..cut])
    and spells(pieces[at..], filling, name[cut..])

  if at == 0 { return }
  size = width(pieces[..1], filling)
  cutting(pieces[1..], filling, name[size..], at - 1)
}

proof fn beginning_fixed(pieces: [Piece], filling: Filling, name: [Char], size: Int) {
  require spells(pieces, filling, name), 0 <= size <= pieces.size
  require every at in 0..size { pieces[at] is :fixed(_) }
  claim size <= name.size and every at in 0..size { pieces[at] == :fixed(name[at]) }
  claim if size == pieces.size { size == name.size }

  if size > 0 { beginning_fixed(pieces[1..], filling, name[1..], size - 1) }
}

proof fn ending_fixed(pieces: [Piece], filling: Filling, name: [Char], size: Int) {
  require spells(pieces, filling, name), 0 < size <= pieces.size
  require every at in pieces.size - size..pieces.size { pieces[at] is :fixed(_) }
  claim size <= name.size and pieces[pieces.size - size] == :fixed(name[name.size - size])

  at = pieces.size - size
  cutting(pieces, filling, name, at)
  beginning_fixed(pieces[at..], filling, name[width(pieces[..at], filling)..], size)
}

pub proof fn fixed_from_start(pieces: [Piece], at: Int, char: Char) {
  require 0 <= at < pieces.size, pieces[at] == :fixed(char)
  require every before in 0..at { pieces[before] is :fixed(_) }
  claim every name: List<Char> {
    if is_spelled(pieces, name) { name.get(at) == char }
  }
}

pub proof fn fixed_from_end(pieces: [Piece], back: Int, char: Char) {
  require 0 < back <= pieces.size, pieces[pieces.size - back] == :fixed(char)
  require every after in pieces.size - back + 1..pieces.size { pieces[after] is :fixed(_) }
  claim every name: List<Char> {
    if is_spelled(pieces, name) { name.get(name.size - back) == char }
  } by {
    prove every filling: Filling {
      if spells(pieces, filling, name) { name.get(name.size - back) == char }
    } by {
      ending_fixed(pieces, filling, name, back)
    }
  }
}

pub proof fn lacking_slashes(pieces: [Piece], filling: Filling, name: [Char]) {
  require spells(pieces, filling, name), every piece in pieces { not piece.may_hold_slash() }
  claim every char in name { char != '/' }

  if pieces.size == 0 { return }
  size = width(pieces[..1], filling)
  lacking_slashes(pieces[1..], filling, name[size..])
}

// Whether the name's only dot is the one that starts it, as in raw/.keep.
pub spec fn is_only_an_ending(name: [Char]) -> Bool { base_of(name).find_last('.') == 0 }

pub proof fn having_a_dot(pattern: Pattern, filling: Filling, name: [Char]) {
  require spells(pattern.pieces, filling, name), pattern.has_dot(), not is_only_an_ending(name)
  claim ending_of(name).size > 0

  if pattern.pieces.find_last(:fixed('.')) is some(at) {
    cutting(pattern.pieces, filling, name, at)
    cut = width(pattern.pieces[..at], filling)
    lacking_slashes(pattern.pieces[at..], filling, name[cut..])
  }
}

pub proof fn having_no_dot(pattern: Pattern, filling: Filling, name: [Char]) {
  require spells(pattern.pieces, filling, name), pattern.is_exact(), not pattern.has_dot()
  claim ending_of(name).size == 0

  beginning_fixed(pattern.pieces, filling, name, pattern.pieces.size)
}

spec fn are_exactly(pieces: [Piece], name: [Char]) -> Bool {
  pieces.size == name.size and every at in 0..name.size { pieces[at] == :fixed(name[at]) }
}

proof fn being_exact(pieces: [Piece], only: [Char]) {
  require are_exactly(pieces, only)
  claim every name: List<Char> {
    if is_spelled(pieces, name) { name == only }
  } by {
    prove every filling: Filling {
      if spells(pieces, filling, name) { name == only }
    } by {
      beginning_fixed(pieces, filling, name, pieces.size)
    }
  }
}

spec fn ends_folder(pieces: [Piece]) -> Bool {
  last = pieces.last() else return true
  match last {
    :fixed(char) => char == '/'
    :blank(blank) => blank.extent is :folders and ends_folder(pieces[..pieces.size - 1])
  }
}

proof fn ending_a_folder(pieces: [Piece], filling: Filling, name: [Char]) {
  require spells(pieces, filling, name), ends_folder(pieces)
  claim name.size == 0 or name[name.size - 1] == '/'

  if pieces.size == 0 { return }
  at = pieces.size - 1
  cutting(pieces, filling, name, at)
  cut = width(pieces[..at], filling)
  if pieces[at] is :blank(_) { ending_a_folder(pieces[..at], filling, name[..cut]) }
}

proof fn dropping_folders(pieces: [Piece], at: Int) {
  require 0 <= at <= pieces.size, ends_folder(pieces[..at])
  require every piece in pieces[at..] { not piece.may_hold_slash() }
  claim every name: List<Char> {
    if is_spelled(pieces, name) { is_spelled(pieces[at..], base_of(name)) }
  } by {
    prove every filling: Filling {
      if spells(pieces, filling, name) { is_spelled(pieces[at..], base_of(name)) }
    } by {
      cutting(pieces, filling, name, at)
      cut = width(pieces[..at], filling)
      ending_a_folder(pieces[..at], filling, name[..cut])
      lacking_slashes(pieces[at..], filling, name[cut..])
    }
  }
}

proof fn spelling_exactly(pieces: [Piece], only: [Char]) {
  require are_exactly(pieces, only)
  claim spells(pieces, Filling(), only)

  if pieces.size > 0 { spelling_exactly(pieces[1..], only[1..]) }
}

pub spec fn encoded(name: [Char]) -> [u8] { name.flat_map(char => utf8_of(Int(char))) }

pub proof fn encoding_back(text: Str) {
  claim encoded(text.chars.remaining()) == text.bytes

  unicode.utf8_round_trips_text(text.bytes)
  encoding_alike(text.chars.remaining())
  prove text.char_list().map(char => Int(char)) == utf8_chars(text)
}

proof fn encoding_alike(name: [Char]) {
  claim encoded(name) == unicode.utf8_of_chars(name.map(char => Int(char)))
}

proof fn starting_with(pieces: [Piece], start: [Char]) {
  require start.size <= pieces.size, are_exactly(pieces[..start.size], start)
  claim every name: List<Char> {
    if is_spelled(pieces, name) {
      encoded(start).is_prefix_of(encoded(name))
        and (if start.size == pieces.size { name == start })
    }
  } by {
    prove every filling: Filling {
      if spells(pieces, filling, name) {
        start.is_prefix_of(name) and (if start.size == pieces.size { name == start })
      }
    } by {
      beginning_fixed(pieces, filling, name, start.size)
    }
  }
}
