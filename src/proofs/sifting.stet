// Why a test of a pattern holds for each of its names.
part of sieve

spec fn lower_name(name: [Char]) -> [Char] { name.map(char => lower(char)) }

spec fn in_lower_case(pattern: Pattern) -> Pattern {
  Pattern { pieces: pattern.pieces.map(piece => lower_piece(piece)) }
}

spec fn lower_filling(pieces: [Piece], filling: Filling) -> Filling {
  claim is_lowered(result, filling, pieces)

  first = pieces.first() else return Filling()
  rest = lower_filling(pieces[1..], filling)
  if first is :blank(blank) and filling.get(blank) is some(text) {
    rest.with_entry(blank, lower_name(text))
  } else {
    rest
  }
}

spec fn is_lowered(small: Filling, filling: Filling, pieces: [Piece]) -> Bool {
  every piece in pieces {
    if piece is :blank(blank) and filling.get(blank) is some(text) {
      small.get(blank) is some(other) and other == lower_name(text)
    }
  }
}

proof fn lowering_text(blank: Blank, text: [Char]) {
  require blank.accepts(text)
  claim blank.accepts(lower_name(text))
}

proof fn lowering_pieces(pieces: [Piece], filling: Filling, name: [Char], small: Filling) {
  require spells(pieces, filling, name), is_lowered(small, filling, pieces)
  claim spells(pieces.map(piece => lower_piece(piece)), small, lower_name(name))

  if pieces.size == 0 { return }
  size = patterns.width(pieces[..1], filling)
  lowering_pieces(pieces[1..], filling, name[size..], small)
  prove pieces.map(piece => lower_piece(piece))[1..] == pieces[1..].map(piece => lower_piece(piece))
  prove lower_name(name)[size..] == lower_name(name[size..])
    and lower_name(name)[..size] == lower_name(name[..size])
  if pieces[0] is :blank(blank) { lowering_text(blank, name[..size]) }
}

proof fn lowering(pattern: Pattern) {
  claim every name: List<Char> {
    if is_spelled(pattern.pieces, name) {
      is_spelled(in_lower_case(pattern).pieces, lower_name(name))
    }
  } by {
    prove every filling: Filling {
      if spells(pattern.pieces, filling, name) {
        is_spelled(in_lower_case(pattern).pieces, lower_name(name))
      }
    } by {
      lowering_pieces(pattern.pieces, filling, name, lower_filling(pattern.pieces, filling))
    }
  }
}

// Whether the shape spells every name that the pieces do.
spec fn has_only(shape: [Piece], pieces: [Piece]) -> Bool {
  every name: List<Char> {
    if is_spelled(pieces, name) { is_spelled(shape, name) }
  }
}

proof fn staying_within(pieces: [Piece], filling: Filling, text: [Char], alphabet: Alphabet) {
  require spells(pieces, filling, text), every piece in pieces { is_within(piece, alphabet) }
  claim every char in text { alphabet.has(char) }
  claim if any piece in pieces { not may_be_empty(piece) } { text.size > 0 }

  if pieces.size == 0 { return }
  size = patterns.width(pieces[..1], filling)
  staying_within(pieces[1..], filling, text[size..], alphabet)
}

proof fn ignoring_a_blank(
  pieces: [Piece],
  filling: Filling,
  name: [Char],
  blank: Blank,
  text: List<Char>,
) {
  require spells(pieces, filling, name), not pieces.has(:blank(blank))
  claim spells(pieces, filling.with_entry(blank, text), name)

  if pieces.size > 0 {
    ignoring_a_blank(
      pieces[1..],
      filling,
      name[patterns.width(pieces[..1], filling)..],
      blank,
      text,
    )
  }
}

proof fn after_a_blank(shape: [Piece], pieces: [Piece], blank: Blank, size: Size) {
  require shape.first() == :blank(blank), not shape[1..].has(:blank(blank)), size <= pieces.size
  require takes(blank, pieces[..size]), has_only(shape[1..], pieces[size..])
  claim has_only(shape, pieces)

  prove every name: List<Char> {
    if is_spelled(pieces, name) { is_spelled(shape, name) }
  } by {
    prove every ours: Filling {
      if spells(pieces, ours, name) { is_spelled(shape, name) }
    } by {
      patterns.cutting(pieces, ours, name, size)
      cut = patterns.width(pieces[..size], ours)
      staying_within(pieces[..size], ours, name[..cut], blank.alphabet)
      prove every theirs: Filling {
        if spells(shape[1..], theirs, name[cut..]) { is_spelled(shape, name) }
      } by {
        ignoring_a_blank(shape[1..], theirs, name[cut..], blank, name[..cut])
      }
    }
  }
}
