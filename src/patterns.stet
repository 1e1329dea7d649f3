// File names with blanks in them, such as raw/{hole}/{hole}.csv, and the names that they stand for.
part proofs/spelling

// The characters that may fill a blank. Each alphabet includes the ones before it, except that a
// number may have a dot.
pub type Alphabet = integer | number | dotless | name | path

// How much text may fill a blank. `folders` is either nothing, or text that ends with a slash.
// `ending` is either nothing, or a dot and then text with no other.
pub type Extent = one | one_or_more | zero_or_more | folders | ending

// Blanks that are equal are the same blank, and stand for the same text.
pub data Blank { name: Text, alphabet: Alphabet, extent: Extent }

pub type Piece = fixed(Char) | blank(Blank)
pub data Pattern { pieces: List<Piece> }

// The text that each blank stands for.
pub type Filling = SpecMap<Blank, List<Char>>

// Stands for text that isn't known yet. No real name has this character, and any blank takes it.
pub const open_text: Char = '\0'

pub fn Alphabet.has(self, char: Char) -> Bool {
  match self {
    :integer => char is '0'..='9' | '-' or char == open_text
    :number => char is '0'..='9' | '-' | '.' or char == open_text
    :dotless => char != '/' and char != '.'
    :name => char != '/'
    :path => true
  }
}

pub fn Blank.accepts(self, text: [Char]) -> Bool {
  has_right_extent = match @extent {
    :one => text.size == 1
    :one_or_more => text.size >= 1
    :zero_or_more => true
    :folders => text.is_empty() or text[text.size - 1] == '/'
    :ending =>
      text.is_empty() or (text[0] == '.' and text[1..].all(char => Alphabet.dotless.has(char)))
  }

  has_right_extent and text.all(char => @alphabet.has(char))
}

// Whether the pieces read as `name`, once each blank is replaced by its one text in `filling`.
pub spec fn spells(pieces: [Piece], filling: Filling, name: [Char]) -> Bool {
  first = pieces.first() else return name.size == 0
  match first {
    :fixed(char) => name.size > 0 and name[0] == char and spells(pieces[1..], filling, name[1..])
    :blank(blank) => filling.get(blank) is some(text)
      and text.size <= name.size
      and name[..text.size] == text
      and blank.accepts(text)
      and spells(pieces[1..], filling, name[text.size..])
  }
}

pub spec fn is_spelled(pieces: [Piece], name: [Char]) -> Bool {
  any filling: Filling { spells(pieces, filling, name) }
}

spec fn includes(larger: Filling, smaller: Map<Blank, List<Char>>) -> Bool {
  every blank: Blank {
    if smaller.has(blank) { larger.get(blank) == smaller.get(blank) }
  }
}

// Adds to `filling` until the pieces spell `name`, or leaves it as it was and returns false.
fn fill(pieces: [Piece], name: [Char], edit filling: Map<Blank, List<Char>>) -> Bool {
  claim if result {
    includes(SpecMap.of(filling), old filling) and spells(pieces, SpecMap.of(filling), name)
  }

  claim if not result {
    every blank: Blank { filling.get(blank) == (old filling).get(blank) }
  }

  claim every other: Filling {
    if includes(other, old filling) and spells(pieces, other, name) { result }
  }

  first = pieces.first() else return name.is_empty()
  rest = pieces[1..]
  match first {
    :fixed(char) => name.first() == char and fill(rest, name[1..], edit filling)
    :blank(blank) => {
      if filling.get(blank) is some(text) {
        size = text.size
        return name.starts_with(text)
          and blank.accepts(text)
          and fill(rest, name[size..], edit filling)
      }

      for size in 0..name.size + 1 {
        invariant every each: Blank { filling.get(each) == (old filling).get(each) }
        invariant every other: Filling {
          if includes(other, old filling) and spells(pieces, other, name) {
            other.get(blank) is some(text) and text.size >= size
          }
        }

        if size > 0 and not blank.alphabet.has(name[size - 1]) { return false }
        if rest.first() is some(:fixed(next)) and name.get(size) != next { continue }
        if not blank.accepts(name[..size]) { continue }
        filling[blank] = copy name[..size]
        if fill(rest, name[size..], edit filling) { return true }
        filling.swap_remove(blank)
      }

      false
    }
  }
}

proof fn drop_last(pieces: [Piece], filling: Filling, name: [Char], char: Char) {
  require pieces.last() == :fixed(char)
  claim if spells(pieces, filling, name) {
    name.last() == char and spells(pieces[..pieces.size - 1], filling, name[..name.size - 1])
  }

  if pieces.size == 1 or not spells(pieces, filling, name) { return }
  size = match pieces[0] {
    :fixed(_) => 1
    :blank(blank) => filling[blank].size
  }

  drop_last(pieces[1..], filling, name[size..], char)
}

// A quick test of the fixed ending, which rules out most names before any blank is tried.
fn has_ending(pieces: [Piece], name: [Char]) -> Bool {
  claim every filling: Filling {
    if spells(pieces, filling, name) { result }
  }

  some(:fixed(char)) = pieces.last() else return true
  prove every filling: Filling {
    if spells(pieces, filling, name) {
      name.last() == char and spells(pieces[..pieces.size - 1], filling, name[..name.size - 1])
    }
  } by {
    drop_last(pieces, filling, name, char)
  }

  name.last() == char and has_ending(pieces[..pieces.size - 1], name[..name.size - 1])
}

// Where in the name a piece may end, given a flag for each place where it may start.
fn ends_of(piece: Piece, name: [Char], starts: [Bool]) -> List<Bool> {
  require starts.size == name.size + 1
  claim result.size == starts.size
  claim every start in 0..name.size {
    if starts[start] and piece == :fixed(name[start]) { result[start + 1] }
  }

  claim if piece is :blank(blank) {
    every start in 0..starts.size {
      every end in start..starts.size {
        if starts[start] and blank.accepts(name[start..end]) { result[end] }
      }
    }
  }

  match piece {
    :fixed(char) =>
      List.filled_by(starts.size, end => end > 0 and starts[end - 1] and name[end - 1] == char)
    :blank(blank) => List.filled_by(starts.size, end => can_end_at(blank, name, starts, end))
  }
}

fn can_end_at(blank: Blank, name: [Char], starts: [Bool], end: Size) -> Bool {
  require end <= name.size < starts.size
  claim every start in 0..end + 1 {
    if starts[start] and blank.accepts(name[start..end]) { result }
  }

  for start in reverse 0..end + 1 {
    if starts[start] and blank.accepts(name[start..end]) { return true }
  }

  false
}

// Whether the name would match if no blank were repeated. Without this test, a row of blanks such
// as {year}{month}{day}{hour} would be tried in every split of a name that can't match.
fn may_match(pieces: [Piece], name: [Char], starts: [Bool]) -> Bool {
  require starts.size == name.size + 1
  claim every filling: Filling {
    every start in 0..starts.size {
      if starts[start] and spells(pieces, filling, name[start..]) { result }
    }
  }

  first = pieces.first() else return starts[name.size]
  may_match(pieces[1..], name, ends_of(first, name, starts))
}

// Whether the name can be spelled with one text for each blank, starting from those in `filling`.
fn can_spell(pieces: [Piece], name: [Char], take filling: Map<Blank, List<Char>>) -> Bool {
  claim result
    == any whole: Filling { includes(whole, old filling) and spells(pieces, whole, name) }

  has_ending(pieces, name)
    and may_match(pieces, name, List.filled_by(name.size + 1, at => at == 0))
    and fill(pieces, name, edit filling)
}

pub fn Pattern.matches(self, name: [Char]) -> Bool {
  // **One text for each blank.** A name matches exactly if it can be spelled with a single text for
  // each blank, however often that blank appears.
  claim result == any filling: Filling { spells(@pieces, filling, name) }

  can_spell(@pieces, name, Map())
}

pub fn Piece.may_hold_slash(self) -> Bool {
  match self {
    :fixed(char) => char == '/'
    :blank(blank) => blank.alphabet is :path
  }
}

// The pattern's folders, up to and with the last slash.
pub fn Pattern.folder(self) -> [Piece] {
  @pieces[..(@pieces.find_last_where(piece => piece.may_hold_slash()) else -1) + 1]
}

// Whether the pieces are sure to stand for nothing, or for text that ends with a slash.
fn is_whole_folder(pieces: [Piece]) -> Bool {
  claim result == ends_folder(pieces)

  last = pieces.last() else return true
  match last {
    :fixed(char) => char == '/'
    :blank(blank) => blank.extent is :folders and is_whole_folder(pieces[..pieces.size - 1])
  }
}

// What follows the last of the pattern's folders. It's none for out_{folder/}a.csv, where that
// depends on whether there are any.
pub fn Pattern.base_name(self) -> Pattern? {
  claim if result is some(base) {
    every name: List<Char> {
      if is_spelled(@pieces, name) { is_spelled(base.pieces, base_of(name)) }
    }
  }

  folder = @folder()
  if not is_whole_folder(folder) { return none }
  proof dropping_folders(@pieces, folder.size)
  Pattern { pieces: copy @pieces[folder.size..] }
}

// The pattern's one name, if it has no blanks.
pub fn Pattern.exact_name(self) -> List<Char>? {
  claim if result is some(only) { @is_exact() and @has_name(only) }
  claim if result is some(only) {
    every name: List<Char> {
      if is_spelled(@pieces, name) { name == only }
    }
  }

  var only = List<Char>()
  for piece in @pieces {
    :fixed(char) = piece else return none
    only.push(char)
  }

  proof being_exact(@pieces, only)
  prove @reads_as(Filling(), only) by { spelling_exactly(@pieces, only) }
  only
}

// The blank that the pattern ends with, if it stands for a name's ending.
pub fn Pattern.ending(self) -> Blank? {
  if @pieces.last() is some(:blank(blank)) and blank.extent is :ending { blank } else { none }
}

// Whether another blank for an ending has only blanks after it, so that it may come to be the last.
pub spec fn Pattern.has_loose_ending(self) -> Bool {
  any at in 0..@pieces.size - 1 {
    @pieces[at] is :blank(blank)
      and blank.extent is :ending
      and every later in at + 1..@pieces.size { @pieces[later] is :blank(_) }
  }
}

// Whether a blank for an ending is anywhere but last.
pub fn Pattern.has_inner_ending(self) -> Bool {
  claim if @has_loose_ending() { result }

  @pieces.find_where(piece => piece is :blank(blank) and blank.extent is :ending) is some(at)
    and at < @pieces.size - 1
}

// Whether it has a dot after its folders, and something before that dot. As in Python, a dot that
// starts a name doesn't start its ending.
pub fn Pattern.has_dot(self) -> Bool {
  @pieces.find_last(:fixed('.')) is some(at) and at > @folder().size
}

// What follows a name's last slash.
pub fn base_of(name: [Char]) -> [Char] { name[(name.find_last('/') else -1) + 1..] }

// A name's last dot and what follows, or nothing.
pub fn ending_of(name: [Char]) -> [Char] {
  base = base_of(name)
  if base.find_last('.') is some(at) and at > 0 { base[at..] } else { base[base.size..] }
}

// Whether the filling spells the name, with the name's own ending in a blank that's for one.
pub spec fn Pattern.reads_as(self, filling: Filling, name: [Char]) -> Bool {
  spells(@pieces, filling, name)
    and (if @ending() is some(blank) {
      filling.get(blank) is some(text) and text == ending_of(name)
    })
}

pub spec fn Pattern.has_name(self, name: [Char]) -> Bool {
  any filling: Filling { @reads_as(filling, name) }
}

// Whether it's one of the pattern's names. So raw/BH1.5 is no file of borehole BH1.5's, though
// raw/BH1.5.csv is.
pub fn Pattern.fits(self, name: [Char]) -> Bool {
  claim result == @has_name(name)

  var filling = Map<Blank, List<Char>>()
  if @ending() is some(blank) { filling[blank] = copy ending_of(name) }
  can_spell(@pieces, name, filling)
}

// A pattern with no blanks.
pub fn Pattern.exact(name: [Char]) -> Pattern {
  claim result.has_name(name)

  pattern = Pattern { pieces: name.map(char => Piece.fixed(char)) }
  prove pattern.reads_as(Filling(), name) by { spelling_exactly(pattern.pieces, name) }
  pattern
}

pub fn Pattern.text(self) -> Text {
  var text = ""
  for piece in @pieces {
    match piece {
      :fixed(char) => text.push_char(char)
      :blank(blank) =>
        text.add(if blank.extent is :folders { "\{{blank.name}/}" } else { "\{{blank.name}}" })
    }
  }

  text
}

// A name that fits the pattern. Another pattern only matches it by leaving as much open.
pub fn Pattern.sample(self) -> Text {
  var name = ""
  for piece in @pieces {
    if piece is :blank(blank) and blank.extent is :ending { name.push('.') }
    name.push_char(if piece is :fixed(char) { char } else { open_text })
    if piece is :blank(blank) and blank.extent is :folders { name.push('/') }
  }

  name
}

// The text before the first blank.
pub fn Pattern.fixed_start(self) -> Text {
  claim every name: List<Char> {
    if is_spelled(@pieces, name) {
      result.bytes.is_prefix_of(encoded(name))
        and (if @is_exact() { result.bytes == encoded(name) })
    }
  }

  var text = ""
  spec var chars = List<Char>()
  for at, piece in @pieces {
    invariant are_exactly(@pieces[..at], chars) and text.bytes == encoded(chars)

    :fixed(char) = piece else break
    text.push_char(char)
    spec chars = chars + [char]
  }

  proof starting_with(@pieces, chars)
  text
}

pub fn Pattern.fixed_size(self) -> Size { @pieces.count(piece => piece is :fixed(_)) }

pub fn Pattern.is_exact(self) -> Bool { @pieces.all(piece => piece is :fixed(_)) }

// Whether it's one file's name, with its ending left open.
pub fn Pattern.is_stem(self) -> Bool { @ending() is not none and @fixed_size() == @pieces.size - 1 }

pub fn Pattern.blanks(self) -> List<Blank> {
  Set.of(@pieces.filter_map(piece => if piece is :blank(blank) { blank } else { none })).into_list()
}

pub fn Pattern.has(self, blank: Blank) -> Bool { @pieces.has(:blank(blank)) }

pub fn Pattern.has_only_blanks_of(self, other: Pattern) -> Bool {
  @pieces.all(piece => piece is :fixed(_) or other.pieces.has(piece))
}

pub data Value { blank: Blank, text: List<Char> }

// The pattern with each of these blanks replaced by its text.
pub fn Pattern.filled(self, values: [Value]) -> Pattern {
  pieces = @pieces.flat_map(piece => {
    value = values.first_where(each => piece == :blank(each.blank)) else return [piece]
    Pattern.exact(value.text).pieces
  })

  Pattern { pieces }
}
