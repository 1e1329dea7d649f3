import ./notation { pattern }

table Word | text: Str {
  a        | "a"
  b        | "b"
  accented | "ø"
  slash    | "/"
}

fn spelled(words: [Word]) -> Text { words.map(word => word.text).join("") }

test "finds the same files as trying every one" (
  names: List<List<Word>>,
  start: List<Word>,
  end: List<Word>,
) {
  listing = Listing.new(Set.of(names.map(name => spelled(name))).keys())
  blank = each("", "<x>", "<*>", "</>")
  wanted = pattern("{spelled(start.first_items(2))}{blank}{spelled(end.first_items(1))}")
  expect listing.matching(wanted).map(file => listing.names[file])
    == listing.names.filter(name => wanted.matches(name.char_list()))
}
