import ./notation { pattern }

fn is_match(notation: Str, name: Str) -> Bool { pattern(notation).matches(name.char_list()) }

test "a repeated blank stands for the same text each time" {
  expect is_match("raw/<hole>/<hole>.csv", "raw/BH07/BH07.csv")
  expect not is_match("raw/<hole>/<hole>.csv", "raw/BH07/BH08.csv")
  expect is_match("raw/<hole>/<run>.csv", "raw/BH07/BH08.csv")
}

test "a blank may hold the text that follows it" {
  expect is_match("<hole>_<depth>/<hole>.csv", "BH_07_120/BH_07.csv")
  expect not is_match("<hole>_<depth>/<hole>.csv", "BH_07_120/BH_07_120.csv")
}

test "an ordinary blank isn't empty, and stays in one folder" {
  expect not is_match("raw/<hole>.csv", "raw/.csv")
  expect not is_match("raw/<hole>.csv", "raw/old/BH07.csv")
}

test "a number holds digits, a sign and a point" {
  expect is_match("core_<#n>.csv", each("core_007.csv", "core_-1.5.csv"))
  expect not is_match("core_<#n>.csv", each("core_007_clean.csv", "core_.csv"))
}

test "wildcards act as a glob's do" {
  expect is_match("BH<*>.csv", each("BH.csv", "BH07.csv"))
  expect is_match("BH<?>.csv", "BHø.csv") and not is_match("BH<?>.csv", "BH07.csv")
  expect is_match("raw/</>log.csv", each("raw/log.csv", "raw/a/b/log.csv"))
  expect not is_match("raw/</>log.csv", "raw/catalog.csv")
}

test "a name with no blanks matches only itself" (name: List<Char>, other: List<Char>) {
  expect Pattern.exact(name).matches(name)
  expect Pattern.exact(name).matches(other) == (name == other)
}

expect pattern("raw/<hole>.csv").text() == `raw/{hole}.csv`

test "a long row of blanks doesn't take forever over a name that can't match" {
  row = "<a><b><c><d><e><f><g><h><i><j><k><l>_<hole>.csv"
  expect not is_match(row, "BH1_" + "x".repeat(200) + ".csv")
  expect is_match(row, "x".repeat(200) + "_BH1.csv")
}

test "an ending starts at the last dot, and a name with no dot has none" {
  (stem, name, is_its_file) = each(
    ("BH1", "BH1.csv", true),
    ("BH1", "BH1", true),
    ("BH1", "BH10.csv", false),
    ("BH1", "BH1.5.csv", false),
    ("BH1.5", "BH1.5.csv", true),
    ("BH1.5", "BH1.5", false),
    (".keep", ".keep", true),
    ("", ".keep", false),
  )

  expect pattern("v1.0/{stem}<.>").fits("v1.0/{name}".char_list()) == is_its_file
}
