// These tests go through the real Python.

// What the first script does, with a line for each access and then for each doubt.
fn describe(sources: [(Str, Str)]) -> List<Text> {
  script = analyze(sources.map(((name, code)) => Source { name, code: copy code.bytes }))[0]
  script.accesses.map(access => "{access.direction.name} {access.pattern.text()}")
    + script.doubts.map(doubt => "? {doubt.message}")
}

fn found(code: Str) -> List<Text> { describe([("script.py", code)]) }

// The pattern of a file name, given as a Python expression in which `hole` and `depth` are unknown.
fn name_of(expression: Str) -> Text {
  lines = found(
    "import os\nfrom pathlib import Path\nhole = input()\ndepth = input()\nopen({expression})"
  )
  lines.map(line => line.trim_prefix("reads ")).join(" or ")
}

test "a mode says whether a file is read or written" {
  expect found(`open("a.csv")`) == ["reads a.csv"]
  mode = each("w", "wb", "a", "x", "w+")
  expect found("open('a.csv', '{mode}')") == ["writes a.csv"]
  expect found(`open(file="a.csv", mode="r+")`) == ["reads a.csv", "writes a.csv"]
  expect found(`open("a.csv", input())`) == ["reads a.csv", "writes a.csv"]
}

test "a variable is followed, and a blank is named after it" {
  expect found(`folder = "raw/"; name = folder + "a.csv"; folder = "old/"; open(name)`)
    == ["reads raw/a.csv"]
  expect name_of(`"raw/" + hole + "/" + hole + ".csv"`) == `raw/{hole}/{hole}.csv`
}

test "a variable that's assigned again is a different blank" {
  expect found(`h = input(); a = "raw/" + h; h = input(); open(a + "/" + h)`)
    == [`reads raw/{h}/{h#2}`]
}

test "a name is spelled one way" {
  expect name_of(each(`"./raw//a.csv"`, `"old/../raw/a.csv"`, `"raw\\a.csv"`)) == "raw/a.csv"
  expect name_of(`"raw/../../a.csv"`) == "../a.csv"
  expect name_of(`"/mnt/./a.csv"`) == "/mnt/a.csv"
}

test "an unknown first folder may be any path, unless its text is used elsewhere too" {
  expect name_of(`hole + "/log.csv"`) == `{hole/}log.csv`
  expect name_of(`hole + "/" + hole + ".csv"`) == `{hole}/{hole}.csv`
}

test "what can't be worked out is reported" {
  expect found(`open(input(), "w")`) == ["? writes a file whose name can't be worked out"]
  expect name_of(`hole + "/" + depth`) == "? reads a file whose name can't be worked out"
  expect found("open(") == ["? can't be parsed: '(' was never closed"]
  expect found("x = " + "1 + ".repeat(100_000) + "1") == ["? is nested too deeply to follow"]
}
