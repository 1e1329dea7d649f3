// Why a line is wrong in itself, if it is.
fn fault_in(lines: Str) -> Text? { Statement(lines.bytes).refusal?.reason }

test "a line has to have one of the forms" {
  expect fault_in(each("retired", "retired  ", "Retired a.py", "retire a.py", "a.py")) == usage
}

test "a name has to be inside the folder" {
  name = each("/a.py", `\a.py`, `D:\a.py`, "D:", "~/a.py", "~", "..", "a/../../a.py")
  expect fault_in("retired {name}") is some(reason) and reason.contains("outside the folder")
}

expect fault_in("retired ~a.py\nretired a..b/#c.py") is none
