// Why a line is wrong in itself, if it is.
fn fault_in(lines: Str) -> Text? { Statement(lines.bytes).refusal?.reason }

test "a line has to have one of the forms" {
  expect fault_in(each("retired", "retired  ", "Retired a.py", "retire a.py", "a.py")) == usage
}

test "a name has to be inside the folder" {
  name = each("/a.py", `\a.py`, `D:\a.py`, "D:", "~/a.py", "~", "..", "a/../../a.py")
  expect fault_in("retired {name}") is some(reason) and reason.contains("outside the folder")
}

expect fault_in("retired ~a.py\nretired a..b/#c.py") is none

test "a script runs from one folder" {
  expect fault_in(each("runs-from a.py", "runs-from a.py =", "runs-from = a")) == usage
  expect fault_in("runs-from a.py = a\nruns-from ./a.py=a/") is none
  expect fault_in("runs-from a.py = .\nruns-from a.py = a") == "a.py already has the folder ."
  expect Statement("runs-from n=1/a.py = n=1").facts.homes.get("n=1/a.py") == "n=1"
}

test "an old path is absolute, and stands for one folder inside" {
  expect fault_in("path cores = .") == "cores isn't an absolute path"
  expect fault_in("path D:/a = D:/b") is some(reason) and reason.contains("outside the folder")
  expect fault_in("path D:\\a\\ = raw\npath D:/a = raw/.") is none
  expect fault_in("path D:\\a\\ = raw\npath D:/a = .") == "D:/a already has the folder raw"
}

test "an optional line has a script and a number" {
  expect fault_in("optional {each("a.py", "a.py:", ":3", "a.py:-3", "a.py:3-5", "a.py:x")}")
    == usage
  expect Statement("optional a:b.py : 3").facts.optional_lines.get("a:b.py") == Set.of([Size(3)])
}
