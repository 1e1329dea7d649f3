import ./notation { pattern }

fn asking(shape: Str, holds: Bool, ignores_case: Bool = false) -> Sieve {
  Sieve { ways: [[Test { shape: pattern(shape), ignores_case, holds }]] }
}

test "a pattern is ruled out if none of its names can pass" {
  (shape, holds, name) = each(
    ("<*>.csv", true, "raw/<h>.txt"),
    ("<*>.csv", false, "raw/</><h>.csv"),
    ("<x>.<*>", false, "raw/<h>.csv"),
    ("<x>.<?1><?2>", false, "raw/<h>.a<?>"),
    ("BH<*>", true, "raw/</>notes<h>"),
  )

  expect not asking(shape, holds).may_pass(pattern(name))
  expect asking(shape, not holds).may_pass(pattern(name))
}

test "a test may ignore case" {
  expect asking("<*>.csv", true, ignores_case: true).may_pass(pattern("<h>.CSV"))
  expect not asking("<*>.csv", false, ignores_case: true).may_pass(pattern("<h>.CSV"))
}

// Each of these patterns used to be ruled out.
test "a pattern isn't ruled out if only some of its names would be" {
  (shape, holds, written, name) = each(
    ("<x>.<*>", false, "raw/<h><.>", "raw/BH1"),
    ("<x>.<*>", false, "raw/<*>.csv", "raw/.csv"),
    ("<x>.<?>", false, "raw/<h>.<e>", "raw/BH1.csv"),
    ("BH<*>", true, "BH</>1.csv", "BH1.csv"),
  )

  expect pattern(written).fits(name.char_list()) and asking(shape, holds).passes(name.char_list())
  expect asking(shape, holds).may_pass(pattern(written))
}
