test "a set reads back from its code" (pours: [Pour; 8], standard: Standard) {
  set = glass_set.poured(pours, standard)
  if set.is_complete() { expect read(write(set)) == set } else { expect read(write(set)) is none }
}

test "a code is refused unless it has eight possible pours" {
  seven = "8400-70000_".repeat(7)
  expect read("a{seven}8400-70000z")?.score() == 800
  last = each("", "8400", "8400-0", "8400-100001", "8400--5", "100-70000", "x-y", "8400-1_8400-1")
  expect read("a{seven}{last}z") is none and read("{seven}{last}") is none
  expect read("c{seven}{last}z") is none
}

test "a code that was sent without its letters still reads as its set" {
  pours = "8400-72500" + "_8400-70000".repeat(7)
  expect read(pours)?.score() == 773 and read(pours) == read("a{pours}z")
}

test "a code's first letter gives its pitch, and a code that loses it is refused" {
  pours = "8400-72500" + "_8400-70000".repeat(7)
  expect read("a{pours}z")?.standard == :house and read("c{pours}z")?.standard == :concert
  expect read("{pours}z") is none and read("b{pours}z") is none and read("c{pours}") is none
}

test "no text makes the reader panic" (code: Text) { _ = read(code) }
