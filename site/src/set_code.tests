test "a set reads back from its code" (pours: [Pour; 8]) {
  set = glass_set.poured(pours, :house)
  if set.is_complete() { expect read(write(set)) == set } else { expect read(write(set)) is none }
}

test "a code is refused unless it has eight possible pours" {
  seven = "8400-70000_".repeat(7)
  expect read("a{seven}8400-70000z")?.score() == 800
  last = each("", "8400", "8400-0", "8400-100001", "8400--5", "100-70000", "x-y", "8400-1_8400-1")
  expect read("a{seven}{last}z") is none and read("{seven}{last}") is none
}

test "a code that was sent without its letters still reads as its set" {
  pours = "8400-72500" + "_8400-70000".repeat(7)
  expect read(pours)?.score() == 773 and read(pours) == read("a{pours}z")
}

test "no text makes the reader panic" (code: Text) { _ = read(code) }
