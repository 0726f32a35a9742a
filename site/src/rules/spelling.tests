test "each way of comparing ignores just what it says" {
  (other, answers) = each(
    ("Big box", (true, true, true)),
    ("BIG BOX", (true, false, true)),
    ("Big\u{a0} box", (true, true, false)),
    ("BIG  BOX", (true, false, false)),
    ("Bigbox", (false, false, false)),
  )

  expect answers
    == (
      mean_the_same("Big box", other),
      same_but_for_spaces("Big box", other),
      same_but_for_capitals("Big box", other),
    )
}

test "of two names that mean the same, the one with the same spaces is found, or else the first" {
  names: List<Text> = ["Ink", "Big box", "Big  box"]
  expect find_name(names, "BIG  BOX") == 2 and find_name(names, "BIG BOX") == 1
  expect find_name(names, "Big\u{a0}box") == 1 and find_name(names, "Bigbox") is none
}
