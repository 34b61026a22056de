fn has_a_repeat(first: Str, second: Str) -> Bool {
  has_namesakes(candidates_of([
    Slate { name: "A", people: [Person { name: first, gender: :woman }] },
    Slate { name: "B", people: [Person { name: second, gender: :man }] },
  ]))
}

test "the same name is noticed, whatever its case, its spacing or its accents' encoding" {
  expect has_a_repeat("Jörg Özdemir", "JÖRG  ÖZDEMIR ")
  expect has_a_repeat("Jörg", "Jo\u{308}rg")
}

test "the same name is noticed with its surname first, or with its umlauts spelled out" {
  expect has_a_repeat("Müller-Weiß, Jörg", "Joerg Mueller Weiss")
}

test "namesakes can be told apart by a year of birth" {
  expect not has_a_repeat("Jan Meier (1971)", "Jan Meier (1988)")
}
