test "counts are read with or without their thousands marked" {
  expect read_count(each("1250", " 1250 ", "1.250", "1,250", "1 250")) == 1250
  expect read_count("0") == 0 and read_count("9.999.999") == 9_999_999
}

test "anything else is refused, and never rounded" {
  text = each(
    "",
    " ",
    "-1",
    "+1",
    "12,5",
    "0.250",
    "1.25",
    "1250.000",
    "1.2500",
    "1.250,000",
    "1,250.000",
    "1 250,000",
    "1.",
    ".250",
    "1e3",
    "12a",
    "10000000",
    "99999999999999999999",
  )
  expect read_count(text) is none
}

test "every count reads back" (count: Count) { expect read_count("{count}") == count }

test "every count reads back with its thousands marked" (count: Count) {
  expect read_count(count.with_commas().replace(",", each(",", ".", " "))) == count
}

test "pasted space of any kind is blank, and is trimmed from a name" {
  space = each(" ", "\t", "\u{a0}", "\u{2009}", "\u{feff}")
  expect is_blank(space) and not is_blank("{space}A") and tidy("{space}A B{space}") == "A B"
}
