test "counts are read with or without their thousands marked" {
  expect read_count(each("1250", " 1250 ", "1.250", "1,250", "1 250")) == 1250
  expect read_count("0") == 0 and read_count("9.999.999") == 9_999_999
}

test "anything else is refused, and never rounded" {
  text = each(
    "",
    " ",
    "-1",
    "+1",
    "12,5",
    "0.250",
    "1.25",
    "1250.000",
    "1.",
    ".250",
    "1e3",
    "12a",
    "10000000",
    "99999999999999999999",
  )
  expect read_count(text) is none
}

test "every count reads back" (count: Count) { expect read_count("{count}") == count }
