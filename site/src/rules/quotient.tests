fn over(votes: Count, divisor: Divisor) -> Quotient { Quotient { list: 0, votes, divisor } }

test "quotients that round to the same two decimals are still told apart" {
  // These are 3.3333… and 3.33.
  expect over(10, 3).beats(over(333, 100))
  expect not over(333, 100).beats(over(10, 3))
  expect not over(10, 3).ties_with(over(333, 100))
}

test "equal fractions tie, however they're written" { expect over(100, 3).ties_with(over(200, 6)) }

test "the largest figures don't overflow" {
  expect over(9_999_999, Int.max_value()).beats(over(9_999_998, Int.max_value()))
}

expect over(148, 3).mixed() == (49, 1)
