import ../rules/ballots { Count }
import ../rules/quotient { Divisor }

fn written(votes: Count, divisor: Divisor) -> Text {
  division(Quotient { list: 0, votes, divisor }).replace("\u{a0}", " ")
}

test "a quotient is written exactly, in lowest terms" {
  expect written(148, 2) == "148 ÷ 2 = 74"
  expect written(148, 6) == "148 ÷ 6 = 24 2/3"
  expect written(2, 4) == "2 ÷ 4 = 1/2"
  expect written(0, 3) == "0 ÷ 3 = 0"
}
