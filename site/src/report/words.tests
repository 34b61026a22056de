import ../rules/ballots { Count }
import ../rules/quotient { Divisor }

fn written(votes: Count, divisor: Divisor) -> Text {
  division(Quotient { list: 0, votes, divisor }).replace("\u{a0}", " ")
}

test "a quotient is written exactly, in lowest terms" {
  expect written(148, 2) == "148 ÷ 2 = 74"
  expect written(148, 6) == "148 ÷ 6 = 24 2/3"
  expect written(2, 4) == "2 ÷ 4 = 1/2"
  expect written(0, 3) == "0 ÷ 3 = 0"
}

test "each month is written by its own name or number" {
  names = "January February March April May June July August September October November December"
  for at, name in names.words().list() {
    month = (at + 1).zero_pad(2)
    date = time.Date.parse("2026-{month}-05") else panic("every month has a fifth")
    expect date_text(date, :english) == "5 {name} 2026"
      and date_text(date, :german) == "05.{month}.2026"
  }
}
