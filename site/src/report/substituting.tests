import ../rules/count { count }
import ../rules/fixtures { contest_of }

test "a minimum that's already met is said to need nothing" {
  proceedings = count(contest_of(3, 1, [(100, "mwm"), (60, "ww")]), [])
  expect finding(proceedings, :english)
    == "The minimum for women is 1 seat. By the quotients alone they hold 2, so nobody is substituted."
  expect conclusion(proceedings, :english) is none
}

test "a minimum that can't be met is never called met" {
  proceedings = count(contest_of(5, 3, [(100, "mmm"), (60, "mmw")]), [])
  expect conclusion(proceedings, :english) is some(english)
    and english.contains("stays 2 seats short")
  expect conclusion(proceedings, :german) is some(german)
    and german.contains("um 2 Sitze unterschritten")
}
