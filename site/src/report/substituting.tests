import ../rules/count { count }
import ../rules/fixtures { contest_of }
import ../rules/selection { Draw }

test "a minimum that's already met is said to need nothing" {
  proceedings = count(contest_of(3, 1, [(100, "mwm"), (60, "ww")]), [])
  expect finding(proceedings, :english)
    == "The minimum for women is 1 seat. By the quotients alone they hold 2, so nobody is substituted."
  expect conclusion(proceedings, :english) is none
}

test "a minimum that can't be met is never called met" {
  proceedings = count(contest_of(5, 3, [(100, "mmm"), (60, "mmw")]), [])
  expect conclusion(proceedings, :english) is some(english)
    and english.contains("stays 2 seats short")
  expect conclusion(proceedings, :german) is some(german)
    and german.contains("um 2 Sitze unterschritten")
}

test "lots are mentioned only for whoever was drawn" {
  // C's 40 gives way in any case, and then A and B tie at 50.
  contest = contest_of(4, 2, [(100, "mmww"), (50, "mw"), (40, "mw")])
  tie = count(contest, []).open_tie() else panic("there's a tie")
  proceedings = count(contest, [Draw { tie, drawn: [contest.quotient(1, 1)] }])
  mentions = proceedings.substitutions()
    .map(step => reasons(proceedings, step, :english)[0].contains("lots"))
  expect mentions == [false, true]
}
