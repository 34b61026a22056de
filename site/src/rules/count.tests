import random
import ./ballots { Count }
import ./fixtures { contest_of, holders }
import ./quotient { Quotient }
import ./statute_model { ModelList, distinct, possible_councils }

test "someone who gave way is their list's first reserve" {
  council = count(contest_of(3, 1, [(100, "mmmw"), (60, "mw")]), []).council() else panic("no tie")
  expect holders(council.seats) == "A1 B1 A4"
  expect council.reserves.map(reserve => reserve.name) == ["A2", "A3", "B2"]
}

test "one count can need lots for the last seat, for who gives way and for where a seat moves" {
  contest = contest_of(2, 1, [(50, "m"), (50, "m"), (50, "m"), (20, "w"), (20, "w")])
  var draws = List<Draw>()
  while count(contest, draws).open_tie() is some(tie) {
    draws.push(Draw { tie, drawn: tie.quotients.last_items(tie.room) })
  }

  expect draws.map(draw => draw.tie.question) == [:last_seat, :giving_way, :receiving]
  expect count(contest, draws).draws() == draws
  expect count(contest, draws).council().map(council => holders(council.seats)) == "B1 E1"
}

fn choices(quotients: [Quotient], room: Int) -> List<List<Quotient>> {
  if room == 0 { return [[]] }
  first = quotients.first() else return []
  choices(quotients[1..], room - 1).map(rest => rest + [first]) + choices(quotients[1..], room)
}

// Every council that the count gives, over all the ways that the lots could fall.
fn councils(contest: Contest, draws: List<Draw>) -> List<Text> {
  match count(contest, draws).outcome {
    :decided(council) => [council.seats.map(seat => seat.holder.name).sorted().join(" ")]
    :stopped(tie) => choices(tie.quotients, tie.room)
      .flat_map(drawn => { councils(contest, draws + [Draw { tie, drawn }]) })
  }
}

// The votes have many common factors, so ties of every kind are common.
test "the count can give just the councils that the regulation's own steps can" {
  var rng = random.new(u64(each(0..1500)))
  var lists = List<ModelList>()
  for _ in 0..2 + rng.below(4) {
    votes = [0, 6, 12, 12, 18, 24, 25, 36, 60, 120][rng.below(10)]
    lists.push(ModelList { votes, women: List.filled_by(1 + rng.below(6), _ => rng.below(3) == 0) })
  }

  seats = 1 + rng.below(7)
  expect_same_councils(lists, seats, rng.below(min(seats, 4) + 1))
}

// Women stand low on these lists, so up to a dozen members have to give way.
test "the count follows the regulation's steps through many substitutions too" {
  var rng = random.new(u64(each(0..300)))
  var lists = List<ModelList>()
  for _ in 0..3 + rng.below(4) {
    (men, women) = (1 + rng.below(5), rng.below(6))
    lists.push(ModelList {
      votes: 20 + rng.below(100),
      women: List.filled_by(men + women, at => at >= men),
    })
  }

  seats = 9 + rng.below(9)
  expect_same_councils(lists, seats, 5 + rng.below(min(seats, 12) - 4))
}

test "six substitutions end in a council, in which no quotient is used twice" {
  // A's men win all seven seats. Its two women take the lowest, and the next four move to B's 100
  // and 50, C's 45 and B's 33⅓.
  contest = contest_of(7, 6, [(900, "mmmmmmmww"), (100, "wwww"), (45, "mw")])
  council = count(contest, []).council() else panic("there's no tie")
  expect holders(council.seats) == "A1 B3 C2 B2 B1 A9 A8"
  expect council.seats.map(seat => seat.quotient.divisor) == [1, 3, 1, 2, 1, 6, 7]
}

fn expect_same_councils(lists: [ModelList], seats: Size, minimum: Size) {
  letters = lists.map(list => list.women.map(is_woman => if is_woman { "w" } else { "m" }).join(""))
  contest = contest_of(
    seats,
    minimum,
    List.filled_by(lists.size, at => (Count(lists[at].votes), letters[at][..])),
  )
  expect distinct(councils(contest, [])) == possible_councils(lists, seats, minimum)
}

test "lots for the last seat don't decide who gives way once the council's size is mended" {
  // A's 100 ÷ 2 ties with B's 50 ÷ 1 both times, and one of them is to be drawn.
  lists: List<(Count, Str)> = [(100, "mmw"), (50, "mw")]
  for_seat = count(contest_of(2, 0, lists), []).open_tie() else panic("the last seat is tied")
  draw = Draw { tie: for_seat, drawn: for_seat.quotients[..1] }
  expect count(contest_of(3, 1, lists), [draw]).open_tie()
    == Tie { ..for_seat, question: :giving_way }
}
