import ./ballots { Count }
import ./quotient { Divisor }

fn of(list: Size, votes: Count, divisor: Divisor = 1) -> Quotient {
  Quotient { list, votes, divisor }
}

// One quotient of 90, three of 50 and one of 10.
fn pool() -> List<Quotient> {
  [of(0, 100, divisor: 2), of(1, 10), of(2, 50), of(3, 90), of(4, 50)]
}

fn tie_for(room: Int) -> Tie {
  Tie { question: :last_seat, quotients: [of(0, 100, divisor: 2), of(2, 50), of(4, 50)], room }
}

fn lists(selection: Selection) -> List<Size> { selection.chosen.map(quotient => quotient.list) }

test "equal quotients need no lots if all of them fit, or none does" {
  expect select(:last_seat, pool(), 1, []) == Selection { chosen: [of(3, 90)], lots: :not_needed }
  expect lists(select(:last_seat, pool(), 4, [])) == [3, 0, 2, 4]
  expect lists(select(:last_seat, pool(), 9, [])) == [3, 0, 2, 4, 1]
}

test "the lowest quotients give way first" {
  expect lists(select(:giving_way, pool(), 4, [])) == [1, 0, 2, 4]
}

test "a tie across the last place waits for lots" {
  waiting = select(:last_seat, pool(), 3, [])
  expect waiting == Selection { chosen: [of(3, 90)], lots: :awaited(tie_for(2)) }

  draw = Draw { tie: tie_for(2), drawn: [of(4, 50), of(2, 50)] }
  expect lists(select(:last_seat, pool(), 3, [draw])) == [3, 2, 4]
}

test "a drawing counts only for its own tie, and only if it fills the places exactly" {
  for draw in [
    Draw { tie: tie_for(1), drawn: [of(2, 50)] },
    Draw { tie: Tie { ..tie_for(2), question: :receiving }, drawn: [of(2, 50), of(4, 50)] },
    Draw { tie: tie_for(2), drawn: [of(2, 50), of(2, 50)] },
    Draw { tie: tie_for(2), drawn: [of(2, 50), of(1, 10)] },
    Draw { tie: tie_for(2), drawn: tie_for(2).quotients },
  ] {
    expect select(:last_seat, pool(), 3, [draw]).lots == :awaited(tie_for(2))
  }
}
