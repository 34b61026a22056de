import ../form/elections { counted, stages_of }

// What the table of quotients shows for one list, from its first row to its last.
fn column_of(proceedings: Proceedings, list: Size) -> List<(Quotient, Fate)> {
  List.filled_by(row_count(proceedings, [list]), row => {
    quotient = proceedings.contest.quotient(list, row + 1)
    (quotient, fate_of(proceedings, quotient))
  })
}

test "the table marks each seat once, at its own quotient, and shows every tied one" {
  for form in stages_of(each(0..200)) {
    proceedings = counted(form)
    cells = List.filled_by(form.lists.size, list => column_of(proceedings, list)).flat_map(it => it)
    seats = proceedings.adjustment?.seats else proceedings.award.seats
    tied = proceedings.open_tie()?.quotients else []
    expect cells.filter(cell => cell.1 == :tied).map(cell => cell.0) == tied

    for at, seat in seats {
      marked = cells.filter(cell => cell.1 == :won(at + 1) or cell.1 == :received(at + 1))
      expected: List<Quotient> = if tied.has(seat.quotient) { [] } else { [seat.quotient] }
      expect marked.map(cell => cell.0) == expected

      won = proceedings.award.seats[at].quotient
      expect cells.has((won, :given_away(at + 1))) == (won != seat.quotient)
    }
  }
}
