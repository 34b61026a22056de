// Lemmas about the quotients that a list's seats have.
part of award

// A seat's divisor is its holder's place, so passing nobody over skips no quotient.
proof fn places_give_quotients(contest: Contest, seats: [Seat]) {
  require are_properly_held(contest, seats)
  require every seat in seats { seat.quotient.divisor == seat.holder.place }
  require every seat in seats {
    every other in contest.contenders() {
      if other.list == seat.holder.list and other.place < seat.holder.place {
        is_seated(seats, other)
      }
    }
  }

  claim skip_no_quotient(seats)

  prove every seat in seats {
    every place in 1..seat.holder.place {
      any upper in contest.contenders() { upper.list == seat.holder.list and upper.place == place }
    }
  }
}

// So counting a list's seats tells which of its quotients it has used.
pub proof fn seats_count_quotients(contest: Contest, seats: [Seat], list: Size, divisor: Int) {
  require are_properly_held(contest, seats) and share_no_quotient(seats) and skip_no_quotient(seats)
  require divisor >= 1
  claim has_divisor(seats, list, divisor)
    == (divisor <= seats.count(seat => seat.quotient.list == list))

  own = seats.filter(seat => seat.quotient.list == list)
  if has_divisor(seats, list, divisor) {
    divisors = own.map(seat => Int(seat.quotient.divisor))
    prove every lower in 1..divisor + 1 { divisors.has(lower) }
    pigeonhole(range_list(1, divisor + 1), lower => lower, divisors)
  } else {
    pigeonhole_in_range(own, seat => seat.quotient.divisor, 1, divisor)
  }
}
