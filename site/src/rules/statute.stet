// What the law gives for a workforce. It's only a second opinion on the election notice: the count
// always follows the figures that the committee entered.
import ./ballots { Count }
import ./quotient { Quotient }
import ./selection { has_no_repeats, select }

// § 9 BetrVG: the most employees that 1, 3, 5 and so on seats are for.
const size_limits = [
  20, 50, 100, 200, 400, 700, 1000, 1500, 2000, 2500, 3000, 3500, 4000, 4500, 5000, 6000, 7000,
  9000,
]

pub fn council_size(employees: Int) -> Int {
  above_the_table = max(employees - 9000, 0).ceil_div(3000)
  1 + 2 * (
    min(size_limits.count(limit => employees > limit), size_limits.size - 1) + above_the_table
  )
}

// § 5 WO shares the seats between the two headcounts by the highest quotients. Returns the
// minority's seats, and whether lots decide if it gets one more.
pub fn least_seats(minority: Count, majority: Count, seats: Size) -> (Int, Bool) {
  var pool = List<Quotient>()
  for divisor in 1..seats + 1 {
    invariant has_no_repeats(pool) and every quotient in pool { quotient.divisor < divisor }

    pool.push(Quotient { list: 0, votes: minority, divisor })
    pool.push(Quotient { list: 1, votes: majority, divisor })
  }

  selection = select(:last_seat, pool, seats, [])
  (selection.chosen.count(quotient => quotient.list == 0), selection.lots is :awaited(_))
}

test "the council grows just above each of the law's limits" {
  for (limit, seats) in [
    (20, 1), (50, 3), (100, 5), (200, 7), (400, 9), (700, 11), (1000, 13), (1500, 15), (2000, 17),
    (2500, 19), (3000, 21), (3500, 23), (4000, 25), (4500, 27), (5000, 29), (6000, 31), (7000, 33),
    (9000, 35), (12_000, 37),
  ] {
    expect council_size(limit) == seats and council_size(limit + 1) == seats + 2
  }
}

test "the minority's seats follow the highest quotients, and not a rounded share" {
  // 27 of 150 would be 1.26 of 7 seats, and 35 would be 1.63.
  expect least_seats(27, 123, 7) == (1, false) and least_seats(35, 115, 7) == (1, false)
  expect least_seats(20, 60, 3) == (0, true)
}
