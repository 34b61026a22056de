// A slow second reading of the five rules for a decline, which shares no code with roster.stet.
// People are known by their names from fixtures.tests, so B2 is the second on list B.

pub data ModelSeat { belongs_to: Int, holder: Text? }

pub data ModelCouncil {
  votes: List<Int>,
  women: List<Text>,
  minimum: Int,
  seats: List<ModelSeat>,
  reserves: List<Text>,
}

fn list_of(name: Str) -> Int { Int(name[0]) - 'A' }

// Every council that could follow: one, or else one for each of the lists that are tied.
pub fn after_decline(before: ModelCouncil, name: Str) -> List<ModelCouncil> {
  var council = copy before
  council.reserves.retain(reserve => reserve != name)
  at = council.seats.find_where(seat => seat.holder == name) else return [council]
  council.seats[at].holder = none
  if council.reserves.is_empty() { return [council] }

  remaining = council.seats.filter_map(seat => seat.holder)
  women = council.reserves.filter(reserve => council.women.has(reserve))
  is_short = remaining.count(member => council.women.has(member)) < council.minimum
  needs_woman = is_short and not women.is_empty()
  qualifying = if needs_woman { women } else { council.reserves }
  home = if needs_woman { list_of(name) } else { council.seats[at].belongs_to }

  var lists = qualifying.map(reserve => list_of(reserve))
  lists.dedup()
  best = lists.map(list => next_of(council, remaining, list)).max()
  chosen = if lists.has(home) {
    [home].list()
  } else {
    lists.filter(list => next_of(council, remaining, list) == best)
  }

  chosen.map(list => {
    var after = copy council
    successor = qualifying.filter(reserve => list_of(reserve) == list)[0]
    after.seats[at].holder = successor
    if not needs_woman { after.seats[at].belongs_to = list }
    after.reserves.retain(reserve => reserve != successor)
    after
  })
}

// Every divisor up to 10 goes into 2520, so the model can compare whole numbers.
fn next_of(council: ModelCouncil, remaining: [Text], list: Int) -> Int {
  council.votes[list] * 2520 / (remaining.count(member => list_of(member) == list) + 1)
}
