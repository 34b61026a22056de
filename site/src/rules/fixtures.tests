// Small contests for the tests of the rules.
import ./award { Seat }
import ./ballots { Count, Figures, reconcile }
import ./candidates { Gender, Person, Slate }
import ./contest { Contest, Minimum }
import ./selection { Draw, Tie }

// Each list is its votes and a letter for each candidate: w, m or d. The lists are called A, B, C
// and so on, and the second candidate on B is called B2. The minimum is for women.
pub fn contest_of(seats: Size, women: Size, lists: [(Count, Str)]) -> Contest {
  votes = lists.map(list => list.0)
  cast = Count(votes.sum(count => Int(count)))
  figures = Figures { eligible: cast, in_person: cast, postal: 0, cast, spoiled: 0, votes }
  slates = List.filled_by(lists.size, at => slate_of("ABCDEFGH"[at..at + 1], lists[at].1))
  tally = reconcile(figures) else panic("these figures add up")
  Contest.of(tally, slates, seats, Minimum { gender: :woman, seats: women })
    else panic("it's valid")
}

fn slate_of(name: Str, genders: Str) -> Slate {
  people = List.filled_by(genders.size, at => {
    gender: Gender = match genders[at] {
      'w' => :woman
      'm' => :man
      else => :diverse
    }

    Person { name: "{name}{at + 1}", gender }
  })

  Slate { name, people }
}

pub fn holders(seats: [Seat]) -> Text { seats.map(seat => seat.holder.name).join(" ") }

// The lot falls on the list in this position.
pub fn draw_for(open_tie: Tie?, list: Size) -> Draw {
  tie = open_tie else panic("there's no tie")
  Draw { tie, drawn: tie.quotients.filter(quotient => quotient.list == list) }
}
