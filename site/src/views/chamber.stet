// A picture of the council, with each member in their list's color.
import ../report/arc { Spot, arc_of }
import ../report/words { seat_count }
import ../rules/award { Seat }
import ../rules/candidates { Candidate }
import ../rules/contest { Contest }
import ../rules/minimum { minority_seats }
import ../report/substituting { group_name }
import ./fields { ListMark }

pub view Chamber(contest: Contest, seats: List<Seat>) {
  members = seats.map(seat => seat.holder).sorted_by(holder => (holder.list, holder.place))
  arc = arc_of(contest.seats)

  <svg class="chamber" viewBox="0 0 200 104" role="img" aria-label="The council’s seats, by list">
    for at, spot in arc.spots key at {
      match members.get(at) {
        some(member) => <Chair
          spot={spot}
          radius={arc.radius}
          member={member}
          is_minority={contest.is_minority(member)}
        />
        none => <circle class="vacant" cx={spot.x} cy={spot.y} r={arc.radius}/>
      }
    }
    <Caption seats={contest.seats}/>
  </svg>
  <ul class="legend">
    for list, name in contest.list_names key list {
      <li>
        <ListMark position={list}/>
        <span>{name}</span>
        <b>"{members.count(member => member.list == list)}"</b>
      </li>
    }
    if contest.minimum is some(minimum) {
      <li class="minority">
        <span class="ring-key"></span>
        <span>"Of these, {group_name(minimum.gender, :english)} (minimum {minimum.seats})"</span>
        <b>"{minority_seats(contest, seats)}"</b>
      </li>
    }
  </ul>
}

// Until there's a result, no seat is shown as anyone's.
pub view EmptyChamber(seats: Size) {
  arc = arc_of(seats)

  <svg
    class="chamber"
    viewBox="0 0 200 104"
    role="img"
    aria-label="{seat_count(seats, :english)}, not yet awarded"
  >
    for at, spot in arc.spots key at {
      <circle class="vacant" cx={spot.x} cy={spot.y} r={arc.radius}/>
    }
    <Caption seats={seats}/>
  </svg>
}

// A member of the minority gender is drawn as a ring, which doesn't depend on seeing color.
view Chair(spot: Spot, radius: F64, member: Candidate, is_minority: Bool) {
  <g class="chair tint-{member.list % 8}" class.ring={is_minority}>
    <title>{member.name}</title>
    <circle cx={spot.x} cy={spot.y} r={radius * 0.92} stroke-width={radius * 0.16}/>
    if radius > 7.0 {
      <text x={spot.x} y={spot.y} font-size={radius * 0.72}>{initials(member.name)}</text>
    }
  </g>
}

view Caption(seats: Size) {
  <text class="total" x="100" y="84">"{seats}"</text>
  <text class="unit" x="100" y="98">
    if seats == 1 { "seat" } else { "seats" }
  </text>
}

fn initials(name: Str) -> Text {
  var letters = List<Text>()
  for word in name.words() {
    for letter in word.chars {
      if letter != '(' { letters.push("{letter}") }
      break
    }
  }

  if letters.size > 2 { letters.remove_range(1, letters.size - 1) }
  letters.join("")
}

expect initials("Özlem von Berg (1971)") == "ÖB" and initials("Kim") == "K"
