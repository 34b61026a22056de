// Draws the members and the reserves, for the page and for the papers.
import ../form/corrections { Names }
import ../report/declining { shortcomings }
import ../report/words { Language, division, gender_label, list_title }
import ../rules/award { Seat }
import ../rules/candidates { Candidate }
import ../rules/contest { Contest }
import ../rules/count { Council, Proceedings }
import ../rules/roster { Roster }
import ./fields { ListMark }
import ./ledger { Heading, Ledger }

pub table Column | english: Str     | german: Str {
  seat           | "Seat"           | "Sitz"
  holder         | "Name"           | "Name"
  gender         | "Gender"         | "Geschlecht"
  list           | "List"           | "Liste"
  list_and_place | "List and place" | "Liste und Platz"
  quotient       | "Quotient"       | "Höchstzahl"
}

// `number` is the seat's position in the record, from 0.
data MemberRow { number: Size, seat: Seat, remarks: List<Text> = [] }

view MemberTable(contest: Contest, rows: [MemberRow], columns: [Column], language: Language) {
  <Ledger
    class="elected"
    label={language.pick("Members", "Mitglieder")}
    headings={columns.map(it => Heading { label: language.pick(it.english, it.german) })}
    rows={rows.size}
  >
    view cell(row, column) {
      member = rows.get(row) else return
      holder = member.seat.holder
      shown = columns.get(column) else return
      match shown {
        :seat => "{member.number + 1}"
        :holder => <b>{holder.name}</b>
        :gender => "{gender_label(holder.gender, language)}"
        :list => {
          <ListMark position={holder.list}/> " {contest.list_names[holder.list]}"
        }
        :list_and_place => {
          <ListMark position={holder.list}/>
          " {contest.list_names[holder.list]}, {language.pick("no.", "Platz")}\u{a0}{holder.place}"
        }
        :quotient => {
          {division(member.seat.quotient)}
          for remark in member.remarks { " " <span class="remark">{remark}</span> }
        }
      }
    }
  </Ledger>
}

// The members as the count elected them.
pub view Members(proceedings: Proceedings, council: Council, language: Language) {
  rows = List.filled_by(council.seats.size, number => {
    MemberRow {
      number,
      seat: council.seats[number],
      remarks: remarks(proceedings, number, language),
    }
  })

  <MemberTable
    contest={proceedings.contest}
    rows={rows}
    columns={[:seat, :holder, :gender, :list_and_place, :quotient]}
    language={language}
  />
}

// What it took, besides its quotient, for this seat to end up where it is.
fn remarks(proceedings: Proceedings, seat: Size, language: Language) -> List<Text> {
  var found = List<Text>()
  step = copy proceedings.substitutions().first_where(step => step.seat == seat)
  if step is not none { found.push(language.pick("minimum", "Mindestsitz")) }

  won = proceedings.award.seats.get(seat)?.quotient
  is_by_lots = proceedings.draws().any(
    draw => draw.tie.quotients.any(quotient => quotient == won) and draw.tie.question != :receiving
  )
  if is_by_lots or step?.lots is some(:held(_)) { found.push(language.pick("lots", "Los")) }
  found
}

// The members after any declines, under their present names.
pub view PresentMembers(council: Roster, names: Names, columns: [Column], language: Language) {
  rows = council.members.map(member => MemberRow {
    number: member.number,
    seat: Seat { ..member.seat, holder: names.corrected(member.seat.holder) },
  })

  if not rows.is_empty() {
    <MemberTable contest={council.contest} rows={rows} columns={columns} language={language}/>
  }
  for note in shortcomings(council, language) { <p class="shortcoming">{note}</p> }
}

pub view Reserves(
  contest: Contest,
  reserves: List<Candidate>,
  language: Language,
  shows_gender: Bool = true,
) {
  <div class="reserves">
    for list in 0..contest.list_names.size {
      on_list = reserves.filter(reserve => reserve.list == list)
      <div class="tint-{list % 8}">
        <h4>{list_title(contest, list, language)}</h4>
        if on_list.is_empty() { <p class="muted">{language.pick("None", "Keine")}</p> }
        <ol>
          for reserve in on_list key reserve.place {
            <li>
              {reserve.name}
              if shows_gender {
                " " <small>{gender_label(reserve.gender, language)}</small>
              }
            </li>
          }
        </ol>
      </div>
    }
  </div>
  <p class="muted">
    {language.pick(
      "Reserves step in from the list of the member they replace, in this order. If that would leave the minority gender below its minimum, the next reserve of that gender comes first (§ 25(2) BetrVG).",
      "Ersatzmitglieder rücken in dieser Reihenfolge aus der Liste des zu ersetzenden Mitglieds nach. Würde dadurch die Mindestzahl unterschritten, hat die nächste Person des Geschlechts in der Minderheit Vorrang (§ 25 Abs. 2 BetrVG).",
    )}
  </p>
}
