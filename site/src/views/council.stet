// Draws the members and the reserves, for the page and for the papers.
import ../form/corrections { Names }
import ../report/declining { shortcomings }
import ../report/words { Language, division, gender_label, list_title }
import ../rules/candidates { Candidate }
import ../rules/contest { Contest }
import ../rules/count { Council, Proceedings }
import ../rules/roster { Roster }
import ./fields { ListMark }
import ./ledger { Heading, Ledger }

pub view Members(proceedings: Proceedings, council: Council, language: Language) {
  headings = [
    Heading { label: language.pick("Seat", "Sitz") },
    Heading { label: "Name" },
    Heading { label: language.pick("Gender", "Geschlecht") },
    Heading { label: language.pick("List and place", "Liste und Platz") },
    Heading { label: language.pick("Quotient", "Höchstzahl") },
  ]

  <Ledger
    class="elected"
    label={language.pick("Members", "Mitglieder")}
    headings={headings}
    rows={council.seats.size}
  >
    view cell(row, column) {
      seat = council.seats.get(row) else return
      holder = seat.holder
      match column {
        0 => "{row + 1}"
        1 => <b>{holder.name}</b>
        2 => "{gender_label(holder.gender, language)}"
        3 => {
          <ListMark position={holder.list}/>
          " {proceedings.contest.list_names[holder.list]}, {language.pick("no.", "Platz")}\u{a0}{holder.place}"
        }
        else => {
          {division(seat.quotient)}
          for remark in remarks(proceedings, row, language) {
            " " <span class="remark">{remark}</span>
          }
        }
      }
    }
  </Ledger>
}

// What it took, besides its quotient, for this seat to end up where it is.
fn remarks(proceedings: Proceedings, seat: Size, language: Language) -> List<Text> {
  var found = List<Text>()
  step = copy proceedings.substitutions().first_where(step => step.seat == seat)
  if step is not none { found.push(language.pick("minimum", "Mindestsitz")) }

  won = proceedings.award.seats.get(seat)?.quotient
  is_by_lots = proceedings.draws().any(
    draw => draw.tie.quotients.any(quotient => quotient == won) and draw.tie.question != :receiving
  )
  if is_by_lots or step?.lots is some(:held(_)) { found.push(language.pick("lots", "Los")) }
  found
}

// The members after any declines, with nothing on how they came by their seats.
pub view PresentMembers(
  council: Roster,
  names: Names,
  language: Language,
  shows_gender: Bool = true,
) {
  gender = Heading { label: language.pick("Gender", "Geschlecht") }
  headings = [
    Heading { label: language.pick("Seat", "Sitz") },
    Heading { label: "Name" },
    gender,
    Heading { label: language.pick("List", "Liste") },
  ].filter(heading => shows_gender or heading != gender)

  if not council.members.is_empty() {
    <Ledger
      class="elected"
      label={language.pick("Members", "Mitglieder")}
      headings={headings}
      rows={council.members.size}
    >
      view cell(row, column) {
        member = council.members.get(row) else return
        holder = names.corrected(member.seat.holder)
        match column {
          0 => "{member.number + 1}"
          1 => <b>{holder.name}</b>
          2 if shows_gender => "{gender_label(holder.gender, language)}"
          else => {
            <ListMark position={holder.list}/> " {council.contest.list_names[holder.list]}"
          }
        }
      }
    </Ledger>
  }
  for note in shortcomings(council, language) { <p class="shortcoming">{note}</p> }
}

pub view PresentReserves(
  council: Roster,
  names: Names,
  language: Language,
  shows_gender: Bool = true,
) {
  reserves = council.reserves.map(reserve => names.corrected(reserve))

  <Reserves
    contest={council.contest}
    reserves={reserves}
    language={language}
    shows_gender={shows_gender}
  />
}

pub view Reserves(
  contest: Contest,
  reserves: List<Candidate>,
  language: Language,
  shows_gender: Bool = true,
) {
  <div class="reserves">
    for list in 0..contest.list_names.size {
      on_list = reserves.filter(reserve => reserve.list == list)
      <div class="tint-{list % 8}">
        <h4>{list_title(contest, list, language)}</h4>
        if on_list.is_empty() { <p class="muted">{language.pick("None", "Keine")}</p> }
        <ol>
          for reserve in on_list key reserve.place {
            <li>
              {reserve.name}
              if shows_gender {
                " " <small>{gender_label(reserve.gender, language)}</small>
              }
            </li>
          }
        </ol>
      </div>
    }
  </div>
  <p class="muted">
    {language.pick(
      "Reserves step in from the list of the member they replace, in this order. If that would leave the minority gender below its minimum, the next reserve of that gender comes first (§ 25(2) BetrVG).",
      "Ersatzmitglieder rücken in dieser Reihenfolge aus der Liste des zu ersetzenden Mitglieds nach. Würde dadurch die Mindestzahl unterschritten, hat die nächste Person des Geschlechts in der Minderheit Vorrang (§ 25 Abs. 2 BetrVG).",
    )}
  </p>
}
