// Draws the table of quotients, for the page and for the record.
import ../report/awarding { award_notes }
import ../report/grid { Fate, fate_of, row_count }
import ../report/words { Language, parts_of }
import ../rules/count { Proceedings }
import ../rules/quotient { Quotient }
import ./ledger { Heading, Ledger }

// More than this wouldn't fit across a sheet of A4.
const lists_per_table = 4

pub view Quotients(proceedings: Proceedings, language: Language) {
  positions = List.filled_by(proceedings.contest.list_names.size, at => Size(at))

  <div class="quotient-tables">
    for lists in positions.chunks(lists_per_table).list() key lists[0] {
      <QuotientTable proceedings={proceedings} lists={lists} language={language}/>
    }
  </div>
  for note in award_notes(proceedings, language) { <p class="award-note">{note}</p> }
}

view QuotientTable(proceedings: Proceedings, lists: List<Size>, language: Language) {
  contest = proceedings.contest
  headings = [Heading { label: language.pick("Divisor", "Teiler") }]
    + lists.map(list => Heading { label: "{list + 1} · {contest.list_names[list]}" })

  <Ledger
    class="quotients"
    label={language.pick("Quotients", "Höchstzahlen")}
    headings={headings}
    rows={row_count(proceedings, lists)}
  >
    view cell(row, column) {
      if lists.get(column - 1) is some(list) {
        quotient = contest.quotient(list, row + 1)
        <QuotientCell
          quotient={quotient}
          fate={fate_of(proceedings, quotient)}
          language={language}
        />
      } else {
        "÷ {row + 1}"
      }
    }
  </Ledger>
}

view QuotientCell(quotient: Quotient, fate: Fate, language: Language) {
  (whole, fraction) = parts_of(quotient)

  <div
    class="quotient tint-{quotient.list % 8}"
    class.won={fate is :won(_)}
    class.received={fate is :received(_)}
    class.given-away={fate is :given_away(_)}
    class.tied={fate is :tied}
    class.unusable={fate is :unusable}
  >
    <span class="value">
      {whole} if not fraction.is_empty() { " " <span class="fraction">{fraction}</span> }
    </span>
    " "
    <span class="fate">{fate_label(fate, quotient, language)}</span>
  </div>
}

fn fate_label(fate: Fate, quotient: Quotient, language: Language) -> Text {
  match fate {
    :unused => ""
    :unusable if quotient.votes == 0 => ""
    :unusable => language.pick("no candidate", "keine Person")
    :tied => language.pick("tied", "gleich")
    :won(seat) => language.pick("seat {seat}", "Sitz {seat}")
    :given_away(seat) => language.pick("loses seat {seat}", "gibt Sitz {seat} ab")
    :received(seat) => language.pick("gains seat {seat}", "erhält Sitz {seat}")
  }
}
