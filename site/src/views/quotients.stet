// Draws the table of quotients, for the page and for the record.
import ../report/awarding { award_notes }
import ../report/grid { Fate, fate_of, row_count }
import ../report/words { Language, parts_of }
import ../rules/count { Proceedings }
import ../rules/quotient { Quotient }
import ./ledger { Heading, Ledger }

pub view Quotients(proceedings: Proceedings, language: Language) {
  contest = proceedings.contest
  headings = [Heading { label: language.pick("Divisor", "Teiler") }]
    + List.filled_by(contest.list_names.size, at => Heading {
      label: "{at + 1} · {contest.list_names[at]}",
    })

  <Ledger
    class="quotients"
    label={language.pick("Quotients", "Höchstzahlen")}
    headings={headings}
    rows={row_count(proceedings)}
  >
    view cell(row, column) {
      if column == 0 {
        "÷ {row + 1}"
      } else if column <= contest.list_names.size {
        quotient = contest.quotient(column - 1, row + 1)
        <QuotientCell
          quotient={quotient}
          fate={fate_of(proceedings, quotient)}
          language={language}
        />
      }
    }
  </Ledger>
  for note in award_notes(proceedings, language) { <p class="award-note">{note}</p> }
}

view QuotientCell(quotient: Quotient, fate: Fate, language: Language) {
  (whole, fraction) = parts_of(quotient)

  <div
    class="quotient tint-{quotient.list % 8}"
    class.won={fate is :won(_)}
    class.received={fate is :received(_)}
    class.given-away={fate is :given_away(_)}
    class.tied={fate is :tied}
    class.unusable={fate is :unusable}
  >
    <span class="value">
      {whole} if not fraction.is_empty() { " " <span class="fraction">{fraction}</span> }
    </span>
    " "
    <span class="fate">{fate_label(fate, quotient, language)}</span>
  </div>
}

fn fate_label(fate: Fate, quotient: Quotient, language: Language) -> Text {
  match fate {
    :unused => ""
    :unusable if quotient.votes == 0 => ""
    :unusable => language.pick("no candidate", "keine Person")
    :tied => language.pick("tied", "gleich")
    :won(seat) => language.pick("seat {seat}", "Sitz {seat}")
    :given_away(seat) => language.pick("loses seat {seat}", "gibt Sitz {seat} ab")
    :received(seat) => language.pick("gains seat {seat}", "erhält Sitz {seat}")
  }
}
