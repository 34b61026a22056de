// The record as it's printed. It has each item that § 16(1) WO asks for.
import ../form/dossier { Dossier, check_code }
import ../form/form { Form }
import ../form/listed_drawings { drawings_of_count }
import ../form/sums { percent }
import ../form/typed { is_blank, tidy }
import ../report/words { Language, percent_text }
import ../rules/award { Seat }
import ../rules/ballots { Figures }
import ../rules/count { Council, Proceedings }
import ./council { Members, Reserves }
import ./drawing_list { CountDrawings, DrawingNote }
import ./fields { ListMark }
import ./ledger { Heading, Ledger }
import ./paper_parts { Letterhead, SignatureLines }
import ./quotients { Quotients }
import ./substitutions { Substitutions }

pub view Paper(dossier: Dossier, proceedings: Proceedings, council: Council, language: Language) {
  form = dossier.form

  <article class="paper light" lang={language.code}>
    <p class="stamp" class.final={dossier.is_signed()}>
      if dossier.is_signed() {
        {language.pick("Signed", "Unterzeichnet")}
      } else {
        {language.pick("Draft", "Entwurf")}
      }
    </p>
    <Letterhead kind={:record} form={form} seats={proceedings.contest.seats} language={language}/>
    <h3>{language.pick("Ballots", "Abgegebene Stimmen")}</h3>
    <Ballots figures={proceedings.contest.tally.figures} language={language}/>
    <h3>{language.pick("Votes and seats by list", "Stimmen und Sitze der Listen")}</h3>
    <Totals proceedings={proceedings} council={council} language={language}/>
    <h3>{language.pick("Highest quotients", "Höchstzahlen und ihre Verteilung")}</h3>
    <Quotients proceedings={proceedings} language={language}/>
    <h3>{language.pick("The minimum for the minority gender", "Geschlecht in der Minderheit")}</h3>
    <Substitutions proceedings={proceedings} language={language}/>
    <h3>{language.pick("Drawing of lots", "Losentscheid")}</h3>
    <Lots form={form} proceedings={proceedings} language={language}/>
    <h3>{language.pick("Elected members", "Gewählte Mitglieder")}</h3>
    <Members proceedings={proceedings} council={council} language={language}/>
    <h3>{language.pick("Reserves", "Ersatzmitglieder")}</h3>
    <Reserves contest={proceedings.contest} reserves={council.reserves} language={language}/>
    <h3>{language.pick("Incidents", "Zwischenfälle und sonstige Ereignisse")}</h3>
    <p class="incidents">
      if is_blank(form.incidents) {
        {language.pick("None were recorded.", "Es wurden keine vermerkt.")}
      } else {
        {tidy(form.incidents)}
      }
    </p>
    <Signatures dossier={dossier} language={language}/>
  </article>
}

view Ballots(figures: Figures, language: Language) {
  <dl class="figures">
    <Figure label={language.pick("Eligible voters", "Wahlberechtigte")} count={figures.eligible}/>
    <Figure
      label={language.pick("Voted in person", "Persönliche Stimmabgabe")}
      count={figures.in_person}
    />
    <Figure label={language.pick("Voted by post", "Briefwahl")} count={figures.postal}/>
    <Figure label={language.pick("Ballots cast", "Abgegebene Stimmen")} count={figures.cast}/>
    <Figure label={language.pick("Valid", "Gültige Stimmen")} count={figures.valid()}/>
    <Figure label={language.pick("Spoiled", "Ungültige Stimmen")} count={figures.spoiled}/>
  </dl>

  turnout = percent_text(percent(figures.cast, figures.eligible), language)
  sums = "{figures.valid()} + {figures.spoiled} = {figures.in_person} + {figures.postal} = {figures.cast}"

  <p class="agreement">
    {language.pick(
      "The figures agree: {sums}. The turnout was {turnout}.",
      "Die Zahlen stimmen überein: {sums}. Die Wahlbeteiligung betrug {turnout}.",
    )}
  </p>
}

view Figure(label: Str, count: Int) {
  <div><dt>{label}</dt><dd>"{count}"</dd></div>
}

fn seats_of(list: Size, seats: [Seat]) -> Int { seats.count(seat => seat.holder.list == list) }

view Totals(proceedings: Proceedings, council: Council, language: Language) {
  (names, figures) = (proceedings.contest.list_names, proceedings.contest.tally.figures)
  headings = [
    Heading { label: language.pick("List", "Liste") },
    Heading { label: language.pick("Votes", "Stimmen"), is_number: true },
    Heading { label: language.pick("Share", "Anteil"), is_number: true },
    Heading {
      label: language.pick("Seats by quotient", "Sitze nach Höchstzahlen"),
      is_number: true,
    },
    Heading { label: language.pick("Final seats", "Sitze endgültig"), is_number: true },
  ]

  <Ledger
    class="totals"
    label={language.pick("Votes by list", "Stimmen der Listen")}
    headings={headings}
    rows={names.size}
  >
    view cell(list, column) {
      votes = figures.votes.get(list) else return
      match column {
        0 => { <ListMark position={list}/> " {names[list]}" }
        1 => "{votes}"
        2 => "{percent_text(percent(votes, figures.valid()), language)}"
        3 => "{seats_of(list, proceedings.award.seats)}"
        else => <b>"{seats_of(list, council.seats)}"</b>
      }
    }
  </Ledger>
}

view Lots(form: Form, proceedings: Proceedings, language: Language) {
  drawings = drawings_of_count(form, proceedings)

  if drawings.all(listed => listed.set_aside is not none) {
    <p>{language.pick("No tie affected a seat.", "Ein Losentscheid war nicht erforderlich.")}</p>
  }
  <CountDrawings drawings={drawings} language={language}>
    view row(listed) {
      <DrawingNote form={form} listed={listed} language={language}/>
    }
  </CountDrawings>
}

view Signatures(dossier: Dossier, language: Language) {
  <footer>
    <SignatureLines
      committee={dossier.form.committee}
      given={dossier.valid_signatures()}
      language={language}
    />
    <p class="check-code">
      {language.pick("Check code", "Prüfcode")} " " <code>{check_code(dossier.form)}</code>
    </p>
  </footer>
}
