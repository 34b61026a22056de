// The two papers that follow the record: the addendum, to keep with it, and the notice, to post.
import ../form/corrections { Names }
import ../form/dossier { Dossier, check_code }
import ../form/final { Situation }
import ../form/listed_drawings { drawings_of_decline }
import ../report/declining { who_declined }
import ../report/heading { PaperKind }
import ../report/words { Language }
import ../rules/roster { Roster }
import ./correction_form { CorrectionList }
import ./council { PresentMembers, Reserves }
import ./decline_list { DeclineNote }
import ./drawing_list { DrawingNote }
import ./paper_parts { Letterhead, SignatureLines }

pub view Addendum(dossier: Dossier, situation: Situation, names: Names, language: Language) {
  (form, contest) = (dossier.form, situation.contest)

  <Sheet kind={:addendum} dossier={dossier} seats={contest.seats} language={language}>
    if situation.declines.is_empty() {
      <p>{language.pick("Nobody has declined.", "Niemand hat die Wahl abgelehnt.")}</p>
    }
    for listed in situation.declines {
      <h3>{who_declined(names, listed.decline, language)}</h3>
      <DeclineNote contest={contest} names={names} listed={listed} language={language}/>
      for drawing in drawings_of_decline(form, listed) {
        <DrawingNote form={form} listed={drawing} language={language}/>
      }
    }
    if not names.listed.is_empty() {
      <section class="unnumbered">
        <h3>{language.pick("Corrected names", "Berichtigte Namen")}</h3>
        <CorrectionList names={names} language={language}/>
      </section>
    }
  </Sheet>
}

// Everyone in the workplace reads this, so it says nothing about declines, corrections or anyone's
// gender.
pub view Notice(dossier: Dossier, council: Roster, names: Names, language: Language) {
  <Sheet kind={:notice} dossier={dossier} seats={council.contest.seats} language={language}>
    <h3>{language.pick("Members", "Mitglieder")}</h3>
    <PresentMembers
      council={council}
      names={names}
      columns={[:seat, :holder, :list]}
      language={language}
    />
    <h3>{language.pick("Reserves", "Ersatzmitglieder")}</h3>
    <Reserves
      contest={council.contest}
      reserves={council.reserves.map(it => names.corrected(it))}
      language={language}
      shows_gender={false}
    />
  </Sheet>
}

// What both papers have. The signatures on the screen are for the record, and aren't shown here.
view Sheet(kind: PaperKind, dossier: Dossier, seats: Size, language: Language, children: view()) {
  form = dossier.form

  <article class="paper light" lang={language.code}>
    <Letterhead kind={kind} form={form} seats={seats} language={language}/>
    children()
    <footer class="unnumbered">
      <SignatureLines committee={form.committee} given={[]} language={language}/>
      <p class="check-code">
        {language.pick("The record’s check code", "Prüfcode der Wahlniederschrift")} " "
        <code>{check_code(form)}</code>
      </p>
      <p class="second-code">
        {language.pick("Second code", "Zweiter Prüfcode")} " " <code>{dossier.second_code()}</code>
      </p>
    </footer>
  </article>
}
