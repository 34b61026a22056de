// What the record, the addendum and the notice all have.
import ../form/dossier { Signature }
import ../form/form { Form, Member }
import ../form/typed { tidy }
import ../report/heading { PaperKind, kicker, preamble, title }
import ../report/words { Language, date_text }

pub view Letterhead(kind: PaperKind, form: Form, seats: Size, language: Language) {
  <header>
    <p class="kicker">{kicker(kind, language)}</p>
    <h2>{title(kind, language)}</h2>
    <p class="workplace">{tidy(form.workplace)}</p>
    <p class="preamble">{preamble(kind, form.counted_on, seats, language)}</p>
  </header>
}

// Each member has a line to sign on in ink, whether or not they've signed on the screen.
pub view SignatureLines(committee: List<Member>, given: List<Signature>, language: Language) {
  <h3>{language.pick("The election committee", "Der Wahlvorstand")}</h3>
  <div class="signatures">
    for at, member in committee {
      day = given
        .first_where(it => it.member == member.id)
        .map(it => date_text(it.signed_on, language))
      <div class="signature" class.given={day is not none}>
        <b>{tidy(member.name)}</b>
        <span>
          if at == 0 {
            {language.pick("Chair", "Vorsitz")}
          } else {
            {language.pick("Member", "Mitglied")}
          }
        </span>
        if day is some(date) {
          <small>
            {language.pick("Signed on screen, {date}", "Am Bildschirm gezeichnet, {date}")}
          </small>
        }
      </div>
    }
  </div>
}
