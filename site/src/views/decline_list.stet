// Draws each decline with what came of it, for the page and for the addendum.
import ../form/corrections { Names }
import ../form/final { ListedDecline, Situation }
import ../form/listed_drawings { drawings_of_decline }
import ../report/declining { outcome, reasons, who_declined }
import ../report/words { Language, date_text }
import ../rules/contest { Contest }
import ../state
import ./drawing_list { RecordedDrawing }
import ./withdrawal { WithdrawButton }

pub view DeclineList(situation: Situation, names: Names) {
  for listed in situation.declines {
    (at, decline) = (listed.at, listed.decline)
    <section class="decline" class.withdrawn={decline.withdrawn_because is not none}>
      <div class="recorded">
        <h3>"{at + 1}. {who_declined(names, decline, :english)}"</h3>
        if decline.withdrawn_because is none { <WithdrawButton subject={:decline(at)}/> }
      </div>
      <DeclineNote contest={situation.contest} names={names} listed={listed} language={:english}/>
      for drawing in drawings_of_decline(state.form, listed) { <RecordedDrawing listed={drawing}/> }
    </section>
  }
}

pub view DeclineNote(contest: Contest, names: Names, listed: ListedDecline, language: Language) {
  day = date_text(listed.decline.declined_on, language)

  <p class="dated">{language.pick("Declined on {day}.", "Hat die Wahl am {day} abgelehnt.")}</p>
  <p class="outcome"><b>{outcome(contest, names, listed.status, language)}</b></p>
  if listed.status is :applied(:refilled(refill)) {
    for reason in reasons(contest, names, refill, language) { <p class="reason">{reason}</p> }
  }
}
