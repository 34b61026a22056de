// The last step: who declines, whose name is corrected, the council that's left, and its papers.
import icons { Icon }
import ../form/corrections { Names }
import ../form/final { Situation }
import ../rules/award { Seat }
import ../rules/roster { Roster }
import ../state
import ./chamber { Chamber }
import ./correction_form { CorrectionForm, CorrectionList }
import ./council { PresentMembers, Reserves }
import ./decline_form { DeclineForm }
import ./decline_list { DeclineList }
import ./fields { Part }
import ./final_papers { Addendum, Notice }
import ./lots { OpenTie }
import ./record { Toolbar }

table Printout | label: Str {
  notice       | "Notice"
  addendum     | "Addendum"
}

var printout = Printout.notice

pub view CouncilStep() {
  if state.situation is some(situation) and state.names is some(names) {
    <Stages situation={situation} names={names}/>
  } else {
    <Part title="Sign the record first" source="Wahlniederschrift · § 16 WO">
      <p>"This step opens once the chair and at least one other member have signed the record."</p>
      <button class="primary add" on.click={state.open_step(:record)}>"Go to the record"</button>
    </Part>
  }
}

view Stages(situation: Situation, names: Names) {
  if not situation.mix_ups.is_empty() { <MixUps situation={situation}/> }
  if situation.to_draw is some(tied) and state.proceedings is some(proceedings) {
    <OpenTie key={tied.at} proceedings={proceedings} tie={tied.tie} occasion={:decline(tied.at)}/>
  }
  <Part title="Declines" source="Ablehnung der Wahl · § 17 WO">
    <p class="lead">
      "Any member or reserve may decline. Declines apply in the order entered, and can be withdrawn but not edited or erased. Deadlines aren’t checked."
    </p>
    <DeclineForm contest={situation.contest} names={names}/>
    <DeclineList situation={situation} names={names}/>
  </Part>
  <Part title="Corrected names" source="Berichtigung von Namen">
    <p class="lead">
      "A correction moves nobody, and the record keeps its spelling. It’s listed in the addendum and can’t be erased, but the name can be corrected again."
    </p>
    <CorrectionForm contest={situation.contest} names={names}/>
    <CorrectionList names={names} language={:english}/>
  </Part>
  if situation.council is some(council) {
    <div class="step present">
      <Part title="The present council" source="Mitglieder">
        <PresentMembers
          council={council}
          names={names}
          columns={[:seat, :holder, :gender, :list]}
          language={:english}
        />
      </Part>
      <Part title="Reserves" source="Ersatzmitglieder · § 25 BetrVG">
        <Reserves
          contest={council.contest}
          reserves={council.reserves.map(it => names.corrected(it))}
          language={:english}
        />
      </Part>
    </div>
    <Papers situation={situation} council={council} names={names}/>
  }
}

view MixUps(situation: Situation) {
  <section class="part mix-ups" aria-label="A mix-up of names">
    <header>
      <h2><Icon name={icons.triangle_alert}/>"A mix-up of names stops the result"</h2>
    </header>
    for found in situation.mix_ups key found.decline {
      decline = situation.declines.get(found.decline)?.decline else continue
      person = found.row.person
      <p class="stakes">
        "Decline {found.decline + 1} was entered for {decline.name}. That name now belongs to a candidate in another row: no. {person.place} on list {person.list + 1}."
      </p>
    }
    <p>
      "Withdraw the decline, and enter it again if that person does decline. Or reopen the form and mend it. Until then, no council is shown, and neither paper can be printed."
    </p>
  </section>
}

// Only one is drawn at a time, so that the declines are never printed with the notice.
view Papers(situation: Situation, council: Roster, names: Names) {
  language = record.language.value

  <Toolbar label="Language of the papers">
    <div class="segmented" role="group" aria-label="Paper">
      for choice in Printout.all {
        <button aria-pressed={@printout == choice} on.click={@printout = choice}>
          {choice.label}
        </button>
      }
    </div>
  </Toolbar>
  match @printout {
    :notice => <Notice dossier={state.dossier} council={council} names={names} language={language}/>
    :addendum => <Addendum
      dossier={state.dossier}
      situation={situation}
      names={names}
      language={language}
    />
  }
}

// It takes the place of the panel that shows the record's council.
pub view PresentSummary() {
  council = state.situation?.council else return
  names = state.names else return
  seats = council.seats().map(seat => Seat { ..seat, holder: names.corrected(seat.holder) })

  <aside class="part summary" aria-label="The council after the declines">
    <h2>"The council"</h2>
    <Chamber contest={council.contest} seats={seats}/>
  </aside>
}
