// The first step: the workplace, the rules that the committee was given, and the committee itself.
import icons { Icon }
import time
import ../form/advice { advice_on }
import ../form/field { Field }
import ../form/form { Member, Minority }
import ../state { change }
import ./fields { Mistake, Part, TextField }

pub view ElectionStep() {
  <Workplace/>
  <Rules/>
  <SecondOpinion/>
  <Committee/>
}

view Workplace() {
  <Part title="The workplace" source="Betrieb">
    <div class="fields">
      <TextField
        field={:workplace}
        label="Company and site"
        text={state.form.workplace}
        on.enter={change(it => it.workplace = value)}
      />
      <CountDate/>
    </div>
  </Part>
}

// The field is read as text. Read as a date, what isn't one would leave the last date in the form.
view CountDate() {
  var unread = ""
  live is_unread = state.form.counted_on is none and not @unread.is_empty()

  fn enter(text: Str) {
    day = time.Date.parse(text)
    @unread = if day is none { text } else { "" }
    change(it => it.counted_on = day)
  }

  <div class="field count">
    <label for={Field.counted_on.id()}>"Date of the count"</label>
    <input
      type="date"
      id={Field.counted_on.id()}
      aria-invalid={@is_unread or state.mistake_in(:counted_on) is not none}
      value={state.form.counted_on.map(day => "{day}") else @unread}
      on.input={enter(value)}
    />
    if @is_unread {
      <p class="mistake" role="alert">"A year has four digits."</p>
    }
    <Mistake field={:counted_on}/>
  </div>
}

view Rules() {
  <Part title="The rules you were given" source="Wahlausschreiben · § 3 WO">
    <p class="lead">"Copy these from the election notice."</p>
    <div class="fields">
      <TextField
        field={:seats}
        label="Seats on the council"
        is_count
        text={state.form.seats}
        on.enter={change(it => it.seats = value)}
      />
      <div class="field">
        <label for={Field.minority.id()}>"Gender in the minority"</label>
        <select
          id={Field.minority.id()}
          value={state.form.minority}
          on.change={change(it => it.minority = value)}
        >
          <option value="">"Choose…"</option>
          for minority in Minority.all { <option value={minority.name}>{minority.label}</option> }
        </select>
      </div>
      if state.form.minority?.gender is not none {
        <TextField
          field={:minimum}
          label="Its minimum of seats"
          is_count
          text={state.form.minimum}
          on.enter={change(it => it.minimum = value)}
        />
      }
    </div>
  </Part>
}

view SecondOpinion() {
  live advice = advice_on(state.form)

  <Part title="A second opinion" source="Optional · § 9 BetrVG, § 5 WO">
    <p class="lead">
      "Give the workforce on the day of the notice, and the form checks those rules against the law. The count follows your figures either way."
    </p>
    <div class="fields">
      <TextField
        field={:women_employed}
        label="Women employed"
        is_count
        text={state.form.women_employed else ""}
        on.enter={change(it => it.women_employed = value)}
      />
      <TextField
        field={:men_employed}
        label="Men employed"
        is_count
        text={state.form.men_employed else ""}
        on.enter={change(it => it.men_employed = value)}
      />
    </div>
    if not @advice.is_empty() {
      <ul class="checks advice">
        for item in @advice key item.text {
          <li class={if item.agrees { "agrees" } else { "doubt" }}>
            <Icon name={if item.agrees { icons.circle_check } else { icons.circle_alert }}/>
            <p>
              {item.text} if not item.agrees { " Check the election notice." }
            </p>
          </li>
        }
      </ul>
    }
  </Part>
}

view Committee() {
  fn add_member() {
    state.add(:member)
    if state.form.committee.last() is some(member) { Window.focus(Field.member(member.id).id()) }
  }

  <Part title="The election committee" source="Wahlvorstand · § 16(2) WO">
    <p class="lead">"The chair and at least one other voting member will sign the record."</p>
    <div class="members" tabindex="-1">
      for at, member in state.form.committee { <MemberField member={member} number={at + 1}/> }
    </div>
    <button class="ghost add" on.click={add_member()}>
      <Icon name={icons.plus}/>"Add a member"
    </button>
  </Part>
}

view MemberField(member: Member, number: Int) {
  id = member.id

  <div class="member">
    <TextField
      field={:member(id)}
      label={if number == 1 { "Chair" } else { "Member {number}" }}
      text={member.name}
      on.enter={change(it => it.change_member(id, found => found.name = value))}
    />
    if number > 2 {
      <button
        class="ghost icon"
        aria-label="Remove member {number}"
        on.click={change(it => it.committee.retain(other => other.id != id))}
      >
        <Icon name={icons.x}/>
      </button>
    }
  </div>
}
