// The third step: the ballot figures, and whether they agree.
import icons { Icon }
import ../form/field { Field }
import ../form/form { ListEntry }
import ../form/sums { Check, percent }
import ../rules/ballots { Figures }
import ../state { change }
import ./fields { Part, TextField }

pub view BallotsStep() {
  <Voters/>
  <Piles/>
  <Part title="Do the figures agree?" source="Abgleich">
    match state.figures {
      some(figures) => {
        <Bars figures={figures}/>
        <ul class="checks">
          for check in Check.all { <CheckLine check={check} figures={figures}/> }
        </ul>
      }
      none => <p class="muted">
        "The checks run as soon as every figure above is in. Enter 0 where there were none."
      </p>
    }
  </Part>
}

view Voters() {
  <Part title="Who voted" source="Wählerliste · §§ 12, 26 WO">
    <p class="lead">"Take these from the register of voters, before looking at the piles."</p>
    <div class="fields">
      <TextField
        field={:eligible}
        label="Eligible voters"
        is_count
        text={state.form.eligible}
        on.enter={change(it => it.eligible = value)}
      />
      <TextField
        field={:in_person}
        label="Voted in person"
        is_count
        text={state.form.in_person}
        on.enter={change(it => it.in_person = value)}
      />
      <TextField
        field={:postal}
        label="Voted by post"
        hint="Only those put in the box"
        is_count
        text={state.form.postal}
        on.enter={change(it => it.postal = value)}
      />
    </div>
  </Part>
}

view Piles() {
  <Part title="What was in the box" source="Stimmauszählung · § 14 WO">
    <div class="fields">
      <TextField
        field={:cast}
        label="Ballots cast"
        hint="Postal ones included"
        is_count
        text={state.form.cast}
        on.enter={change(it => it.cast = value)}
      />
      <TextField
        field={:spoiled}
        label="Spoiled ballots"
        hint="Blank ones included"
        is_count
        text={state.form.spoiled}
        on.enter={change(it => it.spoiled = value)}
      />
    </div>
    <div class="fields">
      for at, list in state.form.lists { <VotesField list={list} position={at}/> }
    </div>
  </Part>
}

view VotesField(list: ListEntry, position: Size) {
  id = list.id

  <div class="pile tint-{position % 8}">
    <TextField
      field={:votes(id)}
      label="Votes for list {position + 1}"
      hint={list.name}
      is_count
      text={list.votes}
      on.enter={change(it => it.change_list(id, found => found.votes = value))}
    />
  </div>
}

// The three counts to one scale, so that they line up when they agree.
view Bars(figures: Figures) {
  voted = Int(figures.in_person) + figures.postal
  sorted = figures.valid() + figures.spoiled
  scale = [Int(figures.eligible), Int(figures.cast), voted, sorted, 1].max() else 1

  <div class="bars" aria-hidden="true">
    <Bar label="Eligible" total={figures.eligible}>
      <Segment
        class="pale"
        count={figures.eligible}
        scale={scale}
        text="{percent(figures.cast, figures.eligible)}% turnout"
      />
    </Bar>
    <Bar label="Voted" total={voted}>
      <Segment class="deep" count={figures.in_person} scale={scale} text="in person"/>
      <Segment class="mid" count={figures.postal} scale={scale} text="by post"/>
    </Bar>
    <Bar label="In the box" total={figures.cast}>
      <Segment class="deep" count={figures.cast} scale={scale} text="cast"/>
    </Bar>
    <Bar label="In the piles" total={sorted}>
      for at, votes in figures.votes key at {
        <Segment class="tint-{at % 8}" count={votes} scale={scale} text="list {at + 1}"/>
      }
      <Segment class="spoiled" count={figures.spoiled} scale={scale} text="spoiled"/>
    </Bar>
  </div>
}

view Bar(label: Str, total: Int, children: view()) {
  <span>{label}</span>
  <div class="bar">children()</div>
  <b>"{total}"</b>
}

view Segment(count: Int, scale: Int, text: Str, ...div) {
  if count > 0 {
    <div style.width="{percent(count, scale)}%" title="{count}" ...>
      if count * 8 > scale { {text} }
    </div>
  }
}

view CheckLine(check: Check, figures: Figures) {
  mistake = state.mistake_in(:sum(check))

  <li id={Field.sum(check).id()} tabindex="-1" class.failed={mistake is not none}>
    <Icon name={if mistake is none { icons.circle_check } else { icons.circle_alert }}/>
    <div>
      <p class="finding">{mistake else check.finding(figures)}</p>
      <p class="equation">{check.equation(figures)}</p>
    </div>
  </li>
}
