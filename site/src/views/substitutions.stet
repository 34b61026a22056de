// Draws each substitution with its reasons, for the page and for the record.
import icons { Icon }
import ../report/substituting { conclusion, finding, reasons }
import ../report/words { Language, gender_label }
import ../rules/candidates { Candidate }
import ../rules/count { Proceedings }
import ../rules/minimum { Substitution }
import ./fields { ListMark }

pub view Substitutions(proceedings: Proceedings, language: Language) {
  <p class="minimum-note">{finding(proceedings, language)}</p>
  for step in proceedings.substitutions() key step.seat {
    <div class="substitution">
      <Swap step={step} language={language}/>
      for reason in reasons(proceedings, step, language) { <p class="reason">{reason}</p> }
    </div>
  }
  if conclusion(proceedings, language) is some(note) { <p class="minimum-note">{note}</p> }
}

pub view Swap(step: Substitution, language: Language) {
  <div class="swap">
    <b class="which-seat">{language.pick("Seat", "Sitz")} " {step.seat + 1}"</b>
    <Person
      class="leaving"
      candidate={step.leaving.holder}
      role={language.pick("gives way", "weicht")}
      language={language}
    />
    <Icon name={icons.arrow_right}/>
    <Person
      class="entering"
      candidate={step.entering.holder}
      role={language.pick("comes in", "rückt ein")}
      language={language}
    />
  </div>
}

view Person(candidate: Candidate, role: Str, language: Language, class: HtmlName) {
  <div class="person {class}">
    <ListMark position={candidate.list}/>
    <div>
      <b>{candidate.name}</b>
      <small>
        "{gender_label(candidate.gender, language)}, {language.pick("no.", "Platz")} {candidate.place} · {role}"
      </small>
    </div>
  </div>
}
