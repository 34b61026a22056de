// The pieces that every step of the form is made from.
import ../form/field { Field }
import ../state

pub view TextField(
  field: Field,
  label: Str,
  text: Str,
  hint: Str = "",
  is_count: Bool = false,
  on.enter: Text,
) {
  <div class="field" class.count={is_count}>
    <label for={field.id()}>{label}</label>
    <input
      id={field.id()}
      autocomplete="off"
      inputmode={if is_count { "numeric" } else { "text" }}
      aria-invalid={state.mistake_in(field) is not none}
      aria-describedby="about-{field.id()}"
      value={text}
      on.input={on.enter(value)}
    />
    <div id="about-{field.id()}" class="about">
      if not hint.is_empty() { <small>{hint}</small> }
      <Mistake field={field}/>
    </div>
  </div>
}

pub view Mistake(field: Field) {
  if state.mistake_in(field) is some(message) { <p class="mistake" role="alert">{message}</p> }
}

// A titled part of a step. `source` is the German term, or the rule that the part follows.
pub view Part(title: Str, source: Str, children: view()) {
  <section class="part">
    <header><h2>{title}</h2><span class="source" lang="de">{source}</span></header>
    children()
  </section>
}

// A list's number on the ballot paper, in the color that the list has everywhere.
pub view ListMark(position: Size) {
  <span class="list-mark tint-{position % 8}">"{position + 1}"</span>
}
