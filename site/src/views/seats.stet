// The fourth step: how the votes become seats.
import ../form/listed_drawings { drawings_of_count }
import ../rules/count { Proceedings }
import ../state
import ./council { Members, Reserves }
import ./drawing_list { CountDrawings, RecordedDrawing }
import ./fields { Part }
import ./lots { OpenTie }
import ./quotients { Quotients }
import ./substitutions { Substitutions }
import ./to_do { ToDo }

pub view SeatsStep() {
  match state.proceedings {
    some(proceedings) => <Stages proceedings={proceedings}/>
    none => {
      <Part title="The seats can’t be counted yet" source="Sitzverteilung">
        <p class="lead">
          "No seat is awarded until the lists are complete and the ballots add up."
        </p>
        <ToDo problems={state.problems.filter(problem => problem.field.is_counted())}/>
      </Part>
    }
  }
}

view Stages(proceedings: Proceedings) {
  if proceedings.open_tie() is some(tie) {
    <OpenTie key={tie} proceedings={proceedings} tie={tie} occasion={:count}/>
  }
  <Part title="Seats by highest quotient" source="Höchstzahlen · § 15(1)–(4) WO">
    <p class="lead">
      "Each list’s votes are divided by 1, 2, 3 and so on, and the highest results win the seats. Nothing is rounded."
    </p>
    <Quotients proceedings={proceedings} language={:english}/>
  </Part>
  if proceedings.adjustment is not none {
    <Part title="The minimum for the minority gender" source="Mindestsitze · § 15(5) WO">
      <Substitutions proceedings={proceedings} language={:english}/>
    </Part>
  }
  if not state.form.drawings.is_empty() {
    <Part title="Lots that were drawn" source="Losentscheid">
      <CountDrawings drawings={drawings_of_count(state.form, proceedings)} language={:english}>
        view row(listed) { <RecordedDrawing listed={listed}/> }
      </CountDrawings>
    </Part>
  }
  if proceedings.council() is some(council) {
    <Part title="Elected" source="Gewählte Mitglieder">
      <Members proceedings={proceedings} council={council} language={:english}/>
    </Part>
    <Part title="Reserves" source="Ersatzmitglieder · § 25 BetrVG">
      <Reserves contest={proceedings.contest} reserves={council.reserves} language={:english}/>
    </Part>
  }
}
