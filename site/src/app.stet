// The page: a welcome until an election is started, and then the form's steps.
import icons { Icon }
import ./form/examples { worked_example }
import ./form/form { Form }
import ./state
import ./views/election { ElectionStep }

view Page() {
  <header class="masthead">
    <h1><Icon name={icons.vote}/>"Works Council Election Record"</h1>
  </header>
  if state.is_started {
    <main class="desk"><div class="step"><ElectionStep/></div></main>
  } else {
    <main class="welcome">
      <button class="primary" on.click={state.start(Form.blank())}>"Start a new record"</button>
      <button on.click={state.start(worked_example())}>"Explore an example"</button>
    </main>
  }
}
