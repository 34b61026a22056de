// The page: a welcome until an election is started, and then the form's steps.
import icons { Icon }
import widgets/dialog
import widgets/toasts
import ./form/examples { tied_example, worked_example }
import ./form/form { Form }
import ./state
import ./views/steps { Steps }

view Page() {
  <header id="masthead" class="masthead">
    <h1><Icon name={icons.vote}/>"Works Council Election Record"</h1>
  </header>
  if state.is_started {
    <Steps/>
  } else {
    <main class="welcome">
      <button class="primary" on.click={state.start(Form.blank())}>"Start a new record"</button>
      <button on.click={state.start(worked_example())}>"Explore an example"</button>
      <button on.click={state.start(tied_example())}>"See a tie"</button>
    </main>
  }
  <dialog.ConfirmDialog/>
  <toasts.ToastList/>
}
