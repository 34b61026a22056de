// The page: a welcome until an election is started, and then the form's steps.
import site
import widgets/dialog
import widgets/toasts
import ./state
import ./views/masthead { Masthead }
import ./views/steps { Steps }
import ./views/welcome { Welcome }
import ./views/withdrawal { WithdrawalDialog }

// The built page works from any folder of any host.
const config = site.Config { base: "./" }

view Page() {
  <Masthead/>
  if state.is_started { <Steps/> } else { <Welcome/> }
  <dialog.ConfirmDialog/>
  <WithdrawalDialog/>
  <toasts.ToastList/>
}
