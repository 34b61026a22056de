stet 56 sha384:658c0ceddce032c2ec93ad0d6c2df790ca35b82e3f3ce2910de0543e517042ed50e513aa28f6096ac7d51be6bb79e9c1

// The sites that the page may load from or send to. It checks each address against this as it runs (stet doc NEEDS, Pages).
limits site
  may connect to self
  // Another tab may change the election while a question is open. state.confirm sees to that, as
  // state.is_as_asked does for a dialog with a field, and a signature names the form that it's for.
  only site/src/state, site/src/views/signing may use widgets/dialog.confirm

ui site/
