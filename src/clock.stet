// What happens as real time passes. The traffic runs, or the comparison's hours are worked out.
import extra/term_ui as ui
import ./app { App }

// With a shorter beat, a key that's slow to read never gets its turn.
const trial_beat = 5ms

pub fn run(edit app: App) {
  // Time alone doesn't touch the live run while the help, the form or the comparison is open.
  claim if old app.shows_help or old app.mode is :form(_) | :comparison(_) {
    identical(app.study, old app.study)
  }

  if app.is_traffic_running() and ui.every("beat", app.speed().beat) {
    app.study.run(app.speed().seconds)
  }

  // One hour is run at each beat. It takes some hundredths of a second, so no key has long to wait.
  if edit app.mode is :comparison(page) {
    if not page.is_ready(app.shelf) and ui.every("trial", trial_beat) {
      page.run_next_hour(app.shelf)
    }
  }
}
