// What each key does. A key goes only to the first handler that asks for it.
import extra/term_ui as ui
import ./app { App }
import ./comparison { Comparison }
import ./flow_form { Form }
import ./study { Study }
import ./trails

pub fn handle(edit app: App) {
  dismiss_message(edit app)
  if ui.is_pressed(:char('q')) { ui.quit() }
  if ui.is_pressed(:char('?')) { app.shows_help = true }

  match app.mode {
    :watching => watching_keys(edit app)
    :form(_) => form_keys(edit app)
    :comparison(_) => comparison_keys(edit app)
  }
}

// What `k` says lasts until the next key, even one that nothing asks for. Only an interceptor sees
// every key, and this one returns false so that the key still does its own job.
fn dismiss_message(edit app: App) {
  ui.intercept_keys(_ => {
    app.keeping = none
    false
  })
}

fn watching_keys(edit app: App) {
  change_entrances(edit app)
  choose_trail(edit app)
  pause_or_rerun(edit app)
  change_pace(edit app)
  if ui.is_pressed(:char('e')) { app.study.block_exit(app.selected) }
  if ui.is_pressed(:char('d')) { app.mode = :form(Form(app.selected)) }
  if ui.is_pressed(:char('k')) { app.keep_layout() }
  if ui.is_pressed(:char('c')) { app.mode = :comparison(Comparison(app.study, app.shelf)) }
}

// Space and `n` work between flows. The form takes every other character, so that the point in
// 41.5 or the sign in -50 gets the flow refused, and doesn't change the pace.
fn form_keys(edit app: App) {
  if app.mode is :form(open) and not open.is_typing() { pause_or_rerun(edit app) }

  :form(form) = edit app.mode else return
  if not form.handle_keys(edit app.study) { app.mode = :watching }
}

fn comparison_keys(edit app: App) {
  // The live run is left alone, unless another layout is put on the junction, as one change.
  claim if Study.apply never called { identical(app.study, old app.study) }
  claim Study.apply.calls.size <= 1
  claim before Study.apply(experiment, change) {
    change is :layout(layout)
      and layout != experiment.junction.entrances
      and Comparison.handle_keys returned :put_on(layout)
  }

  :comparison(page) = edit app.mode else return
  match page.handle_keys(edit app.shelf) {
    :stay => return
    :close => {}
    :put_on(layout) => if layout != app.study.junction.entrances {
      app.study.apply(:layout(layout))
    }
  }

  app.mode = :watching
}

fn change_entrances(edit app: App) {
  if ui.is_pressed(:up) { app.selected = :north }
  if ui.is_pressed(:right) { app.selected = :east }
  if ui.is_pressed(:down) { app.selected = :south }
  if ui.is_pressed(:left) { app.selected = :west }

  road = app.selected
  if ui.is_pressed(:char('l')) { app.study.apply(:repaint(road, :left)) }
  if ui.is_pressed(:char('a')) { app.study.apply(:repaint(road, :ahead)) }
  if ui.is_pressed(:char('r')) { app.study.apply(:repaint(road, :right)) }
  if ui.is_pressed(:char('b')) { app.study.apply(:bypass(road)) }
  if ui.is_pressed(:char('s')) { app.study.apply(:signal(road)) }
}

fn choose_trail(edit app: App) {
  edit experiment = app.study
  all = experiment.junction.traffic.cars
  if ui.is_pressed(:char('t')) {
    experiment.followed = trails.next_from(app.selected, all, experiment.followed)
  }

  if ui.is_pressed(:char('w')) { experiment.followed = trails.worst_off(all) }
  if ui.is_pressed(:escape) { experiment.followed = none }
}

fn pause_or_rerun(edit app: App) {
  if ui.is_pressed(:char(' ')) { app.is_paused = not app.is_paused }
  if ui.is_pressed(:char('n')) { app.study.restart() }
}

fn change_pace(edit app: App) {
  if ui.is_pressed(:char('+')) or ui.is_pressed(:char('=')) { app.speed_up() }
  if ui.is_pressed(:char('-')) { app.slow_down() }
  if ui.is_pressed(:char('.')) {
    app.is_paused = true
    app.study.run(1)
  }
}
