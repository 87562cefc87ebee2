// How the screen is laid out, and what each key does.
import extra/term_ui as ui
import ./app { App }
import ./clock
import ./comparison { Comparison }
import ./comparison_page
import ./flow_form { Form }
import ./footer
import ./graphs
import ./help
import ./map
import ./palette
import ./plan
import ./results
import ./study { Study }
import ./trails
import ./wording

const side_columns = 38
const table_rows = 10
const footer_rows = 3
const least_columns = plan.least_columns + side_columns
const least_rows = plan.least_rows + footer_rows

// This runs again after every key or timer, so the state changes only inside their handlers.
pub fn show(edit app: App) {
  // The roads are only emptied on request.
  claim never uses Study.restart except [pace_keys]

  ui.with_size((columns, rows) => {
    if columns < least_columns or rows < least_rows {
      ui.text("Enlarge the terminal to {least_columns}×{least_rows}, or press q to quit.")
    } else if app.mode is :comparison(page) {
      comparison_page.show(page, app.shelf, app.study.junction.entrances, rows)
    } else {
      screen(app, columns, rows)
    }
  })

  ui.intercept_keys(_ => {
    app.keeping = none
    false
  })

  if app.mode is :comparison(_) { comparison_keys(edit app) } else { junction_keys(edit app) }
  clock.run(edit app)
  if ui.is_pressed(:char('q')) { ui.quit() }
  if ui.is_pressed(:char('?')) { app.shows_help = true }
  if app.shows_help { app.shows_help = help.show() }
}

fn screen(app: App, columns: Size, rows: Size) {
  map_columns = plan.columns_used(columns - side_columns, rows - footer_rows)
  ui.row(height: :fill, gap: 1, () => {
    ui.canvas(width: :fixed(map_columns), (edit frame) => {
      map.draw(edit frame, app.study.junction, app.selected, app.study.followed?.car)
    })

    ui.column(width: :fill, () => side_panel(app))
  })

  ui.column(height: :fixed(footer_rows), () => footer.show(app))
}

fn side_panel(app: App) {
  pace = if app.is_paused { "paused" } else { "{app.speed().factor()}×" }
  ui.row(() => {
    ui.label("Once More Around", style: palette.heading, width: :fill)
    ui.label("{pace}  {wording.clock(app.study.junction.now)}")
  })

  graphs.show(app.study, app.selected)
  ui.column(height: :fixed(table_rows), () => {
    if app.mode is :form(form) { form.show(app.study.demand) } else { results.show(app.study) }
  })
}

fn junction_keys(edit app: App) {
  if edit app.mode is :form(form) {
    if not form.handle_keys(edit app.study) { app.mode = :watching }
  } else {
    change_entrances(edit app)
    choose_trail(edit app)
    if ui.is_pressed(:char('e')) { app.study.block_exit(app.selected) }
    if ui.is_pressed(:char('d')) { app.mode = :form(Form(app.selected)) }
    if ui.is_pressed(:char('k')) { app.keep_layout() }
    if ui.is_pressed(:char('c')) { app.mode = :comparison(Comparison(app.study, app.shelf)) }
  }

  pace_keys(edit app)
}

fn comparison_keys(edit app: App) {
  // The live run is left alone, unless another layout is put on the junction, as one change.
  claim if Study.apply never called { identical(app.study, old app.study) }
  claim Study.apply.calls.size <= 1
  claim before Study.apply(experiment, change) {
    change is :layout(layout)
      and layout != experiment.junction.entrances
      and Comparison.handle_keys returned :put_on(layout)
  }

  :comparison(page) = edit app.mode else return
  match page.handle_keys(edit app.shelf) {
    :stay => return
    :close => {}
    :put_on(layout) => if layout != app.study.junction.entrances {
      app.study.apply(:layout(layout))
    }
  }

  app.mode = :watching
}

fn change_entrances(edit app: App) {
  if ui.is_pressed(:up) { app.selected = :north }
  if ui.is_pressed(:right) { app.selected = :east }
  if ui.is_pressed(:down) { app.selected = :south }
  if ui.is_pressed(:left) { app.selected = :west }

  road = app.selected
  if ui.is_pressed(:char('l')) { app.study.apply(:repaint(road, :left)) }
  if ui.is_pressed(:char('a')) { app.study.apply(:repaint(road, :ahead)) }
  if ui.is_pressed(:char('r')) { app.study.apply(:repaint(road, :right)) }
  if ui.is_pressed(:char('b')) { app.study.apply(:bypass(road)) }
  if ui.is_pressed(:char('s')) { app.study.apply(:signal(road)) }
}

fn choose_trail(edit app: App) {
  edit experiment = app.study
  all = experiment.junction.traffic.cars
  if ui.is_pressed(:char('t')) {
    experiment.followed = trails.next_from(app.selected, all, experiment.followed)
  }

  if ui.is_pressed(:char('w')) { experiment.followed = trails.worst_off(all) }
  if ui.is_pressed(:escape) { experiment.followed = none }
}

fn pace_keys(edit app: App) {
  if ui.is_pressed(:char(' ')) { app.is_paused = not app.is_paused }
  if ui.is_pressed(:char('+')) or ui.is_pressed(:char('=')) { app.speed_up() }
  if ui.is_pressed(:char('-')) { app.slow_down() }
  if ui.is_pressed(:char('n')) { app.study.restart() }
  if ui.is_pressed(:char('.')) {
    app.is_paused = true
    app.study.run(1)
  }
}
