// Lays out the screen, and then gives the keys and the clock their turn.
import extra/term_ui as ui
import ./app { App }
import ./clock
import ./comparison_page
import ./footer
import ./graphs
import ./help
import ./keys
import ./map
import ./palette
import ./plan
import ./results
import ./study { Study }
import ./wording

const side_columns = 38
const table_rows = 10
const footer_rows = 3
const least_columns = plan.least_columns + side_columns
const least_rows = plan.least_rows + footer_rows

// This runs again after every key or timer, so the state changes only inside their handlers.
pub fn show(edit app: App) {
  // The roads are only emptied on request.
  claim never uses Study.restart except [keys.pause_or_rerun]

  draw(app)
  keys.handle(edit app)
  clock.run(edit app)

  // The help is a dialog, so it takes every key for as long as it's shown.
  if app.shows_help { app.shows_help = help.show() }
}

fn draw(app: App) {
  ui.with_size((columns, rows) => {
    if columns < least_columns or rows < least_rows {
      ui.text("Enlarge the terminal to {least_columns}×{least_rows}, or press q to quit.")
    } else if app.mode is :comparison(page) {
      comparison_page.show(page, app.shelf, app.study.junction.entrances, rows)
    } else {
      junction_page(app, columns, rows)
    }
  })
}

fn junction_page(app: App, columns: Size, rows: Size) {
  map_columns = plan.columns_used(columns - side_columns, rows - footer_rows)
  ui.row(height: :fill, gap: 1, () => {
    ui.canvas(width: :fixed(map_columns), (edit frame) => {
      map.draw(edit frame, app.study.junction, app.selected, app.study.followed?.car)
    })

    ui.column(width: :fill, () => side_panel(app))
  })

  ui.column(height: :fixed(footer_rows), () => footer.show(app))
}

fn side_panel(app: App) {
  pace = if app.is_paused { "paused" } else { "{app.speed().factor()}×" }
  ui.row(() => {
    ui.label("Once More Around", style: palette.heading, width: :fill)
    ui.label("{pace}  {wording.clock(app.study.junction.now)}")
  })

  graphs.show(app.study, app.selected)
  ui.column(height: :fixed(table_rows), () => {
    if app.mode is :form(form) { form.show(app.study.demand) } else { results.show(app.study) }
  })
}
