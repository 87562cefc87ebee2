// Draws the page on which the kept layouts stand side by side.
import extra/term_ui as ui
import extra/tui { Run, Style }
import ./comparison { Comparison }
import ./drivers { Group }
import ./entrances { Layout }
import ./footer { Keys }
import ./layouts { Letter, Shelf }
import ./palette
import ./results
import ./scores { Figure, Mark, Score }
import ./trials { Trials, hours_compared }

const column_names = "delay  laps queue"
const divider = Run { text: "│", style: palette.muted }

const closing_keys: Keys = [("esc", "close"), ("?", "help"), ("q", "quit")]

table symbol(mark: Mark?) -> Run {
  some(:better) => Run { text: "✓", style: Style { color: :green } }
  some(:worse)  => Run { text: "✗", style: Style { color: :red } }
  none          => Run { text: " " }
}

// `present` is the layout that's on the junction.
pub fn show(page: Comparison, shelf: Shelf, present: Layout) {
  baseline = shelf.baseline else return show_nothing_kept()
  is_ready = page.trials.are_done(shelf.layouts())
  if is_ready { title() } else { progress(page.trials, shelf.layouts()) }

  heading(shelf, letter => {
    role = if letter == baseline { " baseline" } else { "" }
    Run { text: "{letter.title}{role}", style: palette.heading }
  })

  heading(shelf, letter => {
    Run { text: if shelf.layout(letter) == present { "on the junction" } else { "" } }
  })

  heading(shelf, _ => Run { text: column_names, style: palette.muted })
  for group in results.groups {
    var runs: List<Run> = [results.row_name(group)]
    if is_ready {
      standard = score_of(page, shelf, baseline, group)
      for letter in shelf.letters() {
        runs += cells(score_of(page, shelf, letter, group), standard)
      }
    }

    ui.styled_text(runs, wraps: false)
  }

  legend()
  ui.spacer()
  footer.key_line("", closing_keys)
}

fn show_nothing_kept() {
  ui.label("There are no layouts to compare.", style: palette.heading)
  ui.label("Close this page, and press k to keep the one that's on the junction.")
  ui.spacer()
  footer.key_line("", closing_keys)
}

fn score_of(page: Comparison, shelf: Shelf, letter: Letter, group: Group) -> Score {
  layout = shelf.layout(letter) else panic("only layouts that are kept are drawn")
  hours = page.trials.ten_hours(layout) else panic("no figure is drawn until all hours are done")
  Score(hours, group)
}

fn title() {
  units = "seconds of delay per car, extra laps per 100 cars, longest queue"
  ui.styled_text([Run { text: "In ten hours: ", style: palette.heading }, Run { text: units }])
}

fn progress(hours: Trials, all: [Layout]) {
  done = all.sum(layout => hours.hours_done(layout))
  ui.label("Working out the figures: {done} of {all.size * hours_compared} hours", palette.heading)
}

fn heading(shelf: Shelf, above: fn(Letter) -> Run) {
  var runs: List<Run> = [Run { text: " ".repeat(results.name_width) }]
  for letter in shelf.letters() {
    cell = above(letter)
    runs += [divider, Run { ..cell, text: cell.text.pad_end(column_names.size) }]
  }

  ui.styled_text(runs, wraps: false)
}

fn cells(score: Score, baseline: Score) -> List<Run> {
  queue = match score.longest_queue {
    some(cars) => results.number(cars)
    none => Run { text: " ".repeat(results.number_width) }
  }

  [divider] + marked(score.delay, baseline.delay) + marked(score.laps, baseline.laps) + [queue]
}

fn marked(figure: Figure, baseline: Figure) -> List<Run> {
  mark = symbol(figure.mark(baseline))
  [results.number(figure.overall, mark.style), mark]
}

fn legend() {
  meaning = Run { text: " worse: lower or higher than the baseline's, both overall and in at" }
  ui.styled_text([symbol(:better), Run { text: " better, " }, symbol(:worse), meaning])
  ui.label("least nine of the ten hours. A tie or a missing figure counts for neither.")
}
