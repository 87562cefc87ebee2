// Draws the page on which the kept layouts stand side by side.
import extra/term_ui as ui
import extra/tui { Run, Style }
import ./columns
import ./comparison { Comparison }
import ./drivers { Group, groups }
import ./entrances { Layout }
import ./footer { Keys }
import ./layouts { Letter, Shelf }
import ./palette
import ./roads { Road, Turn }
import ./scores { Figure, Mark, Score }
import ./trials { Trials, hours_compared }
import ./wording

// With four layouts, the page fills 24 rows. This many leave a blank line between its parts.
const roomy_rows = 28

const column_names = "delay  laps queue"
const divider = Run { text: "│", style: palette.muted }

const layout_keys: Keys = [
  ("←→", "layout"),
  ("↑↓", "row"),
  ("b", "baseline"),
  ("x", "forget"),
  ("enter", "apply"),
]

const closing_keys: Keys = [("esc", "close"), ("?", "help"), ("q", "quit")]

table symbol(mark: Mark?) -> Run {
  some(:better) => Run { text: "✓", style: Style { color: :green } }
  some(:worse)  => Run { text: "✗", style: Style { color: :red } }
  none          => Run { text: " " }
}

// `present` is the layout that's on the junction.
pub fn show(page: Comparison, shelf: Shelf, present: Layout, rows: Size) {
  (some(baseline), some(picked)) = (shelf.baseline, page.picked) else return show_nothing_kept()
  is_ready = page.is_ready(shelf)
  ui.column(height: :fill, gap: if rows >= roomy_rows { 1 } else { 0 }, children: () => {
    ui.column(() => {
      if is_ready { title() } else { progress(page.trials, shelf.layouts()) }
      headings(page, shelf, present)
      for group in groups {
        var runs: List<Run> = [pickable(columns.row_name(group), group == page.row)]
        if is_ready { runs += figures(page, shelf, baseline, group) }
        ui.styled_text(runs, wraps: false)
      }
    })

    ui.column(() => legend())
    ui.column(height: :fixed(1 + shelf.letters().size), () => {
      if is_ready { hourly_delays(page, shelf) }
    })

    describe(picked, shelf.kept_layout(picked))
  })

  footer.key_line("", layout_keys + closing_keys)
}

fn show_nothing_kept() {
  ui.label("There are no layouts to compare.", style: palette.heading)
  ui.label("Close this page, and press k to keep the one that's on the junction.")
  ui.spacer()
  footer.key_line("", closing_keys)
}

fn score_of(page: Comparison, shelf: Shelf, letter: Letter, group: Group) -> Score {
  layout = shelf.kept_layout(letter)
  hours = page.trials.ten_hours(layout) else panic("no figure is drawn until all hours are done")
  Score(hours, group)
}

fn title() {
  units = "seconds of delay per car, extra laps per 100 cars, longest queue"
  ui.styled_text([Run { text: "In ten hours: ", style: palette.heading }, Run { text: units }])
}

fn progress(hours: Trials, all: [Layout]) {
  done = all.sum(layout => hours.hours_done(layout))
  ui.label("Working out the figures: {done} of {all.size * hours_compared} hours", palette.heading)
}

// The pointer takes one column, and shows without color too.
fn pickable(name: Run, is_picked: Bool) -> Run {
  pointer = if is_picked { "▸" } else { " " }
  Run { text: "{pointer}{name.text}", style: Style { ..name.style, reverse: is_picked } }
}

fn headings(page: Comparison, shelf: Shelf, present: Layout) {
  heading(shelf, letter => {
    role = if letter == shelf.baseline { " baseline" } else { "" }
    pickable(Run { text: "{letter.title}{role}", style: palette.heading }, letter == page.picked)
  })

  heading(shelf, letter => {
    Run { text: if shelf.layout(letter) == present { " on the junction" } else { "" } }
  })

  heading(shelf, _ => Run { text: column_names, style: palette.muted })
}

fn heading(shelf: Shelf, above: fn(Letter) -> Run) {
  var runs: List<Run> = [Run { text: " ".repeat(1 + columns.name_width) }]
  for letter in shelf.letters() {
    cell = above(letter)
    runs += [divider, Run { ..cell, text: cell.text.pad_end(column_names.size) }]
  }

  ui.styled_text(runs, wraps: false)
}

fn figures(page: Comparison, shelf: Shelf, baseline: Letter, group: Group) -> List<Run> {
  standard = score_of(page, shelf, baseline, group)
  shelf.letters().flat_map(letter => cells(score_of(page, shelf, letter, group), standard))
}

fn cells(score: Score, baseline: Score) -> List<Run> {
  queue = match score.longest_queue {
    some(cars) => columns.number(cars)
    none => Run { text: " ".repeat(columns.number_width) }
  }

  [divider] + marked(score.delay, baseline.delay) + marked(score.laps, baseline.laps) + [queue]
}

fn marked(figure: Figure, baseline: Figure) -> List<Run> {
  mark = symbol(figure.mark(baseline))
  [columns.number(figure.overall, mark.style), mark]
}

fn legend() {
  meaning = Run { text: " worse: lower or higher than the baseline's, both overall and in at" }
  ui.styled_text([symbol(:better), Run { text: " better, " }, symbol(:worse), meaning])
  ui.label("least nine of the ten hours. A tie or a missing figure counts for neither.")
}

fn hourly_delays(page: Comparison, shelf: Shelf) {
  name = columns.row_name(page.row).text
  seed = page.trials.first_seed
  ui.label("{name.trim()}: delay per car in each hour, from seed {seed} on", palette.heading)
  for letter in shelf.letters() {
    delays =
      score_of(page, shelf, letter, page.row).delay.hourly.map(delay => columns.number(delay))
    ui.styled_text([Run { text: " {letter.title}" }] + delays, wraps: false)
  }
}

// It uses the footer's words, so that the student can match the two.
fn describe(letter: Letter, layout: Layout) {
  ui.row(gap: 2, () => {
    ui.label("Layout {letter.title}", palette.heading)
    ui.column(
      () => for road in Road.all {
        entrance = layout[Int(road)]
        arrows = Turn.all.map(turn => wording.marking(entrance, turn))
        settings = arrows + [wording.bypass(entrance), wording.signal(entrance)]
        ui.label("{road.title.pad_end(5)}  {settings.join("  ")}")
      }
    )
  })
}
