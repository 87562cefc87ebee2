// Draws the table of delays and extra laps since the last change, beside those from before it.
import extra/term_ui as ui
import extra/tui { Run, Style }
import ./columns { number, row_name }
import ./drivers { Group, groups }
import ./palette
import ./study { Study }
import ./tally { Counts, Tally }
import ./verdicts { row_colors }
import ./wording

pub fn show(experiment: Study) {
  // Each row is drawn from its own drivers' counts, both now and before the change.
  claim before row(group, now, was, seconds) {
    seconds == experiment.current.seconds
      and now == experiment.current.tally.of_group(group)
      and was
        == if experiment.previous is some(period) {
          period.tally.of_group(group)
        } else {
          Counts {}
        }
  }

  current = experiment.current.tally
  previous = experiment.previous?.tally else Tally()
  period = "Last {wording.clock(experiment.current.seconds)}"
  ui.label("{period.pad_end(14)}delay, s     extra laps", style: palette.heading)
  ui.label("        cars /car  was  all /100  was", style: palette.muted)
  for group in groups {
    row(group, current.of_group(group), previous.of_group(group), experiment.current.seconds)
  }
}

// `seconds` is the time since the last change or rerun.
fn row(group: Group, now: Counts, before: Counts, seconds: Size) {
  colors = row_colors(now, before, seconds)
  start: List<Run> = [row_name(group), number(now.departures)]
  delay = compared(now.delay_per_car(), before.delay_per_car(), colors.delay)
  lap_rate = compared(now.laps_per_hundred(), before.laps_per_hundred(), colors.lap_rate)
  ui.styled_text(start + delay + [number(now.extra_laps)] + lap_rate, wraps: false)
}

fn compared(now: Int?, before: Int?, color: tui.Color) -> List<Run> {
  [number(now, Style { color }), number(before, palette.muted)]
}
