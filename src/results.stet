// The table of delays and extra laps since the last change, beside those from before it.
import extra/term_ui as ui
import extra/tui { Run, Style }
import ./drivers { Group, Nerve }
import ./palette
import ./roads { Road }
import ./study { Study }
import ./tally { Counts, Tally }
import ./wording

pub const name_width = 7
pub const number_width = 5

pub const groups: List<Group> =
  Road.all.map(road => Group.from(road)) + Nerve.all.map(nerve => Group.nerve(nerve)) + [:everyone]

pub fn show(experiment: Study) {
  // Each row is drawn from its own drivers' counts, both now and before the change.
  claim before row(group, now, was) {
    now == experiment.current.tally.of_group(group)
      and was
        == if experiment.previous is some(period) {
          period.tally.of_group(group)
        } else {
          Counts {}
        }
  }

  current = experiment.current.tally
  previous = experiment.previous?.tally else Tally()
  period = "Last {wording.clock(experiment.current.seconds)}"
  ui.label("{period.pad_end(14)}delay, s     extra laps", style: palette.heading)
  ui.label("        cars /car  was  all /100  was", style: palette.muted)
  for group in groups {
    row(group, current.of_group(group), previous.of_group(group))
  }
}

pub fn row_name(group: Group) -> Run {
  (name, style) = match group {
    :from(road) => (road.title, Style {})
    :nerve(nerve) => (nerve.title, Style { color: palette.of_nerve(nerve) })
    :everyone => ("All", palette.heading)
  }

  Run { text: name.pad_end(name_width), style }
}

fn row(group: Group, now: Counts, before: Counts) {
  start: List<Run> = [row_name(group), number(now.departures)]
  delay = compared(now.delay_per_car(), before.delay_per_car())
  lap_rate = compared(now.laps_per_hundred(), before.laps_per_hundred())
  ui.styled_text(start + delay + [number(now.extra_laps)] + lap_rate, wraps: false)
}

fn compared(now: Int?, before: Int?) -> List<Run> {
  [number(now, Style { color: verdict(now, before) }), number(before, palette.muted)]
}

// Small differences are mostly chance, so they get no color.
fn verdict(now: Int?, before: Int?) -> tui.Color {
  (some(value), some(earlier)) = (now, before) else return :usual
  if (value - earlier).abs() <= max(2, earlier / 5) { return :usual }
  if value < earlier { :green } else { :red }
}

pub fn number(value: Int?, style: Style = Style {}) -> Run {
  text = value.map(wording.compact) else "-"
  Run { text: text.pad_start(number_width), style }
}

expect [79, 80, 120, 121].map(now => verdict(now, 100)) == [:green, :usual, :usual, :red]
expect verdict(2, 0) == :usual and verdict(50, none) == :usual
expect verdict(3, 0) == :red and verdict(0, 3) == :green
