// The table of delays and extra laps since the last change, beside those from before it.
import extra/term_ui as ui
import extra/tui { Run, Style }
import ./drivers { Group, Nerve }
import ./palette
import ./roads { Road }
import ./study { Study }
import ./tally { Counts, Tally }
import ./wording

pub const name_width = 7
pub const number_width = 5

// Just after a change or a rerun, the figures say little about it.
const seconds_without_color = 120

pub const groups: List<Group> =
  Road.all.map(road => Group.from(road)) + Nerve.all.map(nerve => Group.nerve(nerve)) + [:everyone]

pub fn show(experiment: Study) {
  // Each row is drawn from its own drivers' counts, both now and before the change.
  claim before row(group, now, was, seconds) {
    seconds == experiment.current.seconds
      and now == experiment.current.tally.of_group(group)
      and was
        == if experiment.previous is some(period) {
          period.tally.of_group(group)
        } else {
          Counts {}
        }
  }

  current = experiment.current.tally
  previous = experiment.previous?.tally else Tally()
  period = "Last {wording.clock(experiment.current.seconds)}"
  ui.label("{period.pad_end(14)}delay, s     extra laps", style: palette.heading)
  ui.label("        cars /car  was  all /100  was", style: palette.muted)
  for group in groups {
    row(group, current.of_group(group), previous.of_group(group), experiment.current.seconds)
  }
}

pub fn row_name(group: Group) -> Run {
  (name, style) = match group {
    :from(road) => (road.title, Style {})
    :nerve(nerve) => (nerve.title, Style { color: palette.of_nerve(nerve) })
    :everyone => ("All", palette.heading)
  }

  Run { text: name.pad_end(name_width), style }
}

// `seconds` is the time since the last change or rerun.
fn row(group: Group, now: Counts, before: Counts, seconds: Size) {
  colors = row_colors(now, before, seconds)
  start: List<Run> = [row_name(group), number(now.departures)]
  delay = compared(now.delay_per_car(), before.delay_per_car(), colors.delay)
  lap_rate = compared(now.laps_per_hundred(), before.laps_per_hundred(), colors.lap_rate)
  ui.styled_text(start + delay + [number(now.extra_laps)] + lap_rate, wraps: false)
}

fn compared(now: Int?, before: Int?, color: tui.Color) -> List<Run> {
  [number(now, Style { color }), number(before, palette.muted)]
}

data RowColors { delay: tui.Color, lap_rate: tui.Color }

fn row_colors(now: Counts, before: Counts, seconds: Size) -> RowColors {
  // Nothing has a color for two minutes. Then a figure is green or red just when it stands out from
  // what it was, though a delay has to be red without the time that was lost before the change.
  spec is_time = seconds >= 120
  claim (result.delay is :green)
    == (is_time and stands_out(now.delay_per_car(), before.delay_per_car(), -1))
  claim (result.delay is :red)
    == (is_time and stands_out(now.new_delay_per_car(), before.delay_per_car(), 1))
  claim (result.lap_rate is :green)
    == (is_time and stands_out(now.laps_per_hundred(), before.laps_per_hundred(), -1))
  claim (result.lap_rate is :red)
    == (is_time and stands_out(now.laps_per_hundred(), before.laps_per_hundred(), 1))

  // Time that was lost before a change never turns a delay red. What the cars have lost since is
  // enough by itself to put them above what it was.
  claim if result.delay is :red {
    before.delay_per_car() is some(was)
      and now.seconds_stopped + 24 * now.extra_laps > was * (now.carried_over.cars + now.arrivals)
  }

  if seconds < seconds_without_color { return RowColors { delay: :usual, lap_rate: :usual } }

  delay = verdict(now.delay_per_car(), before.delay_per_car())
  new_delay = verdict(now.new_delay_per_car(), before.delay_per_car())
  RowColors {
    delay: if delay is :red and new_delay is not :red { :usual } else { delay },
    lap_rate: verdict(now.laps_per_hundred(), before.laps_per_hundred()),
  }
}

// By more than a fifth, and by more than 2. `direction` is 1 for higher, and -1 for lower.
spec fn stands_out(now: Int?, before: Int?, direction: Int) -> Bool {
  (some(value), some(earlier)) = (now, before) else return false
  difference = direction * (value - earlier)
  5 * difference > earlier and difference > 2
}

// Small differences are mostly chance, so they get no color.
fn verdict(now: Int?, before: Int?) -> tui.Color {
  (some(value), some(earlier)) = (now, before) else return :usual
  if (value - earlier).abs() <= max(2, earlier / 5) { return :usual }
  if value < earlier { :green } else { :red }
}

pub fn number(value: Int?, style: Style = Style {}) -> Run {
  text = value.map(wording.compact) else "-"
  Run { text: text.pad_start(number_width), style }
}

expect [79, 80, 120, 121].map(now => verdict(now, 100)) == [:green, :usual, :usual, :red]
expect verdict(2, 0) == :usual and verdict(50, none) == :usual
expect verdict(3, 0) == :red and verdict(0, 3) == :green
