// The rule for when a figure in the table is green or red.
import extra/tui { Color }
import ./tally { Counts }

// Just after a change or a rerun, the figures say little about it.
const seconds_without_color = 120

pub data RowColors { delay: Color, lap_rate: Color }

// `seconds` is the time since the last change or rerun.
pub fn row_colors(now: Counts, before: Counts, seconds: Size) -> RowColors {
  // Nothing has a color for two minutes. Then a figure is green or red just when it stands out from
  // what it was, though a delay has to be red without the time that was lost before the change.
  spec is_time = seconds >= 120
  claim (result.delay is :green)
    == (is_time and stands_out(now.delay_per_car(), before.delay_per_car(), -1))
  claim (result.delay is :red)
    == (is_time and stands_out(now.new_delay_per_car(), before.delay_per_car(), 1))
  claim (result.lap_rate is :green)
    == (is_time and stands_out(now.laps_per_hundred(), before.laps_per_hundred(), -1))
  claim (result.lap_rate is :red)
    == (is_time and stands_out(now.laps_per_hundred(), before.laps_per_hundred(), 1))

  // Time that was lost before a change never turns a delay red. What the cars have lost since is
  // enough by itself to put them above what it was.
  claim if result.delay is :red {
    before.delay_per_car() is some(was)
      and now.seconds_stopped + 24 * now.extra_laps > was * (now.carried_over.cars + now.arrivals)
  }

  if seconds < seconds_without_color { return RowColors { delay: :usual, lap_rate: :usual } }

  delay = verdict(now.delay_per_car(), before.delay_per_car())
  new_delay = verdict(now.new_delay_per_car(), before.delay_per_car())
  RowColors {
    delay: if delay is :red and new_delay is not :red { :usual } else { delay },
    lap_rate: verdict(now.laps_per_hundred(), before.laps_per_hundred()),
  }
}

// By more than a fifth, and by more than 2. `direction` is 1 for higher, and -1 for lower.
spec fn stands_out(now: Int?, before: Int?, direction: Int) -> Bool {
  (some(value), some(earlier)) = (now, before) else return false
  difference = direction * (value - earlier)
  5 * difference > earlier and difference > 2
}

// Small differences are mostly chance, so they get no color.
fn verdict(now: Int?, before: Int?) -> Color {
  (some(value), some(earlier)) = (now, before) else return :usual
  if (value - earlier).abs() <= max(2, earlier / 5) { return :usual }
  if value < earlier { :green } else { :red }
}

expect [79, 80, 120, 121].map(now => verdict(now, 100)) == [:green, :usual, :usual, :red]
expect verdict(2, 0) == :usual and verdict(50, none) == :usual
expect verdict(3, 0) == :red and verdict(0, 3) == :green
