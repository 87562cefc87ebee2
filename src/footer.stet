// The lines under the map, which say what the keys will do.
import extra/term_ui as ui
import extra/tui { Run, Style }
import ./app { App }
import ./entrances { Entrance, signal_cycle }
import ./palette
import ./roads { Road, Turn }

pub fn show(app: App) {
  entrance_line(app.selected, app.study.junction.entrance(app.selected))
  key_line("", [
    ("←↑↓→", "road"),
    ("space", "pause"),
    ("+-", "speed"),
    ("n", "rerun"),
    ("q", "quit"),
  ])
}

fn entrance_line(road: Road, entrance: Entrance) {
  var keys: List<(Text, Text)> =
    Turn.all.map(turn => (Text(turn.name[..1]), "{turn.arrow}{entrance.marking(turn).name}"))
  keys.push(("b", if entrance.has_bypass { "bypass open" } else { "no bypass" }))
  keys.push(
    (
      "s",
      if entrance.has_signal() {
        "red {entrance.red_seconds}s in {signal_cycle}"
      } else {
        "no signal"
      },
    )
  )
  key_line(road.title, keys)
}

fn key_line(title: Str, keys: [(Text, Text)]) {
  var runs = List<Run>()
  if not title.is_empty() {
    runs = [Run { text: title, style: Style { bold: true, reverse: true } }, Run { text: "  " }]
  }

  for (key, meaning) in keys {
    runs.push(Run { text: key, style: palette.key })
    runs.push(Run { text: " {meaning}  " })
  }

  ui.styled_text(runs, wraps: false)
}
