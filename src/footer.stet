// The lines under the map, which say what the keys will do.
import extra/term_ui as ui
import extra/tui { Run, Style }
import ./app { App }
import ./entrances { Entrance, signal_cycle }
import ./layouts { Keeping }
import ./palette
import ./roads { Road, Turn }

pub type Keys = List<(Text, Text)>

const main_keys: Keys = [
  ("←↑↓→", "road"),
  ("d", "flows"),
  ("space", "pause"),
  ("+-", "speed"),
  ("n", "rerun"),
  ("k", "keep"),
  ("c", "compare"),
  ("?", "help"),
  ("q", "quit"),
]

const form_keys: Keys = [
  ("0-9", "type a flow"),
  ("enter", "set it"),
  ("←↑↓→", "move"),
  ("d", "done"),
  ("esc", "close"),
]

// `e` is here because the other two lines are full at 80 columns.
const top_keys: Keys = [
  ("t", "trail a driver from this road"),
  ("w", "trail the one who's worst off"),
  ("e", "block exit"),
]

pub fn show(app: App) {
  match app.study.followed {
    some(followed) => ui.label(followed.describe(app.study.junction), Style { color: :yellow })
    none => message_or_keys(app.keeping, if app.form is none { top_keys } else { [] })
  }

  if app.form is not none { return key_line("Flows", form_keys) }

  key_line(app.selected.title, entrance_keys(app.study.junction.entrance(app.selected)))

  // A message moves down here when a trail needs the first line.
  message_or_keys(if app.study.followed is none { none } else { app.keeping }, main_keys)
}

fn message_or_keys(keeping: Keeping?, keys: Keys) {
  outcome = keeping else return key_line("", keys)
  message = match outcome {
    :kept(letter) => "Kept as layout {letter.title}."
    :already_kept(letter) => "Already kept as layout {letter.title}."
    :full => "Not kept: there are four layouts already. To forget one, press c and use x."
  }

  ui.label(message, Style { color: if outcome is :full { :red } else { :usual }, bold: true })
}

// Each key that changes an entrance, with how it's set now.
pub fn entrance_keys(entrance: Entrance) -> Keys {
  var keys: Keys = []
  for turn in Turn.all {
    keys.push((turn.name[..1], "{turn.name}: {entrance.marking(turn).name}"))
  }

  timing = "red {entrance.red_seconds}/{signal_cycle}"
  keys.push(("b", if entrance.has_bypass { "bypass on" } else { "no bypass" }))
  keys.push(("s", if entrance.has_signal() { timing } else { "no signal" }))
  keys
}

pub fn key_line(title: Str, keys: Keys) {
  ui.with_size(height: :fixed(1), children: (columns, _) => {
    roomy = key_runs(title, keys, "  ")
    fits = roomy.sum(run => run.text.char_count()) <= columns
    ui.styled_text(if fits { roomy } else { key_runs(title, keys, " ") }, wraps: false)
  })
}

fn key_runs(title: Str, keys: Keys, gap: Str) -> List<Run> {
  var runs = List<Run>()
  if not title.is_empty() { runs = [Run { text: title, style: palette.picked }] }

  for (key, meaning) in keys {
    if not runs.is_empty() { runs.push(Run { text: gap }) }
    runs.push(Run { text: key, style: palette.key })
    runs.push(Run { text: " {meaning}" })
  }

  runs
}
