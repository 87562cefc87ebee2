// The lines under the map, which say what the keys will do.
import extra/term_ui as ui
import extra/tui { Run, Style }
import ./app { App }
import ./entrances { Entrance }
import ./layouts { Keeping }
import ./palette
import ./wording

pub type Keys = List<(Text, Text)>

const main_keys: Keys = [
  ("←↑↓→", "road"),
  ("d", "flows"),
  ("space", "pause"),
  ("+-", "speed"),
  ("n", "rerun"),
  ("k", "keep"),
  ("c", "compare"),
  ("?", "help"),
  ("q", "quit"),
]

const form_keys: Keys = [
  ("0-9", "type a flow"),
  ("enter", "set it"),
  ("←↑↓→", "move"),
  ("d", "done"),
  ("esc", "close"),
]

// `e` is here because the other two lines are full at 80 columns.
const top_keys: Keys = [
  ("t", "trail a driver from this road"),
  ("w", "trail the one who's worst off"),
  ("e", "block exit"),
]

type Line = trail(Text) | message(Keeping) | keys(title: Text, Keys) | blank

pub fn show(app: App) {
  for line in lines(app) {
    match line {
      :trail(text) => ui.label(text, Style { color: :yellow })
      :message(outcome) => keeping_message(outcome)
      :keys(title, keys) => key_line(title, keys)
      :blank => ui.label("")
    }
  }
}

// A trail takes the first line. So does what `k` says, unless a trail has it.
fn lines(app: App) -> List<Line> {
  trail = app.study.followed.map(followed => Line.trail(followed.describe(app.study.junction)))
  if app.mode is :form(_) { return [trail else :blank, :keys("Flows", form_keys)] }

  road = app.selected
  entrance = Line.keys(road.title, entrance_keys(app.study.junction.entrance(road)))
  match (trail, app.keeping) {
    (none, none) => [:keys("", top_keys), entrance, :keys("", main_keys)]
    (none, some(outcome)) => [:message(outcome), entrance, :keys("", main_keys)]
    (some(driver), none) => [driver, entrance, :keys("", main_keys)]
    (some(driver), some(outcome)) => [driver, entrance, :message(outcome)]
  }
}

fn keeping_message(outcome: Keeping) {
  message = match outcome {
    :kept(letter) => "Kept as layout {letter.title}."
    :already_kept(letter) => "Already kept as layout {letter.title}."
    :full => "Not kept: there are four layouts already. To forget one, press c and use x."
  }

  ui.label(message, Style { color: if outcome is :full { :red } else { :usual }, bold: true })
}

// Each key that changes an entrance, with how it's set now.
fn entrance_keys(entrance: Entrance) -> Keys {
  [
    ("l", wording.marking(entrance, :left)),
    ("a", wording.marking(entrance, :ahead)),
    ("r", wording.marking(entrance, :right)),
    ("b", wording.bypass(entrance)),
    ("s", wording.signal(entrance)),
  ]
}

pub fn key_line(title: Str, keys: Keys) {
  ui.with_size(height: :fixed(1), children: (columns, _) => {
    roomy = key_runs(title, keys, "  ")
    fits = roomy.sum(run => run.text.char_count()) <= columns
    ui.styled_text(if fits { roomy } else { key_runs(title, keys, " ") }, wraps: false)
  })
}

fn key_runs(title: Str, keys: Keys, gap: Str) -> List<Run> {
  var runs = List<Run>()
  if not title.is_empty() { runs = [Run { text: title, style: palette.picked }] }

  for (key, meaning) in keys {
    if not runs.is_empty() { runs.push(Run { text: gap }) }
    runs.push(Run { text: key, style: palette.key })
    runs.push(Run { text: " {meaning}" })
  }

  runs
}
