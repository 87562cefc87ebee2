// The state of the interface.
import ./comparison { Comparison }
import ./flow_form { Form }
import ./layouts { Keeping, Shelf }
import ./roads { Road }
import ./study { Study }

// The traffic runs for `seconds` in each `beat` of real time.
pub data Speed { beat: Duration, seconds: Size }

pub fn Speed.factor(self) -> Int { @seconds * 1000 / @beat.ms() }

const speeds = [
  Speed { beat: 1s, seconds: 1 },
  Speed { beat: 500ms, seconds: 1 },
  Speed { beat: 200ms, seconds: 1 },
  Speed { beat: 100ms, seconds: 1 },
  Speed { beat: 50ms, seconds: 1 },
  Speed { beat: 50ms, seconds: 3 },
  Speed { beat: 50ms, seconds: 15 },
]

// What the student is doing. The help can open over any of these.
pub type Mode = watching | form(Form) | comparison(Comparison)

pub type App {
  pub study: Study,
  // The entrance that the keys change.
  pub selected: Road = :south,
  pub mode: Mode = :watching,
  pub shelf: Shelf = Shelf(),
  // What came of `k`, if that was the last key.
  pub keeping: Keeping? = none,
  pub shows_help: Bool = false,
  pub is_paused: Bool = false,
  speed_index: Size = 2,
}

pub fn App.new(seed: Int) -> App { App { study: Study(seed) } }

pub fn App.keep_layout(edit self) {
  claim identical(@study, old @study)

  @keeping = @shelf.keep(@study.junction.entrances)
}

// The traffic waits under the help, the form and the comparison.
pub fn App.is_traffic_running(self) -> Bool {
  @mode is :watching and not @shows_help and not @is_paused
}

pub fn App.speed(self) -> Speed { speeds[@speed_index] }

pub fn App.speed_up(edit self) { @speed_index = min(@speed_index + 1, speeds.size - 1) }

pub fn App.slow_down(edit self) { @speed_index = max(@speed_index - 1, 0) }
