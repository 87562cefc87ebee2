// Numbers, times and an entrance's settings, as the panels show them.
import ./entrances { Entrance, signal_cycle }
import ./roads { Turn }

pub fn clock(seconds: Size) -> Text {
  "{seconds / 3600}:{(seconds / 60 % 60).zero_pad(2)}:{(seconds % 60).zero_pad(2)}"
}

expect clock(59) == "0:00:59"
expect clock(36_610) == "10:10:10"

// A count in four characters at most, rounded down.
pub fn compact(count: Int) -> Text {
  if count < 10_000 { return "{count}" }

  var scaled = count / 1000
  for prefix in "kMGTP".chars {
    if scaled < 1000 { return "{scaled}{prefix}" }
    scaled /= 1000
  }

  "{scaled}E"
}

expect [9999, 10_000, 999_999, 1_000_000].map(compact) == ["9999", "10k", "999k", "1M"]

test "any count fits its column" (count: Size) { expect compact(count).size <= 4 }

pub fn marking(entrance: Entrance, turn: Turn) -> Text {
  "{turn.name}: {entrance.marking(turn).name}"
}

pub fn bypass(entrance: Entrance) -> Text {
  if entrance.has_bypass { "bypass on" } else { "no bypass" }
}

pub fn signal(entrance: Entrance) -> Text {
  if entrance.has_signal() { "red {entrance.red_seconds}/{signal_cycle}" } else { "no signal" }
}
