// Numbers and times as the panels show them.

pub fn clock(seconds: Size) -> Text {
  "{seconds / 3600}:{(seconds / 60 % 60).zero_pad(2)}:{(seconds % 60).zero_pad(2)}"
}

expect clock(59) == "0:00:59"
expect clock(36_610) == "10:10:10"
