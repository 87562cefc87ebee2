// A Session runs the view with no terminal.
const up = "\x1b[A"
const down = "\x1b[B"
const right = "\x1b[C"
const left = "\x1b[D"

type Desk { app: App, session: ui.Session }

fn Desk.new(columns: Int = 80, rows: Int = 24) -> Desk {
  var desk = Desk { app: App(1), session: ui.Session.new((columns, rows)) }
  _ = desk.press("")
  desk
}

// Returns the text on the screen after these keys are typed.
fn Desk.press(edit self, keys: Str) -> Text {
  @session.send_keys(keys)
  @session.render((edit provider) => with ui.View = edit provider { show(edit @app) }).text()
}

fn Desk.wait(edit self, time: Duration) -> Text {
  for _ in 0..time.ms() / 50 {
    @session.advance(50ms)
    _ = @press("")
  }

  @press("")
}

test "the traffic runs at the speed that's shown" {
  (keys, shown) = each(("", "5×  0:00:05"), ("---", "1×  0:00:01"), ("++=++", "300×  0:05:00"))
  var desk = Desk()
  _ = desk.press(keys)
  expect desk.wait(1s).contains(shown)
}

test "space pauses and resumes, and a dot runs one second" {
  var desk = Desk()
  _ = desk.press(" ")
  expect desk.wait(1s).contains("paused  0:00:00")
  expect desk.press("..").contains("paused  0:00:02")
  _ = desk.press(" ")
  expect desk.wait(1s).contains("0:00:07")
}

test "every car is on the map, with the road that it's bound for and its laps" {
  var desk = Desk()
  desk.app.study.run(each(100, 200, 300))
  lines = desk.press("").lines().map(line => line.pad_end(80).upper_ascii().char_list())
  expect desk.app.study.junction.traffic.cars.size > 5
  for car in desk.app.study.junction.traffic.cars {
    (column, row) = plan.Projection(42, 21).locate(plan.center_of(car.place))
    laps = if car.extra_laps == 0 { " " } else { "{car.extra_laps}" }
    expect "{lines[row][column]}{lines[row][column + 1]}" == "{car.driver.to().letter}{laps}"
  }
}

test "a screen of any size shows the junction or asks for more room" (columns: u8, rows: u8) {
  var desk = Desk(columns, rows)
  expect desk.press("").contains("Once More Around") == (columns >= 80 and rows >= 24)
}

test "the arrow keys pick a road, and the letters change only that one" {
  (key, title, other) =
    each((up, "North", down), (right, "East", up), (down, "South", left), (left, "West", right))
  var desk = Desk()
  screen = desk.press("{key}larbss")
  expect screen.contains("{title}  l ←both  a ↑outer  r →inner  b bypass open  s red 10s in 30")
  expect desk.press(other).contains("l ←inner  a ↑both  r →outer  b no bypass  s no signal")
}

test "the map shows new arrows, and the signal's color" {
  var desk = Desk()
  expect desk.press("").lines()[19].contains("← ↑")
  expect desk.press("ll").lines()[19].contains("↑ ←")
  expect desk.press("s").contains("●") and desk.press(".....").contains("○")
}

// The numbers in the table's last row.
fn totals(screen: Str) -> List<Text> {
  (_, some(rest)) = screen.cut_text(" All ") else panic("there's no table")
  rest.lines()[0].words().map(word => Text(word))
}

test "the table shows the counts, and a change moves its rates to the columns for what was" {
  var desk = Desk()
  desk.app.study.run(600)
  counts = desk.app.study.current.tally.total
  (delay, rate) = ("{counts.delay_per_car() else -1}", "{counts.laps_per_hundred() else -1}")
  expect totals(desk.press(""))
    == ["{counts.departures}", delay, "-", "{counts.extra_laps}", rate, "-"]
  expect totals(desk.press("b")) == ["0", "-", delay, "0", "-", rate]
}

test "n empties the roads and resets the clock" {
  var desk = Desk()
  desk.app.study.run(60)
  expect desk.press("n").contains("5×  0:00:00") and desk.app.study.junction.traffic.cars.is_empty()
}

test "a long red light fills that road's graph, and the change is marked" {
  var desk = Desk()
  expect desk.press("ssssb").contains("←↑│↑→ bs")
  desk.app.study.run(360)
  lines = desk.press("").lines()
  expect lines[6].contains("South   {desk.app.study.junction.queue(:south)}")
  expect [2, 4, 6, 8].map(row => lines[row].contains("█")) == [false, false, true, false]
  expect lines[10].char_list().find('▲') == 80 - 360 / 15
}
