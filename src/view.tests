import ./cars { Car }
import ./desks { Desk, desk_after, down, every_flow, left, right, up }
import ./roads { Road }

test "a screen of any size shows the junction or asks for more room" (columns: u8, rows: u8) {
  var desk = Desk(columns, rows)
  expect desk.press("").contains("Once More Around") == (columns >= 80 and rows >= 24)
}

test "the arrow keys pick a road, and the letters change only that one" {
  (key, title, other) =
    each((up, "North", down), (right, "East", up), (down, "South", left), (left, "West", right))
  var desk = Desk()
  screen = desk.press("{key}larbss")
  expect screen.contains("{title}  l left: both  a ahead: outer  r right: inner")
  expect screen.contains("b bypass on  s red 10/30")
  expect desk.press(other)
    .contains("l left: inner  a ahead: both  r right: outer  b no bypass  s no signal")
}

test "n empties the roads and resets the clock" {
  var desk = Desk()
  _ = desk.run(60)
  expect desk.press("n").contains("5×  0:00:00") and desk.app.study.junction.traffic.cars.is_empty()
}

// Where every car is, and how many are queuing beyond the map.
fn Desk.cars(self) -> (List<Car>, List<Size>) {
  site = @app.study.junction
  (site.traffic.cars, Road.all.map(road => site.backlog(road)))
}

test "while it's paused, only n and the dot move a car or take one away" {
  var desk = Desk()
  _ = desk.press(" ssss")
  _ = desk.run(300)
  before = desk.cars()
  expect desk.app.study.junction.backlog(:south) > 0

  for road_key in [down, left, up, right] {
    for keys in ["l", "a", "r", "b", "b", "s", "e", "t", "w", "+", "-", "d0\rd", "d7\x1b", "??"] {
      _ = desk.press(road_key + keys)
      expect desk.cars() == before
    }
  }
}

test "no keys upset the program, or cut off a line" (choices: [u8; 16]) {
  var desk = Desk()
  for choice in choices {
    var events = desk.session.active_events().filter(event => event != :key(:char('q'), :plain))

    // The session doesn't list what can be typed in the form.
    if desk.app.mode is :form(_) {
      for digit in "0123456789".chars { events.push(:key(:char(digit), :plain)) }
    }

    desk.session.send_event(events[choice % events.size])
    expect not desk.run(20).contains("…")
  }
}

test "nothing is cut off after ten hours of the greatest flows" {
  var desk = Desk()
  _ = desk.press(every_flow(3600))
  _ = desk.run(36_000)
  for _ in 0..12 { expect not desk.press("t").contains("…") }
}

test "on a terminal that's too small, the keys carry on unseen" {
  var desk = desk_after("")
  message = desk.resize(79, 24)
  expect message.trim() == "Enlarge the terminal to 80×24, or press q to quit."
  expect desk.press("ss" + ".".repeat(10)) == message
  expect desk.resize(80, 24).contains("paused  0:00:10")
  expect desk.footer()[1].starts_with("South") and desk.footer()[1].ends_with("s red 10/30")
}
