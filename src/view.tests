import ./cars { Car }
import ./desks { Desk, desk_after, down, every_flow, figures, keep_the_four, left, right, up }
import ./roads { Road, Turn }

test "the traffic runs at the speed that's shown" {
  (keys, shown) = each(("", "5×  0:00:05"), ("---", "1×  0:00:01"), ("++=++", "300×  0:05:00"))
  var desk = Desk()
  _ = desk.press(keys)
  expect desk.wait(1s).contains(shown)
}

test "space pauses and resumes, and a dot runs one second" {
  var desk = Desk()
  _ = desk.press(" ")
  expect desk.wait(1s).contains("paused  0:00:00")
  expect desk.press("..").contains("paused  0:00:02")
  _ = desk.press(" ")
  expect desk.wait(1s).contains("0:00:07")
}

test "every car is on the map, with the road that it's bound for and its laps" {
  var desk = Desk()
  lines =
    desk.run(each(100, 200, 300)).lines().map(line => line.pad_end(80).upper_ascii().char_list())
  expect desk.app.study.junction.traffic.cars.size > 5
  for car in desk.app.study.junction.traffic.cars {
    (column, row) = plan.Projection(42, 21).locate(plan.center_of(car.place))
    laps = if car.extra_laps == 0 { " " } else { "{car.extra_laps}" }
    expect "{lines[row][column]}{lines[row][column + 1]}" == "{car.driver.to().letter}{laps}"
  }
}

test "a screen of any size shows the junction or asks for more room" (columns: u8, rows: u8) {
  var desk = Desk(columns, rows)
  expect desk.press("").contains("Once More Around") == (columns >= 80 and rows >= 24)
}

test "the arrow keys pick a road, and the letters change only that one" {
  (key, title, other) =
    each((up, "North", down), (right, "East", up), (down, "South", left), (left, "West", right))
  var desk = Desk()
  screen = desk.press("{key}larbss")
  expect screen.contains("{title}  l left: both  a ahead: outer  r right: inner")
  expect screen.contains("b bypass on  s red 10/30")
  expect desk.press(other)
    .contains("l left: inner  a ahead: both  r right: outer  b no bypass  s no signal")
}

test "the map shows new arrows, and the signal's color" {
  var desk = Desk()
  expect desk.press("").lines()[19].contains("← ↑")
  expect desk.press("ll").lines()[19].contains("↑ ←")
  expect desk.press("s").contains("●") and desk.press(".....").contains("○")
}

test "n empties the roads and resets the clock" {
  var desk = Desk()
  _ = desk.run(60)
  expect desk.press("n").contains("5×  0:00:00") and desk.app.study.junction.traffic.cars.is_empty()
}

// Where every car is, and how many are queuing beyond the map.
fn Desk.cars(self) -> (List<Car>, List<Size>) {
  site = @app.study.junction
  (site.traffic.cars, Road.all.map(road => site.backlog(road)))
}

test "while it's paused, only n and the dot move a car or take one away" {
  var desk = Desk()
  _ = desk.press(" ssss")
  _ = desk.run(300)
  before = desk.cars()
  expect desk.app.study.junction.backlog(:south) > 0

  for road_key in [down, left, up, right] {
    for keys in ["l", "a", "r", "b", "b", "s", "e", "t", "w", "+", "-", "d0\rd", "d7\x1b", "??"] {
      _ = desk.press(road_key + keys)
      expect desk.cars() == before
    }
  }
}

test "a long red light fills that road's graph, and the change is marked" {
  var desk = Desk()
  expect desk.press("ssssb").contains("←↑│↑→ bs")
  lines = desk.run(360).lines()
  expect lines[6].contains("South   {desk.app.study.junction.queue(:south)}")
  expect [2, 4, 6, 8].map(row => lines[row].contains("█")) == [false, false, true, false]
  expect lines[10].char_list().find('▲') == 80 - 360 / 15
}

test "t trails a driver from the road that's picked" {
  (key, road) = each((up, Road.north), (right, Road.east), (down, Road.south), (left, Road.west))
  var desk = Desk()
  desk.app.study.apply(:flow(road, :left, 3600))
  _ = desk.run(60)
  _ = desk.press("{key}t")
  expect desk.app.study.followed?.car.driver.from == road
}

test "w trails the driver who's worst off of all on the map" {
  var desk = Desk()
  for _ in 0..10 {
    _ = desk.run(60)
    _ = desk.press("w")
    worst = desk.app.study.followed?.car else panic("nobody is trailed")
    for car in desk.app.study.junction.traffic.cars {
      expect (car.extra_laps, car.delay()) <= (worst.extra_laps, worst.delay())
    }
  }
}

test "a trail stays on the map after its driver has gone, until it's put away" {
  var desk = Desk()
  _ = desk.run(100)
  expect desk.press(each("t", "w")).contains("s gap: ")
  screen = desk.run(300)
  expect screen.contains("lost, gone") and screen.count("◆") >= 5
  expect not desk.press(each("\x1b", "n")).contains("◆")
}

test "a trail along a bypass that's been removed doesn't hide the count beyond the map" {
  (road_key, driver, count) = each((down, "#2 S→E", "+100"), (up, "#4 N→W", "+92"))
  var desk = desk_after("{road_key}bd{right}{right}3600\rd..tb")
  screen = desk.run(120)
  expect screen.contains(driver) and screen.count("◆") >= 8
  expect screen.contains(count)
}

fn Desk.trail_after(edit self, seconds: Size) -> Text { @run(seconds).lines()[21] }

test "a driver who's alone, and turns right from the inner lane, isn't kept from their exit" {
  var desk = desk_after("d0\r0\r60\r" + "0\r".repeat(9) + "d{down}r")
  _ = desk.run(35)
  _ = desk.press("t")
  expect desk.trail_after(5)
    == "#1 S→E bold, needs a 1s gap: 0 extra laps, 0s lost, on the inner lane"
  expect desk.trail_after(1).ends_with("on the outer lane")
}

test "a driver can't get across from their first try to their last" {
  var desk = desk_after("r")
  _ = desk.run(216)
  line = desk.press("tttttt").lines()[21]
  expect line.starts_with("#105 S→E") and line.ends_with("giving way")
  expect desk.trail_after(1).ends_with("on the inner lane")
  for _ in 0..4 { expect desk.trail_after(1).ends_with("can't get across") }
  last = desk.trail_after(1)
  expect last.contains(" 1 extra lap,") and last.ends_with("on the inner lane")
}

test "the help fits the smallest screen, and the traffic waits for it" {
  var desk = Desk()
  _ = desk.press("?")
  screen = desk.wait(1s)
  expect screen.contains("from before the change.") and not screen.contains("…")
  expect screen.contains("green gives no priority, so a signal helps the other roads")
  expect screen.contains("between each pair of roads; traffic waits")
  expect not desk.press(each("?", "\x1b")).contains("Help") and desk.app.study.junction.now == 0
}

test "no keys upset the program, or cut off a line" (choices: [u8; 16]) {
  var desk = Desk()
  for choice in choices {
    var events = desk.session.active_events().filter(event => event != :key(:char('q'), :plain))

    // The session doesn't list what can be typed in the form.
    if desk.app.form is not none {
      for digit in "0123456789".chars { events.push(:key(:char(digit), :plain)) }
    }

    desk.session.send_event(events[choice % events.size])
    expect not desk.run(20).contains("…")
  }
}

test "nothing is cut off after ten hours of the greatest flows" {
  var desk = Desk()
  _ = desk.press(every_flow(3600))
  _ = desk.run(36_000)
  for _ in 0..12 { expect not desk.press("t").contains("…") }
}

test "k keeps each new layout under the next letter, and says so until the next key" {
  var desk = Desk()
  for letter in ["A", "B", "C", "D"] {
    expect desk.press("k").contains("Kept as layout {letter}.")
    expect desk.wait(1s).contains("Kept as layout {letter}.")
    expect not desk.press("s").contains("Kept")
  }
}

test "k only names a layout that's already kept, whatever the flows, and refuses a fifth" {
  var desk = Desk()
  _ = desk.press(keep_the_four)
  four = desk.app.shelf
  expect desk.press("k").contains("Already kept as layout D.")
  expect desk.press("d7dllk").contains("Already kept as layout A.")
  expect desk.press("{up}bk").contains("Not kept") and desk.app.shelf == four
}

test "what k says doesn't hide the driver who's being trailed" {
  var desk = Desk()
  _ = desk.run(100)
  before = desk.press("w").lines()
  after = desk.press("k").lines()
  expect after[..23] == before[..23] and after[23].contains("Kept as layout A.")
}

test "the footer has room for every key, by closing up on a narrow screen" {
  (columns, keys) = each(
    (80, "←↑↓→ road d flows space pause +- speed n rerun k keep c compare ? help q quit"),
    (85, "←↑↓→ road  d flows  space pause  +- speed  n rerun  k keep  c compare  ? help  q quit"),
  )
  var desk = Desk(columns)
  expect desk.press("").lines()[23] == keys
}
