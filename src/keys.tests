// These drive the whole interface.
import ./cars { Car }
import ./desks { Desk, down, left, right, up }
import ./roads { Road }

test "the arrow keys pick a road, and the letters change only that one" {
  (key, title, other) =
    each((up, "North", down), (right, "East", up), (down, "South", left), (left, "West", right))
  var desk = Desk()
  screen = desk.press("{key}larbss")
  expect screen.contains("{title}  l left: both  a ahead: outer  r right: inner")
  expect screen.contains("b bypass on  s red 10/30")
  expect desk.press(other)
    .contains("l left: inner  a ahead: both  r right: outer  b no bypass  s no signal")
}

test "n empties the roads and resets the clock" {
  var desk = Desk()
  _ = desk.run(60)
  expect desk.press("n").contains("5×  0:00:00") and desk.app.study.junction.traffic.cars.is_empty()
}

// Where every car is, and how many are queuing beyond the map.
fn Desk.cars(self) -> (List<Car>, List<Size>) {
  site = @app.study.junction
  (site.traffic.cars, Road.all.map(road => site.backlog(road)))
}

test "while it's paused, only n and the dot move a car or take one away" {
  var desk = Desk()
  _ = desk.press(" ssss")
  _ = desk.run(300)
  before = desk.cars()
  expect desk.app.study.junction.backlog(:south) > 0

  for road_key in [down, left, up, right] {
    for keys in ["l", "a", "r", "b", "b", "s", "e", "t", "w", "+", "-", "d0\rd", "d7\x1b", "??"] {
      _ = desk.press(road_key + keys)
      expect desk.cars() == before
    }
  }
}
