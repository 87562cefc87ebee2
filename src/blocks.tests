// These drive the whole interface.
import ./desks { Desk, desk_after, down, figures, left, right, up }
import ./roads { Place, Road }

// The seconds on each sign, from the top of the screen down: north, west, east and south.
fn signs(screen: Str) -> List<Int> {
  screen.split_text("⊘").list()[1..].filter_map(rest => rest.cut(' ').0.to_int())
}

// The cells of a road's exit that have a car, in the direction of travel.
fn on_exit(desk: Desk, road: Road) -> List<Int> {
  [0, 1, 2, 3, 4].filter(cell => not desk.app.study.junction.traffic.is_free(:exit(road, cell)))
}

fn on_bypasses(desk: Desk) -> List<Place> {
  desk.app.study.junction.traffic.cars.map(car => car.place).filter(place => place is :bypass(_, _))
}

test "e blocks the picked exit for a minute, and those who stand there count for their own roads" {
  var desk = desk_after(right)
  var screen = desk.press("e")
  expect signs(screen) == [60] and not screen.contains("▲")
  expect signs(desk.run(59)) == [1]

  screen = desk.press(".")
  expect screen.contains("paused  0:01:00") and not screen.contains("⊘")
  expect on_exit(desk, :east) == [1, 2, 3, 4]
  expect Road.all.map(road => desk.app.study.junction.queue(road)) == [0, 1, 1, 3]
  expect figures(screen, "West")[..2] == ["1", "15"] and figures(screen, "All")[..2] == ["12", "4"]

  trail = desk.press("w").lines()[21]
  expect trail.starts_with("#2 W→E") and trail.ends_with(" 39s lost, waiting to leave")
}

test "the exit clears from the 61st second, and it's the west that has paid" {
  var desk = desk_after("{right}e"), unblocked = desk_after("")
  expect figures(desk.run(61), "All")[0] == "14" and on_exit(desk, :east).size == 3
  _ = desk.run(3)
  expect on_exit(desk, :east).is_empty()

  for (screen, delay) in [(desk.run(236), "10"), (unblocked.run(300), "6")] {
    expect screen.contains("paused  0:05:00") and figures(screen, "West")[..2] == ["18", delay]
    expect figures(screen, "All")[..4] == ["139", "11", "-", "12"]
  }
}

test "the bypass that leads to a blocked road is held too" {
  var desk = desk_after("{down}b{right}e")
  expect figures(desk.run(60), "All")[0] == "13" and desk.app.study.junction.queue(:south) == 2
  expect on_bypasses(desk) == [:bypass(:south, 8)] and on_exit(desk, :east) == [2, 3, 4]

  expect figures(desk.press("."), "All")[0] == "15"
  expect on_bypasses(desk).is_empty() and on_exit(desk, :east).size == 2
}

test "another e sets a block back to 60 seconds, and the table keeps counting" {
  var desk = desk_after("")
  _ = desk.run(600)
  _ = desk.press("{right}e")
  expect signs(desk.run(20)) == [40] and signs(desk.press("e")) == [60]

  screen = desk.run(60)
  expect screen.contains("paused  0:11:20") and on_exit(desk, :east) == [2, 3, 4]
  expect figures(screen, "All") == ["340", "14", "-", "35", "10", "-"]

  first = desk.app.study.junction.traffic.cars.first_where(car => car.place == :exit(:east, 4))
  _ = desk.press(".")
  expect desk.app.study.junction.traffic.cars.all(car => car.driver != first?.driver)
}

test "each exit has its own minute" {
  var desk = desk_after("{right}e.....")
  expect signs(desk.press("{left}e")) == [60, 55]
  expect figures(desk.run(60), "All")[..2] == ["14", "6"]
  expect on_exit(desk, :east).is_empty() and on_exit(desk, :west) == [1, 2, 3, 4]
  expect figures(desk.press("."), "All")[0] == "15"
}

test "n clears every block" {
  var desk = desk_after(each("{right}e", "{up}e{right}e{down}e{left}e")), unblocked = desk_after("")
  _ = desk.run(30)
  expect not desk.press("n{down}").contains("⊘")
  screen = desk.run(60)
  expect figures(screen, "All")[..2] == ["15", "1"] and screen == unblocked.run(60)
}

test "a block isn't kept or compared, and outlasts putting a layout on" {
  var desk = desk_after("k{up}b{right}e")
  _ = desk.run(30)
  _ = desk.press("c")
  page = desk.wait(1s)
  expect page.contains("All    │   36    13") and desk.press("e") == page

  expect signs(desk.press("\r")) == [30] and not desk.app.study.junction.entrance(:north).has_bypass
  expect desk.press("k").contains("Already kept as layout A.")
  expect figures(desk.run(30), "West")[0] == "1" and on_exit(desk, :east).size == 4
  expect figures(desk.press("."), "West")[0] == "2" and on_exit(desk, :east).size == 3
}

test "e blocks nothing from the flow form or the help" {
  (keys, shown) = each(("de\r", "Not set"), ("d4e\r", "Not set"), ("?e?", "Once More Around"))
  var desk = desk_after("")
  screen = desk.press(keys)
  expect screen.contains(shown) and not screen.contains("⊘")
}

test "the footer and the help both name the key" {
  var desk = Desk()
  expect desk.press("").lines()[21].ends_with("  e block exit")
  expect desk.press("?").contains("e       block its exit for 60 seconds")
}
