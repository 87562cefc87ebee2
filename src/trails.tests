import extra/tui { Color }
import ./desks { Desk, desk_after, down, every_flow, left, right, up }
import ./drivers { Driver }
import ./driving { run }
import ./frames { cells }
import ./palette
import ./plan

const timid = Driver { number: 1, from: :north, turn: :left, nerve: :timid, gap: 5 }

// This driver pulls out just behind the timid one, and stays there as far as their exit.
const bold = Driver { number: 2, from: :west, turn: :ahead, nerve: :bold, gap: 1 }

table arriving_at(second: Size) -> List<Driver> {
  0    => [timid]
  7    => [bold]
  else => []
}

test "a driver is followed once more around, and out" {
  var site = Junction(), story = List<Text>()
  _ = run(edit site, 1, arriving_at(site.now))
  var followed = worst_off(site.traffic.cars) else panic("there's no car")
  for _ in 0..60 {
    _ = run(edit site, 1, arriving_at(site.now))
    followed.catch_up(site.traffic.cars)
    story.push(followed.activity(site))
    if site.now == 25 {
      expect site.traffic.cars.size == 2 and worst_off(site.traffic.cars) == followed
    }
  }

  story.dedup()
  expect story[..4] == ["approaching", "giving way", "on the inner lane", "can't get across"]
  expect story[4..] == ["on the inner lane", "on the outer lane", "leaving", "gone"]
  expect followed.describe(site) == "#1 N→E timid, needs a 5s gap: 1 extra lap, 24s lost, gone"
}

test "each of a road's cars is offered in turn" {
  var site = Junction(), current: Followed? = none
  for number in 3..=5 { _ = run(edit site, 1, [Driver { ..timid, number }, bold]) }

  for number in [5, 4, 3, 5] {
    current = next_from(:north, site.traffic.cars, current)
    expect current?.car.driver.number == number
  }

  expect next_from(:east, site.traffic.cars, current) is none and worst_off([]) is none
}

test "one extra lap is worse than any wait, and the longer wait settles a tie" {
  var site = Junction()
  for _ in 0..25 { _ = run(edit site, 1, arriving_at(site.now)) }
  circling = site.traffic.cars[0]
  expect circling.extra_laps == 1

  queued = [100, 900, 300].map(seconds => Car(bold, :approach(:west, :outer, 0), seconds))
  expect worst_off(queued)?.car == queued[1]
  expect worst_off(each(queued + [circling], [circling] + queued))?.car == circling
}

test "a driver at the line is at a red light only until it turns green" {
  (presses, expected) = each((1, "giving way"), (2, "at a red light"))
  var site = Junction()
  for _ in 0..presses { site.entrance(:north).next_signal() }
  for _ in 0..5 { _ = run(edit site, 1, arriving_at(site.now)) }
  expect Followed { car: site.traffic.cars[0] }.activity(site) == expected
}

test "a driver on the way out is waiting to leave just while they stand still" {
  (has_bypass, moving) = each((false, "leaving"), (true, "on the bypass"))
  var site = Junction(), story = List<Text>()
  if has_bypass { site.entrance(:west).toggle_bypass() }
  site.blocks.start(:south)
  _ = run(edit site, 1, [1, 2].map(number => Driver { ..bold, number, turn: :right }))
  while site.traffic.cars.last() is some(car) {
    story.push(Followed { car }.activity(site))
    _ = run(edit site, 1)
  }

  story.dedup()
  expect story.last_items(3) == [moving, "waiting to leave", moving]
}

test "t trails a driver from the road that's picked" {
  (key, road) = each((up, Road.north), (right, Road.east), (down, Road.south), (left, Road.west))
  var desk = Desk()
  desk.app.study.apply(:flow(road, :left, 3600))
  _ = desk.run(60)
  _ = desk.press("{key}t")
  expect desk.app.study.followed?.car.driver.from == road
}

test "w trails the driver who's worst off of all on the map" {
  var desk = Desk()
  for _ in 0..10 {
    _ = desk.run(60)
    _ = desk.press("w")
    worst = desk.app.study.followed?.car else panic("nobody is trailed")
    for car in desk.app.study.junction.traffic.cars {
      expect (car.extra_laps, car.delay()) <= (worst.extra_laps, worst.delay())
    }
  }
}

test "a trail stays on the map after its driver has gone, until it's put away" {
  var desk = Desk()
  _ = desk.run(100)
  expect desk.press(each("t", "w")).contains("s gap: ")
  screen = desk.run(300)
  expect screen.contains("lost, gone") and screen.count("◆") >= 5
  expect not desk.press(each("\x1b", "n")).contains("◆")
}

fn Desk.trail_after(edit self, seconds: Size) -> Text { @run(seconds).lines()[21] }

test "a driver who's alone, and turns right from the inner lane, isn't kept from their exit" {
  var desk = desk_after("d0\r0\r60\r" + "0\r".repeat(9) + "d{down}r")
  _ = desk.run(35)
  _ = desk.press("t")
  expect desk.trail_after(5)
    == "#1 S→E bold, needs a 1s gap: 0 extra laps, 0s lost, on the inner lane"
  expect desk.trail_after(1).ends_with("on the outer lane")
}

test "a driver can't get across from their first try to their last" {
  var desk = desk_after("r")
  _ = desk.run(216)
  line = desk.press("tttttt").lines()[21]
  expect line.starts_with("#105 S→E") and line.ends_with("giving way")
  expect desk.trail_after(1).ends_with("on the inner lane")
  for _ in 0..4 { expect desk.trail_after(1).ends_with("can't get across") }
  last = desk.trail_after(1)
  expect last.contains(" 1 extra lap,") and last.ends_with("on the inner lane")
}

// The color of each ◆ on the screen.
fn Desk.trail_colors(edit self) -> List<Color> {
  cells(@frame())
    .flat_map(row => row.filter(cell => cell.mark == '◆').map(cell => cell.style.color))
}

test "a trail shows a lap on the inner lane, and then one past a full exit" {
  var desk = desk_after("")
  _ = desk.run(300)
  _ = desk.press("{up}e")
  _ = desk.run(60)
  expect desk.press("w").lines()[21]
    == "#149 W→N steady, needs a 3s gap: 2 extra laps, 48s lost, on the outer lane"
  expect desk.trail_after(12).ends_with("gone")

  colors = desk.trail_colors()
  expect colors.size == 47 and colors.count(color => color == palette.trail) == 8
  expect colors.count(color => color == palette.lapped_trail) == 39
  screen = cells(desk.frame())
  for cell in 0..5 {
    (column, row) = plan.Projection(42, 21).locate(plan.center_of(:approach(:west, :inner, cell)))
    expect screen[row][column].mark == '◆' and screen[row][column].style.color == palette.trail
  }
}

test "a trail counts ten extra laps, where the car itself has room for one digit" {
  var desk = desk_after(every_flow(0) + "{up}d60d{left}d{right}3600d")
  _ = desk.run(235)
  screen = desk.press("w")
  expect screen.lines()[21]
    == "#2 W→E steady, needs a 3s gap: 10 extra laps, 241s lost, on the inner lane"
  expect screen.count("E+") == 1 and screen.count("E9") == 7
}

test "t trails nobody if the picked road has no car on the map" {
  var desk = desk_after("ssss")
  _ = desk.run(20)
  expect desk.press("t").lines()[21]
    == "#9 S→W steady, needs a 2s gap: 0 extra laps, 2s lost, queuing"
  expect desk.press("n.....w").lines()[21].starts_with("#1 ")
  expect not desk.press("{up}t").contains("s gap: ") and desk.app.study.followed is none
}
