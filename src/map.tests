import ./desks { Desk, desk_after, down, right, up }
import ./drivers { Driver }
import ./driving { drive, drive_to_edge, run }
import ./frames { Cell, cells }
import ./roads { Turn }

const smallest = Projection(plan.least_columns, plan.least_rows)

fn picture(
  site: Junction,
  followed: Car? = none,
  size: (Int, Int) = (plan.least_columns, plan.least_rows),
) -> Frame {
  var frame = Frame(size)
  draw(edit frame, site, :south, followed)
  frame
}

// What the smallest map shows at a point of the plan.
fn cell_at(frame: Frame, point: Point) -> Cell {
  (column, row) = smallest.locate(point)
  cells(frame)[row][column]
}

fn driver(from: Road, turn: Turn, nerve: Nerve = :bold) -> Driver {
  Driver { number: 1, from, turn, nerve, gap: nerve.most_gap }
}

test "each road lies on its own side of the map, and the arrows to it point that way" {
  (from, letter, x, y, arrow) = each(
    (Road.west, 'N', 0.0, -9.0, '↑'),
    (Road.north, 'E', 9.0, 0.0, '→'),
    (Road.east, 'S', 0.0, 9.0, '↓'),
    (Road.south, 'W', -9.0, 0.0, '←'),
  )
  frame = picture(Junction())
  expect cell_at(frame, Point { x, y }).mark == letter
  expect cell_at(frame, center_of(:approach(from, :inner, 1))).mark == arrow  // for the left turn
}

test "a lamp shows its own road's signal" {
  road = each(Road.all)
  (seconds, lamp, color) = each((4, '●', Color.red), (5, '○', Color.green), (30, '●', Color.red))
  var site = Junction()
  site.entrance(road).next_signal()
  _ = run(edit site, seconds)
  Cell { mark, style } = cell_at(picture(site), plan.on_road(road, 0.0, 7.0))
  expect mark == lamp and style.color == color
}

test "a car has its driver's color, and a small letter if they're timid" {
  (nerve, letter) = each((Nerve.bold, 'S'), (Nerve.steady, 'S'), (Nerve.timid, 's'))
  var site = Junction()
  _ = run(edit site, 1, [driver(:north, :ahead, nerve)])
  Cell { mark, style } = cell_at(picture(site), center_of(:approach(:north, :outer, 0)))
  expect mark == letter and style.background == palette.of_nerve(nerve)
}

test "the number at the map's edge counts the cars that aren't on it" {
  var site = Junction()
  for _ in 0..4 { site.entrance(:west).next_signal() }
  _ = run(edit site, 15, List.filled(42, driver(:west, :left)))
  expect site.traffic.cars.size == 5 and picture(site).text().contains("+37")
}

test "a bypass that's been removed is drawn until its last car is through" {
  var site = Junction()
  site.entrance(:east).toggle_bypass()
  _ = run(edit site, 1, [driver(:east, :right)])
  site.entrance(:east).toggle_bypass()
  expect Road.all.filter(road => shows_bypass(site, road)) == [:east]
  _ = run(edit site, 9)
  expect picture(site).runs() == picture(Junction()).runs()
}

test "a trail changes color where its driver missed their exit" {
  var site = Junction()
  _ = run(edit site, 7, [driver(:north, :left, :timid)])
  _ = run(edit site, 19, [driver(:west, :ahead)])
  frame = picture(site, site.traffic.cars[0])
  colors = [0, 1].map(past => {
    cell_at(frame, center_of(:ring(:inner, Road.east.exit_cell + past))).style.color
  })

  expect colors == [palette.trail, palette.lapped_trail]
}

fn trail_colors(car: Car, places: [Place]) -> List<Color?> {
  frame = picture(Junction(), car)
  places.map(place => {
    Cell { mark, style } = cell_at(frame, center_of(place))
    if mark == '◆' { some(style.color) } else { none }
  })
}

test "a trail follows a driver past their exit on the outer lane, in the color of an extra lap" {
  var car = Car(driver(:north, :right), :approach(:north, :outer, 0), 0)
  drive(edit car, 9)
  car.move_to(car.cell_past_exit() else panic("it isn't at its exit"))
  drive(edit car, 1)

  places: List<Place> = [
    :approach(:north, :outer, 4),
    :ring(:outer, 5),
    :ring(:outer, 6),
    :ring(:outer, 8),
    :exit(:west, 0),
  ]
  (plain, lapped) = (some(palette.trail), some(palette.lapped_trail))
  expect trail_colors(car, places) == [plain, plain, lapped, none, none]
  drive(edit car, 27)
  expect trail_colors(car, places) == [plain, lapped, lapped, lapped, lapped]
}

test "a block's sign is beside its own exit, and covers nothing on a crowded map" {
  (blocked, rows) = (each(Road.all), each(plan.least_rows, 22, 32, 42))
  var site = Junction()
  for road in Road.all {
    site.entrance(road).toggle_bypass()
    site.entrance(road).next_signal()
    site.blocks.start(road)
  }

  everyone = Road.all.flat_map(road => Turn.all.map(turn => driver(road, turn)))
  _ = run(edit site, 60, List.filled_by(16_000, index => everyone[index % everyone.size]))
  bare = cells(picture(site, size: (2 * rows, rows)))
  site.blocks.start(blocked)

  (exit_column, exit_row) = Projection(2 * rows, rows).locate(center_of(:exit(blocked, 3)))
  var sign = ""
  for row, line in cells(picture(site, size: (2 * rows, rows))) {
    for column, cell in line {
      if cell.mark == bare[row][column].mark { continue }
      expect bare[row][column].mark == ' '
      expect (column - exit_column).abs() + 2 * (row - exit_row).abs() <= rows / 5
      sign.push_char(cell.mark)
    }
  }

  expect sign == "⊘60"
}

// Between them, these cars have been on every cell that a driver from this road can reach.
fn finished_trips(from: Road) -> List<Car> {
  turning_right = Driver { ..driver(from, :right), number: 2 }
  var trips = Lane.all.map(lane => Car(turning_right, :approach(from, lane, 0), 0))
  for edit car in trips {
    drive(edit car, 9)
    if car.cell_past_exit() is some(past) { car.move_to(past) } else { drive(edit car, 1) }
    drive(edit car, 23)
    if car.wanted_cell() is some(outer) { car.move_to(outer) }
  }

  trips.push(Car(turning_right, :bypass(from, 0), 0))
  for edit car in trips { drive_to_edge(edit car) }
  trips
}

// Each cell of a count, a lamp or a block's sign, with its row and column.
fn readings(frame: Frame) -> List<(Int, Int, Cell)> {
  var found = List<(Int, Int, Cell)>()
  for row, line in cells(frame) {
    for column, cell in line {
      if cell.mark is '0'..='9' | '+' | 'k' | '●' | '○' | '⊘' { found.push((row, column, cell)) }
    }
  }

  found
}

test "no trail hides any part of a count, a lamp or a block's sign, at any scale" {
  (rows, has_bypasses) = (each(plan.least_rows, 22, 32, 42, 53, 63), each(false, true))
  (waiting, count) = each((1, "+1"), (92, "+92"), (100, "+100"), (1000, "+1000"), (10_000, "+10k"))
  var site = Junction()
  for road in Road.all {
    if has_bypasses { site.entrance(road).toggle_bypass() }
    site.entrance(road).next_signal()
    site.blocks.start(road)
  }

  _ = run(edit site, 1, Road.all.flat_map(road => List.filled(waiting + 1, driver(road, :right))))
  size = (plan.columns_used(2 * rows, rows), rows)
  bare = readings(picture(site, none, size))
  text = bare.map(reading => "{reading.2.mark}").join("")
  expect [count, "●", "⊘59"].map(part => text.count(part)) == [4, 4, 4]
  for car in Road.all.flat_map(finished_trips) { expect readings(picture(site, car, size)) == bare }
}

test "every car is on the map, with the road that it's bound for and its laps" {
  var desk = Desk()
  lines =
    desk.run(each(100, 200, 300)).lines().map(line => line.pad_end(80).upper_ascii().char_list())
  expect desk.app.study.junction.traffic.cars.size > 5
  for car in desk.app.study.junction.traffic.cars {
    (column, row) = Projection(42, 21).locate(center_of(car.place))
    laps = if car.extra_laps == 0 { " " } else { "{car.extra_laps}" }
    expect "{lines[row][column]}{lines[row][column + 1]}" == "{car.driver.to().letter}{laps}"
  }
}

test "the map shows new arrows, and the signal's color" {
  var desk = Desk()
  expect desk.press("").lines()[19].contains("← ↑")
  expect desk.press("ll").lines()[19].contains("↑ ←")
  expect desk.press("s").contains("●") and desk.press(".....").contains("○")
}

test "a trail along a bypass that's been removed doesn't hide the count beyond the map" {
  (road_key, driver, count) = each((down, "#2 S→E", "+100"), (up, "#4 N→W", "+92"))
  var desk = desk_after("{road_key}bd{right}{right}3600\rd..tb")
  screen = desk.run(120)
  expect screen.contains(driver) and screen.count("◆") >= 8
  expect screen.contains(count)
}
