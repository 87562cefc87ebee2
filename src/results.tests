// These drive the whole interface.
import extra/tui { Color }
import ./columns { number_width }
import ./desks { Desk, desk_after, figures, right }
import ./drivers { Nerve }
import ./frames { cells }
import ./roads { Road }

const titles = ["North", "East", "South", "West", "Bold", "Steady", "Timid", "All"]

// The colors of the six figures in each of the table's rows, which end at the screen's right edge.
fn Desk.table_colors(edit self) -> List<List<Color>> {
  cells(@frame())[13..21].map(line => {
    List.filled_by(6, figure => line[79 - number_width * (5 - figure)].style.color)
  })
}

fn Desk.colors(edit self, title: Str) -> List<Color> {
  @table_colors()[titles.find(title) else panic("there's no row for {title}")]
}

fn Desk.has_no_colors(edit self) -> Bool {
  @table_colors().all(row => row.all(color => color is :usual))
}

// A row's delay, what it was, and its color.
fn Desk.delay(edit self, title: Str) -> (Text, Text, Color) {
  row = figures(@press(""), title)
  (row[1], row[2], @colors(title)[1])
}

// The east gets a second left arrow at 1:00:00, which relieves it.
fn desk_after_helping_the_east() -> Desk {
  var desk = desk_after("")
  _ = desk.run(3600)
  _ = desk.press("{right}l")
  desk
}

test "no figure has a color for two minutes after a change" {
  var desk = desk_after_helping_the_east()
  expect desk.delay("East") == ("190", "131", :usual)
  expect desk.delay("North") == ("13", "42", :usual)
  expect desk.has_no_colors()
  _ = desk.run(119)
  expect desk.has_no_colors()
}

test "after two minutes, a delay is red only for what has been lost since the change" {
  var desk = desk_after_helping_the_east()
  screen = desk.run(120)
  expect screen.contains("paused  1:02:00") and desk.delay("North") == ("30", "42", :green)
  expect desk.delay("South") == ("25", "17", :red)
  expect figures(screen, "South")[4] == "120" and desk.colors("South")[4] == :red
  expect desk.delay("East") == ("201", "131", :usual)
  expect desk.delay("West") == ("20", "14", :usual)
  expect desk.delay("All") == ("137", "61", :usual)

  expect desk.run(180).contains("paused  1:05:00")
  expect desk.delay("East") == ("171", "131", :usual) and desk.delay("South") == ("89", "17", :red)

  expect desk.run(900).contains("paused  1:20:00")
  expect desk.delay("East") == ("93", "131", :green) and desk.delay("North") == ("155", "42", :red)
}

test "the colors wait for two minutes after every kind of change, and after a rerun" {
  var desk = desk_after("bkb")
  _ = desk.run(3600)
  _ = desk.press("s")
  _ = desk.run(600)
  expect not desk.has_no_colors()

  _ = desk.press(each("l", "b", "s", "d9d", "c\r", "n"))
  for _ in 0..120 {
    expect desk.has_no_colors()
    _ = desk.run(1)
  }

  expect not desk.has_no_colors()
}

test "the table shows the counts, and a change moves its rates to the columns for what was" {
  var desk = Desk()
  screen = desk.run(600)
  counts = desk.app.study.current.tally.total
  (delay, rate) = ("{counts.delay_per_car() else -1}", "{counts.laps_per_hundred() else -1}")
  expect figures(screen, "All")
    == ["{counts.departures}", delay, "-", "{counts.extra_laps}", rate, "-"]

  carried = "{Tally.starting_at(desk.app.study.junction).total.delay_per_car() else -1}"
  expect figures(desk.press("b"), "All") == ["0", carried, delay, "0", "-", rate]
}

test "each row shows its own drivers' figures, beside what theirs were" {
  var desk = Desk()
  _ = desk.run(1800)
  before = desk.app.study.current.tally
  _ = desk.press("ss")
  screen = desk.run(1800)
  after = desk.app.study.current.tally

  rows = Road.all.map(road => (road.title, after.of_road(road), before.of_road(road)))
    + Nerve.all.map(nerve => (nerve.title, after.of_nerve(nerve), before.of_nerve(nerve)))
    + [("All", after.total, before.total)]
  for (title, now, was) in rows {
    expected: [Int?; 6] = [
      now.departures,
      now.delay_per_car(),
      was.delay_per_car(),
      now.extra_laps,
      now.laps_per_hundred(),
      was.laps_per_hundred(),
    ]
    expect figures(screen, title).map(figure => figure.to_int()) == expected
  }

  // Otherwise one row could stand in for another.
  expect Set.of(rows.map(row => (row.2.delay_per_car(), row.2.laps_per_hundred()))).size == 8
}

test "a signal on the south turns the east's delay green and its own red" {
  var desk = Desk()
  _ = desk.run(3600)
  _ = desk.press("ssn")
  screen = desk.run(3600)
  (title, color) = each(("East", Color.green), ("South", Color.red))
  above_footer = desk.frame().runs()[..21]
  line = above_footer.last_where(runs => runs.any(run => run.text.contains(title)))
    else panic("there's no such row")
  colored = line.first_where(run => run.style.color == color) else panic("nothing has that color")
  expect colored.text.trim() == figures(screen, title)[1]
}

test "a queue beyond the map brings its delay across a change, each driver to their own rows" {
  var desk = desk_after("ssss")
  _ = desk.run(600)
  _ = desk.press("s")
  (seconds, beyond_map, queue, delays) = each(
    (0, "+74", "South   81", ["164", "125", "164", "138", "146"]),
    (60, "+70", "South   75", ["193", "128", "162", "146", "147"]),
  )
  screen = desk.run(seconds)
  expect screen.contains(beyond_map) and screen.lines()[6].contains(queue)
  for index, title in ["South", "Bold", "Steady", "Timid", "All"] {
    expect figures(screen, title)[1] == delays[index]
  }
}
