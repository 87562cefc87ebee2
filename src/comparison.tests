// These drive the whole interface.
import extra/tui
import ./desks { Desk, desk_after, down, every_flow, figures, keep_the_four, left, right, up }
import ./trails { Followed }

// Returns the screen once any figures that these keys call for have been worked out.
fn settle(edit desk: Desk, keys: Str) -> Text {
  var screen = desk.press(keys)
  while screen.contains("Working out") { screen = desk.wait(50ms) }
  screen
}

// The lines that have columns, without their padding or pointers.
fn columns(screen: Str) -> List<Text> {
  screen.replace("▸", "").lines().filter(line => line.contains("│")).map(line => {
    line.split_text("│").map(cell => cell.words().list().join(" ")).join(" | ").trim()
  })
}

fn roles(screen: Str) -> List<Text> { columns(screen)[..2] }

fn rows(screen: Str) -> List<Text> { columns(screen)[3..] }

fn delays(row: Str) -> List<Text> { row.split('|').map(cell => Text(cell.trim().cut(' ').0)) }

const the_four: List<Text> = [
  "North | 35 5 34 | 23 6 23 | 17✓ 5 17 | 123✗ 6 89",
  "East | 65 7 72 | 16✓ 8 27 | 37✓ 6 62 | 15✓ 9✗ 24",
  "South | 16 17 34 | 67✗ 17 70 | 13 18 20 | 30✗ 36✗ 48",
  "West | 14 23 12 | 11✓ 17✓ 12 | 15 21 12 | 19 19 19",
  "Bold | 31 7 | 31 7 | 19✓ 8 | 27 10✗",
  "Steady | 35 12 | 35 12 | 22✓ 12 | 32 21✗",
  "Timid | 44 19 | 41 18 | 29✓ 19 | 41 28✗",
  "All | 36 13 | 35 12 | 23✓ 13 | 33 20✗",
]

test "the four stand side by side, with their marks" {
  var desk = desk_after(keep_the_four)
  screen = settle(edit desk, "c")
  expect rows(screen) == the_four and not screen.contains("…")
  expect roles(screen) == ["| A baseline | B | C | D", "|  |  |  | on the junction"]
}

test "better is green and worse is red, and so is the figure that's marked" {
  var desk = desk_after(keep_the_four)
  expect settle(edit desk, "c").contains("✓ better, ✗ worse")
  colored = desk.frame().runs()[4].filter(run => run.style.color is not :usual)
  expect colored.map(run => (run.text.trim(), run.style.color))
    == [("17✓", tui.Color.green), ("123✗", tui.Color.red)]
}

test "a layout that was refused isn't compared, and none of the four is on the junction" {
  var desk = desk_after("{keep_the_four}k{up}bk")
  screen = settle(edit desk, "c")
  expect rows(screen) == the_four and not screen.contains("on the junction")
}

test "no figure shows until all forty hours have been run with the present flows" {
  var desk = desk_after(keep_the_four)
  _ = desk.press("c")
  _ = desk.wait(each(500ms, 5s))
  var screen = desk.press("c{down}d200dc")
  for done in 0..40 {
    expect screen.contains("Working out the figures: {done} of 40 hours")
    expect not screen.lines()[1..12].join("").bytes.any(byte => byte.is_digit())
    expect not screen.contains("in each hour")
    screen = desk.wait(50ms)
  }

  expect delays(rows(screen)[1])[..3] == ["East", "16", "10✓"]
  expect delays(rows(screen)[2])[..3] == ["South", "7", "13✗"]
  expect desk.session.next_timeout() is none
}

test "with no cars there are no figures, queues or marks" {
  var desk = desk_after(keep_the_four + every_flow(0))
  all = rows(settle(edit desk, "c")).map(row => row.cut(' ').1 else "")
  expect all[..4] == ["| - - 0 | - - 0 | - - 0 | - - 0"; 4]
  expect all[4..] == ["| - - | - - | - - | - -"; 4]
}

test "the greatest flows fit" {
  var desk = desk_after(keep_the_four + every_flow(3600))
  screen = settle(edit desk, "c")
  expect rows(screen)[7].starts_with("All | 1686 13 |") and not screen.contains("…")
  for row in rows(screen)[..4] { expect row.split('|').list()[1].ends_with(" 10k ") }
}

test "with nothing kept, the page says to press k" {
  var desk = desk_after("")
  expect desk.press("c").contains("press k")
  expect desk.press(each("c", "\x1b")).contains("Once More Around")
}

test "the help and q answer on the page, even before the figures" {
  var desk = desk_after(each("c", "kc"))
  page = desk.wait(each(0s, 1s))
  expect desk.press("?").contains("Help") and desk.press(each("?", "\x1b")) == page
  _ = desk.press("q")
  expect desk.session.has_quit()
}

test "the traffic waits while the page is open, and then carries on" {
  var desk = Desk()
  _ = desk.press(each("c", "kc"))
  _ = desk.wait(2s)
  expect desk.press("c").contains("5×  0:00:00") and desk.wait(1s).contains("5×  0:00:05")
}

fn expect_same_run(one: Study, other: Study) {
  expect one.junction == other.junction and one.demand == other.demand
  expect one.current == other.current and one.previous == other.previous
  expect one.history == other.history and one.followed == other.followed
}

test "keeping, comparing and forgetting leave the live run as it would have been" {
  var desk = desk_after("")
  _ = desk.run(600)
  _ = desk.press("w")
  var undisturbed = copy desk.app.study
  _ = desk.press("kc")
  _ = desk.wait(each(0s, 200ms, 1s))
  _ = desk.press(each("\x1b", "n\x1b", "bx\x1b", "\r"))

  screen = desk.run(600)
  undisturbed.run(600)
  expect_same_run(desk.app.study, undisturbed)
  expect screen.contains("paused  0:20:00")
  expect figures(screen, "All") == ["631", "27", "-", "64", "10", "-"]
}

// The layout and the row that the page points at.
fn picks(screen: Str) -> List<Text> {
  screen.split_text("▸").list()[1..].map(rest => Text(rest.words().list()[0]))
}

test "the baseline and All are picked at first, and picking stops at the ends" {
  var desk = desk_after(keep_the_four)
  expect picks(desk.press("c")) == ["A", "All"] and picks(desk.press(left + down)) == ["A", "All"]
  for letter in ["B", "C", "D", "D"] { expect picks(desk.press(right)) == [letter, "All"] }
  for row in ["Timid", "Steady", "Bold", "West", "South", "East", "North", "North"] {
    expect picks(desk.press(up)) == ["D", row]
  }

  expect picks(desk.press(left + down)) == ["C", "East"] and picks(desk.press("cc")) == ["A", "All"]
}

fn hours(screen: Str, letter: Str) -> List<Int> {
  line = screen.lines().first_where(line => line.starts_with(" {letter} ")) else return []
  line.words().filter_map(word => word.to_int())
}

test "the picked row's hours are listed for every layout, in the order of their seeds" {
  var desk = desk_after(keep_the_four)
  screen = settle(edit desk, "c" + up.repeat(6))
  expect screen.contains("East: delay per car in each hour")
  expect hours(screen, "A") == [131, 68, 41, 53, 42, 72, 22, 42, 55, 123]
  expect hours(screen, "B") == [13, 15, 16, 12, 28, 14, 14, 13, 16, 17]
  expect hours(screen, "C").size == 10 and hours(screen, "D").size == 10

  var watcher = desk_after("", seed: 3)
  expect figures(watcher.run(3600), "East")[1] == "41"
}

test "the hours start from the program's seed" {
  var desk = desk_after("k", seed: Int.max_value())
  screen = settle(edit desk, "c" + up.repeat(6))
  expect hours(screen, "A") == [131, 147, 41, 68, 26, 45, 136, 83, 36, 85]
  expect not screen.contains("…")
}

test "the picked layout is described" {
  var desk = desk_after("k{up}l{right}ab{down}ssss{left}rk")
  expect settle(edit desk, "c{right}").contains("""
    Layout B  North  left: both  ahead: both  right: outer  no bypass  no signal
              East   left: inner  ahead: outer  right: outer  bypass on  no signal
              South  left: inner  ahead: both  right: outer  no bypass  red 20/30
              West   left: inner  ahead: both  right: inner  no bypass  no signal
    """)
}

// The table without one of the four's columns, which are counted from 1.
fn the_four_without(column: Size) -> List<Text> {
  the_four.map(row => {
    var cells = row.split_text(" | ").list()
    _ = cells.remove(column)
    cells.join(" | ")
  })
}

test "the marks follow the baseline, and a forgotten letter is used again for other figures" {
  var desk = desk_after(keep_the_four)
  _ = settle(edit desk, "c")
  var screen = desk.press("{right}b")
  expect roles(screen)[0] == "| A | B baseline | C | D"
  expect rows(screen).all(row => row.split('|').list()[2].is_ascii())
  expect delays(rows(screen)[1]) == ["East", "65✗", "16", "37✗", "15"]

  screen = desk.press("x")
  expect roles(screen)[0] == "| A baseline | C | D" and picks(screen) == ["A", "All"]
  expect rows(screen) == the_four_without(2) and hours(screen, "B").is_empty()

  _ = desk.press("\x1b")
  expect desk.press("{up}bk").contains("Kept as layout B.")
  screen = settle(edit desk, "c")
  expect rows(screen) != the_four
  var just_a_and_b = desk_after("k{right}l{up}bk")
  for index, row in rows(settle(edit just_a_and_b, "c")) {
    expect rows(screen)[index].starts_with("{row} |")
  }
}

test "a baseline stays until it's forgotten, and then the earliest letter takes over" {
  var desk = desk_after(keep_the_four)
  var screen = desk.press("c{right}{right}b{left}{left}x")
  expect roles(screen)[0] == "| B | C baseline | D" and picks(screen)[0] == "C"
  screen = desk.press("cskc")
  expect roles(screen)[0] == "| A | B | C baseline | D" and picks(screen)[0] == "C"
  screen = desk.press("x")
  expect roles(screen)[0] == "| A baseline | B | D" and picks(screen)[0] == "A"
  expect picks(desk.press(right + right))[0] == "D"
}

test "a layout can be forgotten while its hours are being run" {
  var desk = desk_after(keep_the_four + "c")
  expect desk.wait(750ms).contains("15 of 40") and desk.press("{right}x").contains("10 of 30")
  expect rows(settle(edit desk, "")) == the_four_without(2)
}

test "once all are forgotten, the page says to press k, and the next one kept is the baseline" {
  var desk = desk_after(keep_the_four)
  expect desk.press("cxxxx").contains("press k")
    and desk.press("xb\r{right}{up}").contains("press k")
  expect roles(desk.press("ckc")) == ["| A baseline", "| on the junction"]
}

test "other keys do nothing on the page, or behind it" {
  var desk = desk_after("")
  junction = desk.press(".".repeat(60) + "kw")
  page = settle(edit desk, "c")
  others = List.filled_by(95, index => Char(u8(32 + index))) + ['\t', '\x7f']
  for key in others.filter(other => other is not 'b' | 'x' | 'c' | 'q' | '?') {
    expect desk.press("{key}") == page
  }

  expect desk.press("{up}{left}\x1b") == junction
}

test "Enter puts the picked layout on the junction, and every car stays where it is" {
  var desk = desk_after("k{right}b{down}ss")
  _ = desk.run(480)
  before = desk.app.study.junction.traffic.cars
  [bypassing] = before.filter(car => car.place is :bypass(:east, _)) else panic("there's just one")
  desk.app.study.followed = Followed { car: bypassing }

  screen = desk.press("c\r")
  expect desk.app.study.junction.entrances == Study(1).junction.entrances
  expect desk.app.study.junction.traffic.cars == before
  expect figures(screen, "All")[1..3] == ["18", "19"] and screen.count("▲") == 1

  _ = desk.run(300)
  gone = desk.app.study.followed else panic("the trail was lost")
  expect gone.has_left and gone.car.place == :bypass(:east, 8) and gone.car.driver.to() == :north
  expect figures(desk.press(""), "All")[..4] == ["171", "29", "19", "23"]
}

test "after Enter and n, an hour's table is the first of that layout's compared hours" {
  (steps, letter) = each((0, "A"), (1, "B"))
  var desk = desk_after("k{down}ssk{up}bd900d", seed: 7)
  compared = hours(settle(edit desk, "c" + right.repeat(steps)), letter)[0]
  _ = desk.press("\rn")
  expect figures(desk.run(3600), "All")[1] == "{compared}"
}

test "from 28 rows, a blank line comes before the legend, the hours and the description" {
  (height, gap) = each((27, 0), (28, 1))
  var desk = Desk(80, height)
  lines = settle(edit desk, " nkc").lines()
  expect lines[11].starts_with("▸All") and lines[12 + gap].starts_with("✓ better")
  for start in ["✓ better", "All: delay per car", "Layout A"] {
    row = lines.find_where(line => line.starts_with(start)) else panic("there's no {start}")
    expect lines[row - gap..row].all(line => line.is_blank())
      and not lines[row - gap - 1].is_blank()
  }

  expect lines[height - 1].starts_with("←→ layout")
}

test "the README's example gives its figures, however long the student watches" {
  seconds = each(0, 600)
  var desk = Desk()
  _ = desk.run(seconds)
  expect desk.press("d500\r400\r").contains("South  500 to W  400 to N")
  _ = desk.press("d+")
  _ = desk.run(seconds)
  expect desk.press("k").contains("Kept as layout A.")
  expect desk.press("{right}l").contains("East  l left: both")
  _ = desk.run(seconds)
  expect settle(edit desk, "kc").starts_with("""
    In ten hours: seconds of delay per car, extra laps per 100 cars, longest queue
            │▸A baseline      │ B
            │                 │ on the junction
            │delay  laps queue│delay  laps queue
     North  │   51     5    53│  409✗    7   134
     East   │  363     7   293│   25✓    9✗   28
     South  │   24    14    51│  117✗   37✗  143
     West   │   20    29    24│   27    23    22
     Bold   │  131     7      │   97    13✗
     Steady │  143    12      │  104    23✗
     Timid  │  147    19      │  112    32✗
    ▸All    │  141    13      │  104    23✗
    """)
}
