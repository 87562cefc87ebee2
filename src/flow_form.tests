// These drive the whole interface.
import ./desks { Desk, desk_after, down, figures, left, right, up }

const tab = "\t"
const shift_tab = "\x1b[Z"
const ctrl_h = "\x08"
const ctrl_u = "\x15"
const delete = "\x1b[3~"

fn Desk.south_flows(self) -> List<Int> { @flows()[6..9] }

fn Desk.picked_cell(self) -> (Road, Turn) {
  :form(form) = @app.mode else panic("the form is closed")
  (form.from, form.turn)
}

test "Tab and Shift-Tab set a flow and move, unless it's refused" {
  var desk = desk_after("d10{tab}20\r")
  expect desk.south_flows() == [10, 20, 40] and desk.picked_cell() == (:south, :right)
  _ = desk.press("30{shift_tab}")
  expect desk.south_flows() == [10, 20, 30] and desk.picked_cell() == (:south, :ahead)
  expect desk.press("4000{tab}").contains("Not set")
  expect desk.south_flows() == [10, 20, 30] and desk.picked_cell() == (:south, :ahead)
}

test "Ctrl-H takes back a digit, and Delete and Ctrl-U take back all that's been typed" {
  var desk = desk_after("d150{ctrl_h}5\r")
  expect desk.south_flows() == [155, 300, 40]
  _ = desk.press("150{delete}5\r")
  expect desk.south_flows() == [155, 5, 40]
  _ = desk.press("150{ctrl_u}\r")
  expect desk.south_flows() == [155, 5, 40] and desk.picked_cell() == (:west, :left)
}

type Meaning = erase_digit | erase_all | move(Int)

// Every key that edits a cell or leaves it, as a terminal sends it.
const editing_keys: List<(Text, Meaning)> = [
  ("\x7f", :erase_digit),
  (ctrl_h, :erase_digit),
  (delete, :erase_all),
  (ctrl_u, :erase_all),
  ("\r", :move(1)),
  (tab, :move(1)),
  (right, :move(1)),
  (shift_tab, :move(-1)),
  (left, :move(-1)),
  (down, :move(3)),
  (up, :move(-3)),
]

// A number, or none, and then one of those keys.
type Entry { number: Number?, key: u8 }
type Number = Int where 0 <= it <= 4000

// What the student means by her keys. She starts on the south's left turn.
type Intention { flows: List<Int>, cell: Int = 6, number: Int? = none }

fn Intention.type_digit(edit self, digit: Int) {
  so_far = @number else 0
  if so_far < 10_000 { @number = 10 * so_far + digit }  // A cell has room for five digits.
}

fn Intention.press(edit self, meaning: Meaning) {
  number = @number.take()
  match meaning {
    :erase_digit => if number is some(long) and long >= 10 { @number = long / 10 }
    :erase_all => {}
    :move(cells) => {
      if number is some(flow) {
        if flow > 3600 { return }
        @flows[@cell] = flow
      }

      @cell = (@cell + cells).floor_mod(12)
    }
  }
}

test "however she types, corrects and moves, the flows are those that she meant" (
  entries: [Entry; 12],
) {
  var desk = desk_after("d"), meant = Intention { flows: desk.flows() }
  for entry in entries {
    digits = entry.number.map(number => "{number}") else ""
    (key, meaning) = editing_keys[entry.key % editing_keys.size]
    for digit in digits.bytes { meant.type_digit(digit - '0') }
    meant.press(meaning)

    _ = desk.press(digits + key)
    expect desk.flows() == meant.flows
    expect desk.picked_cell() == (Road.all[meant.cell / 3], Turn.all[meant.cell % 3])
  }
}

test "half a minute between two flows doesn't lose what was" {
  var desk = desk_after("")
  _ = desk.run(3600)
  _ = desk.press("d 200\r")
  _ = desk.wait(30s)
  screen = desk.press("150\r d")
  expect ["North", "East", "South", "West", "All"].map(title => figures(screen, title)[2])
    == ["42", "131", "17", "14", "61"]
  expect screen.contains("paused  1:00:00")

  expect desk.press("d \x1b").contains("5×  1:00:00") and desk.wait(1s).contains("5×  1:00:05")
}

// None of these closes the form, or leaves the help open.
const keys_in_form: List<Text> = ["7", "200\r", "4000\r", tab, "\x7f", " ", "n", ".", "+", "??"]

type Tenths = Int where 0 <= it <= 5
type Hesitation { wait: Tenths, key: u8 }

test "however long she takes over the form, her keys give the same flows, clock and table" (
  tenths_before: Tenths,
  steps: [Hesitation; 6],
) {
  // At the top speed, two simulated minutes take four tenths of a second.
  var quick = Desk()
  _ = quick.press(if tenths_before % 2 == 0 { "++++" } else { "" })
  _ = quick.wait(100ms * tenths_before)
  var slow = copy quick, keys = "d"
  _ = slow.press("d")
  for step in steps {
    key = keys_in_form[step.key % keys_in_form.size]
    keys.add(key)
    _ = slow.wait(100ms * step.wait)
    _ = slow.press(key)
  }

  expect slow.press("\x1b") == quick.press("{keys}\x1b") and slow.flows() == quick.flows()
  expect slow.wait(100ms) == quick.wait(100ms)
}

test "all twelve flows can be typed in a row, while the traffic waits" {
  var desk = Desk()
  _ = desk.press("{up}d0\r1\r2\r3\r4\r5\r6\r7\r8\r9\r0000010\r3600\r")
  expect desk.flows() == [0, 1, 2, 3, 4, 5, 6, 7, 8, 9, 10, 3600]
  screen = desk.wait(1s)
  expect screen.contains("West     9 to N   10 to E 3600 to S") and screen.contains("0:00:00")
  _ = desk.press("d")
  expect desk.wait(1s).contains("0:00:05")
}

test "moving or finishing sets a flow, Backspace corrects it and Escape drops it" {
  var desk = Desk(), expected = desk.flows()
  _ = desk.press("d19\x7f{up}2{left}3{down}{right}{right}4d")
  (expected[6], expected[3], expected[2], expected[7]) = (1, 2, 3, 4)
  expect desk.flows() == expected
  expect desk.press("d77\x1b").contains("extra laps") and desk.flows() == expected
}

test "typing a flow starts the table afresh only if it's a new one" {
  (flow, period) = each(("400", "Last 0:01:00"), ("401", "Last 0:00:00"))
  var desk = Desk()
  _ = desk.run(60)
  expect desk.press("d{flow}d").contains(period)
}

test "a flow that's too large is refused, and the form stays open" {
  var desk = Desk()
  before = desk.flows()
  screen = desk.press("d" + each("3601", "10000", "9999999999999999999999") + each("\r", "d"))
  expect screen.contains("Not set: use digits only, 0 to 3600.") and desk.flows() == before
}

test "a flow with a point or a minus sign is refused, and not read as another number" {
  var desk = Desk()
  before = desk.flows()
  screen = desk.press("d" + each("41.5", "41,5", "-50", "1e3", "10 20") + "\r")
  expect desk.flows() == before and screen.contains("Not set")
}

test "whatever character is typed in a flow, it's set as typed or refused, and nothing else changes" {
  keys = List.filled_by(95, index => Char(u8(32 + index))) + ['½', '−', '五']
  key = each(keys.filter(other => other is not 'd' | 'q' | '?'))
  typed = if key is ' ' | 'n' { "1{key}2" } else { each("1{key}2", "{key}12") }

  var desk = Desk(), expected = desk.flows()
  _ = desk.run(10)
  screen = desk.press("d{typed}\r")
  if key.is_digit() { expected[6] = typed.to_int() else panic("it's all digits") }
  expect desk.flows() == expected and screen.contains("Not set") == not key.is_digit()
  expect screen.contains("5×  0:00:10")
}

test "between flows, the form lets the student pause, rerun and read the help" {
  (key, shown) = each((" ", "paused  0:00:10"), ("n", "5×  0:00:00"), ("?", "Help"))
  var desk = Desk()
  _ = desk.run(10)
  expect desk.press("d7\r{key}").contains(shown) and desk.app.mode is :form(_)
}

test "the help and q work while a flow is being typed" {
  var desk = desk_after("d12")
  expect desk.press("?").contains("Help")
  screen = desk.press("\x1b")
  expect not screen.contains("Help") and screen.contains("South   12 to W")
  expect desk.south_flows() == [400, 300, 40]
  _ = desk.press("\r")
  expect desk.south_flows() == [12, 300, 40]
  _ = desk.press("5q")
  expect desk.session.has_quit()
}
