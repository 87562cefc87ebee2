// These drive the whole interface.
import ./desks { Desk, desk_after }

const tab = "\t"
const shift_tab = "\x1b[Z"
const ctrl_h = "\x08"
const ctrl_u = "\x15"
const delete = "\x1b[3~"

fn Desk.south_flows(self) -> List<Int> { @flows()[6..9] }

fn Desk.picked_cell(self) -> (Road, Turn) {
  form = @app.form else panic("the form is closed")
  (form.from, form.turn)
}

test "Tab and Shift-Tab set a flow and move, unless it's refused" {
  var desk = desk_after("d10{tab}20\r")
  expect desk.south_flows() == [10, 20, 40] and desk.picked_cell() == (:south, :right)
  _ = desk.press("30{shift_tab}")
  expect desk.south_flows() == [10, 20, 30] and desk.picked_cell() == (:south, :ahead)
  expect desk.press("4000{tab}").contains("Not set")
  expect desk.south_flows() == [10, 20, 30] and desk.picked_cell() == (:south, :ahead)
}

test "Ctrl-H takes back a digit, and Delete and Ctrl-U take back all that's been typed" {
  var desk = desk_after("d150{ctrl_h}5\r")
  expect desk.south_flows() == [155, 300, 40]
  _ = desk.press("150{delete}5\r")
  expect desk.south_flows() == [155, 5, 40]
  _ = desk.press("150{ctrl_u}\r")
  expect desk.south_flows() == [155, 5, 40] and desk.picked_cell() == (:west, :left)
}
