// These drive the whole interface.
import ./desks { Desk }

test "the traffic runs at the speed that's shown" {
  (keys, shown) = each(("", "5×  0:00:05"), ("---", "1×  0:00:01"), ("++=++", "300×  0:05:00"))
  var desk = Desk()
  _ = desk.press(keys)
  expect desk.wait(1s).contains(shown)
}

test "space pauses and resumes, and a dot runs one second" {
  var desk = Desk()
  _ = desk.press(" ")
  expect desk.wait(1s).contains("paused  0:00:00")
  expect desk.press("..").contains("paused  0:00:02")
  _ = desk.press(" ")
  expect desk.wait(1s).contains("0:00:07")
}
