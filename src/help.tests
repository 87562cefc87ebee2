import ./desks { Desk }

test "the help fits the smallest screen, and the traffic waits for it" {
  var desk = Desk()
  _ = desk.press("?")
  screen = desk.wait(1s)
  expect screen.contains("from before the change.") and not screen.contains("…")
  expect screen.contains("green gives no priority, so a signal helps the other roads")
  expect screen.contains("between each pair of roads; traffic waits")
  expect not desk.press(each("?", "\x1b")).contains("Help") and desk.app.study.junction.now == 0
}
