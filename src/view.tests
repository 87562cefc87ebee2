// These drive the whole interface.
import ./desks { Desk, desk_after, every_flow }

test "a screen of any size shows the junction or asks for more room" (columns: u8, rows: u8) {
  var desk = Desk(columns, rows)
  expect desk.press("").contains("Once More Around") == (columns >= 80 and rows >= 24)
}

test "no keys upset the program, or cut off a line" (choices: [u8; 16]) {
  var desk = Desk()
  for choice in choices {
    var events = desk.session.active_events().filter(event => event != :key(:char('q'), :plain))

    // The session doesn't list what can be typed in the form.
    if desk.app.mode is :form(_) {
      for key in "0123456789 n+=-.".chars { events.push_unique(:key(:char(key), :plain)) }
    }

    desk.session.send_event(events[choice % events.size])
    expect not desk.run(20).contains("…")
  }
}

test "nothing is cut off after ten hours of the greatest flows" {
  var desk = Desk()
  _ = desk.press(every_flow(3600))
  _ = desk.run(36_000)
  for _ in 0..12 { expect not desk.press("t").contains("…") }
}

test "on a terminal that's too small, the keys carry on unseen" {
  var desk = desk_after("")
  message = desk.resize(79, 24)
  expect message.trim() == "Enlarge the terminal to 80×24, or press q to quit."
  expect desk.press("ss" + ".".repeat(10)) == message
  expect desk.resize(80, 24).contains("paused  0:00:10")
  expect desk.footer()[1].starts_with("South") and desk.footer()[1].ends_with("s red 10/30")
}
