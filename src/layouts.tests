// These drive the whole interface.
import ./desks { Desk, keep_the_four, up }

test "k keeps each new layout under the next letter, and says so until the next key" {
  var desk = Desk()
  for letter in ["A", "B", "C", "D"] {
    expect desk.press("k").contains("Kept as layout {letter}.")
    expect desk.wait(1s).contains("Kept as layout {letter}.")
    expect not desk.press("s").contains("Kept")
  }
}

test "k only names a layout that's already kept, whatever the flows, and refuses a fifth" {
  var desk = Desk()
  _ = desk.press(keep_the_four)
  four = desk.app.shelf
  expect desk.press("k").contains("Already kept as layout D.")
  expect desk.press("d7dllk").contains("Already kept as layout A.")
  expect desk.press("{up}bk").contains("Not kept") and desk.app.shelf == four
}
