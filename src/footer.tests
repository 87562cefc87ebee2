// These drive the whole interface.
import ./desks { Desk, desk_after }

test "what k says doesn't hide the driver who's being trailed" {
  var desk = Desk()
  _ = desk.run(100)
  before = desk.press("w").lines()
  after = desk.press("k").lines()
  expect after[..23] == before[..23] and after[23].contains("Kept as layout A.")
}

test "the footer has room for every key, by closing up on a narrow screen" {
  (columns, keys) = each(
    (80, "←↑↓→ road d flows space pause +- speed n rerun k keep c compare ? help q quit"),
    (85, "←↑↓→ road  d flows  space pause  +- speed  n rerun  k keep  c compare  ? help  q quit"),
  )
  var desk = Desk(columns)
  expect desk.press("").lines()[23] == keys
}

test "the form's keys take the second line, and leave only a trail in the first" {
  trail = "#23 E→S steady, needs a 2s gap: 0 extra laps, 5s lost, on the inner lane"
  flows = "Flows  0-9 type a flow  enter set it  ←↑↓→ move  d done  esc close"
  var desk = desk_after(".".repeat(60) + "w")
  before = desk.footer()
  expect before[0] == trail
  _ = desk.press("d")
  expect desk.footer() == [trail, flows, ""]

  // The first Esc closes the form, and the second puts the trail away.
  expect desk.press("\x1b").contains("◆") and desk.footer() == before
  expect not desk.press("\x1b").contains("◆")
  _ = desk.press("d")
  expect desk.footer() == ["", flows, ""]
}
