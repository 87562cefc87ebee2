// These drive the whole interface.
import ./desks { Desk }

test "what k says doesn't hide the driver who's being trailed" {
  var desk = Desk()
  _ = desk.run(100)
  before = desk.press("w").lines()
  after = desk.press("k").lines()
  expect after[..23] == before[..23] and after[23].contains("Kept as layout A.")
}

test "the footer has room for every key, by closing up on a narrow screen" {
  (columns, keys) = each(
    (80, "←↑↓→ road d flows space pause +- speed n rerun k keep c compare ? help q quit"),
    (85, "←↑↓→ road  d flows  space pause  +- speed  n rerun  k keep  c compare  ? help  q quit"),
  )
  var desk = Desk(columns)
  expect desk.press("").lines()[23] == keys
}
