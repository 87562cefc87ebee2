import ./desks { Desk }

test "a bar is to scale, and a single car still shows" {
  var frame = Frame((5, 2))
  draw_bars(edit frame, [0, 1, 50, 100], 100, :usual)
  expect frame.text().lines() == ["    █", "__▁██"]
}

test "a long red light fills that road's graph, and the change is marked" {
  var desk = Desk()
  expect desk.press("ssssb").contains("←↑│↑→ bs")
  lines = desk.run(360).lines()
  expect lines[6].contains("South   {desk.app.study.junction.queue(:south)}")
  expect [2, 4, 6, 8].map(row => lines[row].contains("█")) == [false, false, true, false]
  expect lines[10].char_list().find('▲') == 80 - 360 / 15
}
