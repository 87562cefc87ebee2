// The page that explains the screen.
import extra/term_ui as ui

const page = """
  Cars go round anticlockwise. Each shows the road that it's bound for, and
  its extra laps in red. The left lane of an entrance feeds the inner lane,
  and a driver who finds no gap to move out again goes once more around.

  ←↑↓→    pick the west, north, south or east entrance
  l a r   move its left, ahead or right arrow: inner lane, both, outer
  b       add or remove its bypass, for cars turning right
  s       add a signal, lengthen its red (seconds in 30), or remove it;
          green gives no priority, so a signal helps the other roads
  e       block its exit for 60 seconds (⊘); if it fills, drivers go round
  t w     trail a driver from it, or the one worst off; esc stops
  d       enter the cars an hour between each pair of roads; traffic waits
  space   pause      .  run one second      + -  faster, slower
  n       empty the roads, and rerun the same drivers
  k       keep this layout (all arrows, bypasses and signals) as A to D
  c       compare the kept layouts over the same ten hours. There, arrows
          pick, b sets the baseline, x forgets, and enter applies a layout

  The table counts since your last change, which is ▲ under the graphs.
  "cars" got out, "/car" is the seconds lost per car on its whole trip so
  far, "all" is the extra laps, "/100" is those for 100 cars that got out,
  and "was" is from before the change.
  """

// Returns whether the page stays open.
pub fn show() -> Bool {
  var is_open = true
  ui.dialog("help", "Help (esc closes it)", width: :fixed(78), children: () => {
    for line in page.lines() { ui.label(line) }
    if ui.is_pressed(:escape) or ui.is_pressed(:char('?')) { is_open = false }
    if ui.is_pressed(:char('q')) { ui.quit() }
  })

  is_open
}
