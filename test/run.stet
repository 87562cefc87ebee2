// Types into the built program, PROGRAM, on a terminal of its own, and checks what it draws.
//
// Whole screens are tested in src/, with the Desk in desks.tests.
import exec
import net
import settings
import tasks
import extra/tui

// Plays the program's output on `screen`, which is a terminal emulator, until that shows `text`,
// or until it doesn't.
fn wait_for(terminal: net.Conn, edit screen: tui.Pane, text: Str, is_shown: Bool = true) {
  while screen.frame(0).text().contains(text) != is_shown {
    output = tasks.limit_waits(10s, () => terminal.next()) catch _ { none }
    _ = screen.push(
      output else panic("while watching for {text}, it stuck at {screen.frame(0).text()}")
    )
  }
}

fn main() {
  program = settings.program("PROGRAM") else panic("PROGRAM isn't set")
  options = exec.Start {
    input: :terminal,
    output: :terminal,
    rows: 24,
    columns: 80,
    input_permit: exec.any_input(),
  }

  :started(child) = exec.start(program, options) else panic("it didn't start")
  terminal = Exec.stream(child, :input) else panic("it has no terminal")
  var screen = tui.Pane.new(80, 24, 0)
  wait_for(terminal, edit screen, "5×")
  terminal.add("+".bytes)
  wait_for(terminal, edit screen, "10×")

  // The greatest flow between every pair of roads, for twenty minutes at top speed.
  // The first few are typed with Ctrl-H, Ctrl-U, Delete, Tab and Shift-Tab.
  flows = "3609\x080\t" + "9\x153600\t" + "9\x1b[3~3600\x1b[Z\t\t" + "3600\r".repeat(9)
  terminal.add("d{flows}".bytes)
  wait_for(terminal, edit screen, "West  3600 to N 3600 to E 3600 to S")
  wait_for(terminal, edit screen, "South 3600 to W 3600 to N 3600 to E")
  terminal.add("d+++".bytes)
  wait_for(terminal, edit screen, "300×  0:2")
  terminal.add("w".bytes)
  wait_for(terminal, edit screen, "s lost")

  // All four exits are blocked under those flows, and the clock runs on past the blocks' end.
  terminal.add(" \x1b[Ae\x1b[Be\x1b[Ce\x1b[De.".bytes)
  wait_for(terminal, edit screen, "⊘59")
  terminal.add(" ".bytes)
  wait_for(terminal, edit screen, "⊘", is_shown: false)

  // Four layouts are compared under those flows. Esc and q come while that's being worked out.
  terminal.add("kskbklkc".bytes)
  wait_for(terminal, edit screen, "of 40 hours")
  terminal.add("\x1b".bytes)
  wait_for(terminal, edit screen, "300×")
  terminal.add("c".bytes)
  wait_for(terminal, edit screen, "All    │ 1686    13")
  terminal.add("cc".bytes)
  wait_for(terminal, edit screen, "of 40 hours")
  terminal.add("q".bytes)

  // Read to the end, since it can't end while the terminal's buffer is full.
  while tasks.limit_waits(10s, () => terminal.next()) is not none {}
  if not exec.wait_for_end(child) is :exited(0) { panic("it didn't end cleanly") }
}
