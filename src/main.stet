// once-more-around [--seed N]
//
// Runs a roundabout on the terminal until the user quits.
import cli
import io
import screen_io { ScreenIo }
import terminal
import extra/term_ui as ui
import ./app { App }
import ./cars { Car }
import ./junction { Junction }
import ./study { Study }
import ./traffic { Traffic }
import ./view

// The rules about gaps, red lights and arrows are proved along these calls, so no car may move or
// come onto the map in any other way.
claim never uses Car.move_to except [Traffic.move]
claim never uses Traffic.move except [Traffic.step]
claim never uses Traffic.step except [Junction.step]
claim never uses Traffic.admit except [Junction.step]
claim never uses Car.new except [Traffic.admit]

// No second goes by without being counted in the table.
claim never uses Junction.step except [Study.step]

// Repaint the lanes of a busy roundabout while it runs.
data Options {
  seed: Int = 1,  // another number brings other drivers
}

Options is cli.Cli { seed as "--seed N" }

// How long the program has to finish after a signal such as SIGTERM.
const time_to_stop = 5s

// Takes over the terminal, runs the view until it ends, and then puts the terminal back.
fn run_on_screen(edit app: App) -> ui.Ending {
  (ending, received) = terminal.full_screen(time_to_stop, screen => with ScreenIo = screen.io() {
    // `ui.run` would copy the state for each frame, and an overloaded road's queue has no limit.
    ui.run_without_undo((edit provider) => with ui.View = edit provider { view.show(edit app) })
  })

  // If a signal stopped the program, it exits by that signal once main has returned.
  if received is some(signal) { Signals.exit_with_signal(signal) }
  ending
}

fn main() -> u8 {
  options = cli.read<Options>("once-more-around") catch e { return cli.report(e) }
  var app = App(options.seed)
  ending = run_on_screen(edit app) catch e {
    return io.report(1, "once-more-around: can't use the terminal: {e}")
  }

  match ending {
    :quit => 0
    :interrupted => 130  // as a shell reports Ctrl-C
  }
}
