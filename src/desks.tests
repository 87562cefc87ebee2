// A Session runs the view with no terminal.
import extra/term_ui as ui
import extra/tui
import ./app { App }
import ./roads { Road, Turn }
import ./view

pub const up = "\x1b[A"
pub const down = "\x1b[B"
pub const right = "\x1b[C"
pub const left = "\x1b[D"

// The opening layout, a signal on the south, a bypass on the east, and a second left arrow there.
pub const keep_the_four = "k{down}ssksss{right}bkblk"

// The keys that open the form, set all twelve flows and close it.
pub fn every_flow(flow: Int) -> Text { "d" + "{flow}\r".repeat(12) + "d" }

pub data Desk { app: App, session: ui.Session }

pub fn Desk.new(columns: Int = 80, rows: Int = 24, seed: Int = 1) -> Desk {
  var desk = Desk { app: App(seed), session: ui.Session.new((columns, rows)) }
  _ = desk.press("")
  desk
}

// It's paused at 0:00:00 when the keys are typed.
pub fn desk_after(keys: Str, seed: Int = 1) -> Desk {
  var desk = Desk(seed: seed)
  _ = desk.press(" n{keys}")
  desk
}

// Returns the text on the screen after these keys are typed.
pub fn Desk.press(edit self, keys: Str) -> Text {
  @session.send_keys(keys)
  @frame().text()
}

pub fn Desk.frame(edit self) -> tui.Frame {
  @session.render((edit provider) => with ui.View = edit provider { view.show(edit @app) })
}

// Returns the screen after that many simulated seconds.
pub fn Desk.run(edit self, seconds: Size) -> Text {
  @app.study.run(seconds)
  @press("")
}

pub fn Desk.wait(edit self, time: Duration) -> Text {
  for _ in 0..time.ms() / 50 {
    @session.advance(50ms)
    _ = @press("")
  }

  @press("")
}

pub fn Desk.resize(edit self, columns: Int, rows: Int) -> Text {
  @session.resize((columns, rows))
  @press("")
}

// The last three lines of the screen.
pub fn Desk.footer(edit self) -> List<Text> {
  @frame().runs().last_items(3).map(runs => Text(runs.map(run => run.text).join("").trim_end()))
}

// All twelve, in the order of the form's cells.
pub fn Desk.flows(self) -> List<Int> {
  Road.all.flat_map(from => Turn.all.map(turn => Int(@app.study.demand.flow(from, turn))))
}

// The numbers in one of the table's rows.
pub fn figures(screen: Str, title: Str) -> List<Text> {
  (_, some(rows)) = screen.cut_text("cars /car") else panic("there's no table")
  (_, some(rest)) = rows.cut_text(" {title} ") else panic("there's no row for {title}")
  rest.lines()[0].words().map(word => Text(word))
}
