// The form in which the student enters how many cars travel between each pair of roads.
import extra/term_ui as ui
import extra/tui { Run, Style }
import ./demand { Demand, Flow, max_flow }
import ./palette
import ./roads { Road, Turn, destination }
import ./study { Study }

const cell_digits = 5

pub type Form { from: Road, turn: Turn = :left, typed: Text = "", is_refused: Bool = false }

pub fn Form.new(from: Road) -> Form { Form { from } }

// Returns whether the form stays open.
pub fn Form.handle_keys(edit self, edit experiment: Study) -> Bool {
  if ui.is_pressed(:char('d')) and @submit(edit experiment) { return false }

  // Any other character goes in the cell, so that 41.5 can't be read as 415.
  ui.on_event(event => {
    :key(:char(key), :plain) = event else return false
    @type_key(key)
    true
  })

  // Some terminals send Backspace as Ctrl-H.
  if ui.is_pressed(:backspace) or ui.is_pressed(:char('h'), mods: :ctrl) { _ = @typed.pop() }
  if ui.is_pressed(:delete) or ui.is_pressed(:char('u'), mods: :ctrl) { @typed.clear() }

  if ui.is_pressed(:up) { @move(-Turn.all.size, edit experiment) }
  if ui.is_pressed(:down) { @move(Turn.all.size, edit experiment) }
  if ui.is_pressed(:left) or ui.is_pressed(:tab, mods: :shift) { @move(-1, edit experiment) }
  if ui.is_pressed(:right) or ui.is_pressed(:tab) or ui.is_pressed(:enter) {
    @move(1, edit experiment)
  }

  not ui.is_pressed(:escape)
}

pub fn Form.is_typing(self) -> Bool { not @typed.is_empty() }

fn Form.type_key(edit self, key: Char) {
  @is_refused = false
  if @typed == "0" and key.is_digit() { @typed.clear() }

  // Whatever fills the cell can't be a flow, so nothing is dropped from a valid one.
  if @typed.size < cell_digits { @typed.push_char(key) }
}

// Sets the flow, if one has been typed. Returns false if it's refused.
fn Form.submit(edit self, edit experiment: Study) -> Bool {
  @is_refused = false
  if @typed.is_empty() { return true }

  flow = parse_flow(replace(edit @typed, "")) else {
    @is_refused = true
    return false
  }

  if flow != experiment.demand.flow(@from, @turn) { experiment.apply(:flow(@from, @turn, flow)) }
  true
}

fn parse_flow(text: Str) -> Flow? { Flow.of(try text.parse_digits(10)) }

// Cells are counted in reading order, and the first comes after the last.
fn Form.move(edit self, cells: Int, edit experiment: Study) {
  if not @submit(edit experiment) { return }

  columns = Turn.all.size
  position = (Int(@from) * columns + Int(@turn) + cells).floor_mod(Road.all.size * columns)
  (@from, @turn) = (Road.all[position / columns], Turn.all[position % columns])
}

pub fn Form.show(self, flows: Demand) {
  ui.label("Cars an hour, from road to road", style: palette.heading)
  ui.label("from       left     ahead     right", style: palette.muted)
  for from in Road.all {
    cells = Turn.all.flat_map(turn => @cell(flows, from, turn))
    ui.styled_text([Run { text: from.title.pad_end(5) }] + cells, wraps: false)
  }

  ui.label("")
  if @is_refused {
    ui.label("Not set: use digits only, 0 to {max_flow}.", style: Style { color: :red, bold: true })
  }
}

fn Form.cell(self, flows: Demand, from: Road, turn: Turn) -> List<Run> {
  is_selected = (from, turn) == (@from, @turn)
  is_typing = is_selected and @is_typing()
  value = if is_typing { "{@typed}" } else { "{flows.flow(from, turn)}" }
  [
    Run {
      text: value.pad_start(cell_digits),
      style: Style { reverse: is_selected, underline: is_typing },
    },
    Run { text: " to {destination(from, turn).letter}", style: palette.muted },
  ]
}
