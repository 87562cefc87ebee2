// A helper for tests that read a frame by its rows and columns.
import extra/tui { Frame, Style }

pub data Cell { mark: Char, style: Style }

// Every row is as wide as the frame.
pub fn cells(frame: Frame) -> List<List<Cell>> {
  frame.runs().map(runs => {
    var row =
      runs.flat_map(run => run.text.char_list().map(mark => Cell { mark, style: run.style }))
    row.grow_to(frame.columns, Cell { mark: ' ', style: Style {} })
    row
  })
}
