// How a row's name and its figures are printed, both in the table and in the comparison.
import extra/tui { Run, Style }
import ./drivers { Group }
import ./palette
import ./wording

pub const name_width = 7
pub const number_width = 5

pub fn row_name(group: Group) -> Run {
  (name, style) = match group {
    :from(road) => (road.title, Style {})
    :nerve(nerve) => (nerve.title, Style { color: palette.of_nerve(nerve) })
    :everyone => ("All", palette.heading)
  }

  Run { text: name.pad_end(name_width), style }
}

pub fn number(value: Int?, style: Style = Style {}) -> Run {
  text = value.map(wording.compact) else "-"
  Run { text: text.pad_start(number_width), style }
}
