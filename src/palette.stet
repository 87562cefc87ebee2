// The colors that the map and the panels share.
import extra/tui { Color, Style }
import ./drivers { Nerve }

pub const asphalt = Color.numbered(237)
pub const selected_asphalt = Color.numbered(60)
pub const paint = Color.numbered(255)
pub const faded_paint = Color.numbered(243)
pub const ink = Color.numbered(16)
pub const alarm = Color.numbered(160)

pub const heading = Style { bold: true }
pub const key = Style { color: :cyan, bold: true }
pub const muted = Style { dim: true }

pub table of_nerve(nerve: Nerve) -> Color {
  :bold   => :numbered(214)
  :steady => :numbered(114)
  :timid  => :numbered(75)
}
