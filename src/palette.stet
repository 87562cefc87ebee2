// The colors that the map and the panels share.
import extra/tui { Color, Style }
import ./drivers { Nerve }
import ./roads { Road }

pub const asphalt = Color.numbered(237)
pub const selected_asphalt = Color.numbered(60)
pub const paint = Color.numbered(255)
pub const faded_paint = Color.numbered(243)
pub const ink = Color.numbered(16)
pub const trail = Color.numbered(227)
pub const lapped_trail = Color.numbered(203)
pub const alarm = Color.numbered(160)

pub const heading = Style { bold: true }
pub const key = Style { color: :cyan, bold: true }
pub const picked = Style { bold: true, reverse: true }
pub const muted = Style { dim: true }

pub table of_nerve(nerve: Nerve) -> Color {
  :bold   => :numbered(214)
  :steady => :numbered(114)
  :timid  => :numbered(75)
}

pub table of_road(road: Road) -> Color {
  :north => :numbered(141)
  :east  => :numbered(174)
  :south => :numbered(73)
  :west  => :numbered(144)
}
