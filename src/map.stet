// Draws the junction from above.
import extra/tui { Color, Frame, Style }
import ./cars { Car }
import ./drivers { Nerve }
import ./junction { Junction }
import ./palette
import ./plan { Point, Projection, center_of }
import ./roads { Lane, Road, ring_cells }

pub fn draw(edit frame: Frame, site: Junction) {
  draw_asphalt(edit frame)
  draw_legend(edit frame)
  for car in site.traffic.cars { draw_car(edit frame, car) }
}

fn put(edit frame: Frame, point: Point, text: Str, style: Style, shift: Int = 0) {
  (column, row) = Projection(frame.columns, frame.rows).locate(point)
  frame.put(column + shift, row, text, style)
}

fn ground(point: Point) -> Color? {
  match try plan.surface_at(point) {
    :bypass(_) => none
    else => palette.asphalt
  }
}

fn draw_asphalt(edit frame: Frame) {
  projection = Projection(frame.columns, frame.rows)
  for row in 0..frame.rows {
    for column in 0..frame.columns {
      (upper, lower) = projection.halves(column, row)
      match (ground(upper), ground(lower)) {
        (some(color), some(_)) => frame.put(column, row, " ", Style { background: color })
        (some(color), none) => frame.put(column, row, "▀", Style { color })
        (none, some(color)) => frame.put(column, row, "▄", Style { color })
        (none, none) => {}
      }
    }
  }

  dot = Style { color: palette.faded_paint, background: palette.asphalt }
  for lane in Lane.all {
    for cell in 0..ring_cells { put(edit frame, center_of(:ring(lane, cell)), "·", dot) }
  }
}

fn draw_legend(edit frame: Frame) {
  for index, nerve in Nerve.all {
    point = Point { x: 0.0, y: F64(index - 1) }
    put(edit frame, point, "■ {nerve.name}", Style { color: palette.of_nerve(nerve) }, shift: -3)
  }
}

// A car shows the road that it's bound for, and its extra laps if it has any. A timid driver's
// letter is small, so that they can be picked out without color.
fn draw_car(edit frame: Frame, car: Car) {
  (point, letter) = (center_of(car.place), car.driver.to().letter)
  body = Style { color: palette.ink, background: palette.of_nerve(car.driver.nerve) }
  put(
    edit frame,
    point,
    if car.driver.nerve is :timid { "{letter.lower_ascii()} " } else { "{letter} " },
    body,
  )
  if car.extra_laps > 0 {
    badge = Style { color: palette.paint, background: palette.alarm, bold: true }
    put(
      edit frame,
      point,
      if car.extra_laps > 9 { "+" } else { "{car.extra_laps}" },
      badge,
      shift: 1,
    )
  }
}
