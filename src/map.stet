// Draws the junction from above.
import extra/tui { Color, Frame, Style }
import ./cars { Car, Visit }
import ./drivers { Nerve }
import ./junction { Junction }
import ./palette
import ./plan { Point, Projection, center_of }
import ./roads { Lane, Place, Road, destination, ring_cells }
import ./wording

table pointing_to(road: Road) -> Str {
  :north => "↑"
  :east  => "→"
  :south => "↓"
  :west  => "←"
}

pub fn draw(edit frame: Frame, site: Junction, selected: Road, followed: Car?) {
  draw_asphalt(edit frame, site, selected)
  for road in Road.all { draw_markings(edit frame, site, road, selected) }
  draw_legend(edit frame)
  if followed is some(car) { draw_trail(edit frame, car, selected) }

  // These come after the trail, so that it can't hide any part of them.
  for road in Road.all {
    draw_lamp(edit frame, site, road)
    draw_backlog(edit frame, site, road)
    draw_block(edit frame, road, site.blocks.seconds_left(road))
  }

  for car in site.traffic.cars { draw_car(edit frame, car, followed?.driver == car.driver) }
}

fn put(edit frame: Frame, point: Point, text: Str, style: Style, shift: Int = 0) {
  (column, row) = Projection(frame.columns, frame.rows).locate(point)
  frame.put(column + shift, row, text, style)
}

// A bypass that's been removed stays on the map until its last car is through.
fn shows_bypass(site: Junction, road: Road) -> Bool {
  site.entrance(road).has_bypass
    or site.traffic.cars.any(car => car.place is :bypass(from, _) and from == road)
}

fn entrance_color(road: Road, selected: Road) -> Color {
  if road == selected { palette.selected_asphalt } else { palette.asphalt }
}

fn ground(point: Point, site: Junction, selected: Road) -> Color? {
  match try plan.surface_at(point) {
    :bypass(road) if not shows_bypass(site, road) => none
    :approach(road) | :bypass(road) => entrance_color(road, selected)
    :ring | :exit => palette.asphalt
  }
}

fn draw_asphalt(edit frame: Frame, site: Junction, selected: Road) {
  projection = Projection(frame.columns, frame.rows)
  for row in 0..frame.rows {
    for column in 0..frame.columns {
      (upper, lower) = projection.halves(column, row)
      match (ground(upper, site, selected), ground(lower, site, selected)) {
        (some(color), some(_)) => frame.put(column, row, " ", Style { background: color })
        (some(color), none) => frame.put(column, row, "▀", Style { color })
        (none, some(color)) => frame.put(column, row, "▄", Style { color })
        (none, none) => {}
      }
    }
  }

  dot = Style { color: palette.faded_paint, background: palette.asphalt }
  for lane in Lane.all {
    for cell in 0..ring_cells { put(edit frame, center_of(:ring(lane, cell)), "·", dot) }
  }
}

// Each arrow points the way that its road lies on the map. The road's letter stands between its
// entrance and its exit.
fn draw_markings(edit frame: Frame, site: Junction, road: Road, selected: Road) {
  entrance = site.entrance(road)
  painted = Style { color: palette.paint, background: entrance_color(road, selected), bold: true }
  for lane in Lane.all {
    for index, turn in entrance.arrows(lane) {
      point = center_of(:approach(road, lane, index + 1))
      put(edit frame, point, pointing_to(destination(road, turn)), painted)
    }
  }

  if entrance.has_bypass {
    put(edit frame, center_of(:bypass(road, 1)), pointing_to(destination(road, :right)), painted)
  }

  sign = Style { bold: true, reverse: road == selected }
  put(edit frame, plan.on_road(road, 0.0, 9.0), road.letter, sign)
}

fn draw_lamp(edit frame: Frame, site: Junction, road: Road) {
  if not site.entrance(road).has_signal() { return }

  (lamp, color) = if site.is_red(road) { ("●", Color.red) } else { ("○", Color.green) }
  put(edit frame, plan.on_road(road, 0.0, 7.0), lamp, Style { color, bold: true })
}

fn draw_backlog(edit frame: Frame, site: Junction, road: Road) {
  if site.backlog(road) == 0 { return }

  count = "+{wording.compact(site.backlog(road))}"
  shift = if road is :north | :east { 2 - count.size } else { 0 }
  beside = if shows_bypass(site, road) { 5.6 } else { 3.4 }
  put(edit frame, plan.on_road(road, beside, 10.0), count, palette.heading, shift)
}

// The sign stands between the exit and the bypass, where the smallest map has just four columns.
fn draw_block(edit frame: Frame, road: Road, seconds_left: Size) {
  if seconds_left == 0 { return }

  style = Style { color: :red, bold: true }
  put(edit frame, plan.on_road(road, -2.4, 9.0), "⊘{seconds_left}", style, shift: -1)
}

fn draw_legend(edit frame: Frame) {
  for index, nerve in Nerve.all {
    point = Point { x: 0.0, y: F64(index - 1) }
    put(edit frame, point, "■ {nerve.name}", Style { color: palette.of_nerve(nerve) }, shift: -3)
  }
}

// The trail changes color where the driver first missed their exit.
fn draw_trail(edit frame: Frame, car: Car, selected: Road) {
  for Visit { place, has_missed_exit } in car.trail() {
    color = if has_missed_exit { palette.lapped_trail } else { palette.trail }
    background = match place {
      :approach(road, _, _) | :bypass(road, _) => entrance_color(road, selected)
      :ring(_, _) | :exit(_, _) => palette.asphalt
    }

    put(edit frame, center_of(place), "◆", Style { color, background, bold: true })
  }
}

// A car shows the road that it's bound for, and its extra laps if it has any. A timid driver's
// letter is small, so that they can be picked out without color.
fn draw_car(edit frame: Frame, car: Car, is_followed: Bool) {
  (point, letter) = (center_of(car.place), car.driver.to().letter)
  roof = if car.driver.nerve is :timid { "{letter.lower_ascii()} " } else { "{letter} " }
  background = if is_followed { palette.trail } else { palette.of_nerve(car.driver.nerve) }
  body = Style { color: palette.ink, background, bold: is_followed, underline: is_followed }
  put(edit frame, point, roof, body)
  if car.extra_laps > 0 {
    laps = if car.extra_laps > 9 { "+" } else { "{car.extra_laps}" }
    badge = Style { color: palette.paint, background: palette.alarm, bold: true }
    put(edit frame, point, laps, badge, shift: 1)
  }
}
