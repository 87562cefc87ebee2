// Where the junction's cells and its asphalt lie on the screen.
import math { pi, tau }
import ./roads { Lane, Place, Road, bypass_cells, ring_cells, road_cells }

// The size of the smallest map. A car is two columns wide, which looks square.
pub const least_rows = 21
pub const least_columns = 2 * least_rows

const edge = 10.0
const bypass_radius = 6.0

// Measured in cars from the middle of the island, with y pointing down.
pub data Point { x: F64, y: F64 }

// Each road is laid out as if it were the south one, and then turned into place.
pub fn on_road(road: Road, x: F64, y: F64) -> Point {
  match road {
    :south => Point { x, y }
    :east => Point { x: y, y: -x }
    :north => Point { x: -x, y: -y }
    :west => Point { x: -y, y: x }
  }
}

// The opposite of `on_road`.
fn Point.seen_from(self, road: Road) -> Point {
  turned = on_road(road, @y, @x)
  Point { x: turned.y, y: turned.x }
}

table ring_radius(lane: Lane) -> F64 {
  :inner => 4.0
  :outer => 5.15
}

pub fn center_of(place: Place) -> Point {
  match place {
    :approach(road, lane, cell) =>
      on_road(road, if lane is :inner { 1.0 } else { 2.0 }, edge - F64(cell))
    :exit(road, cell) => on_road(road, -1.0, edge - F64(road_cells - 1 - cell))
    :ring(lane, cell) => {
      angle = tau * F64(cell) / F64(ring_cells)
      Point { x: -ring_radius(lane) * angle.sin(), y: -ring_radius(lane) * angle.cos() }
    }
    :bypass(road, cell) => {
      angle = pi / 2.0 * F64(cell) / F64(bypass_cells - 1)
      on_road(road, edge - bypass_radius * angle.cos(), edge - bypass_radius * angle.sin())
    }
  }
}

pub type Surface = ring | approach(Road) | exit | bypass(Road)

// A bypass has its place on the plan whether or not it's been built.
pub fn surface_at(point: Point) -> Surface? {
  radius = point.x.hypot(point.y)
  if radius < ring_radius(:inner) - 0.6 or max(point.x.abs(), point.y.abs()) > edge + 0.5 {
    return none
  }

  if radius <= ring_radius(:outer) + 0.58 { return :ring }

  for road in Road.all {
    Point { x, y } = point.seen_from(road)
    if y > 0.0 and 0.5 <= x <= 2.5 { return :approach(road) }
    if y > 0.0 and -1.5 <= x <= -0.5 { return :exit }
    if ((edge - x).hypot(edge - y) - bypass_radius).abs() <= 0.65 { return :bypass(road) }
  }

  none
}

// Fits the plan into a frame. `column` and `row` are where a car in the very middle would begin.
pub type Projection { column: Int, row: Int, scale: F64 }

// The width of the largest map that fits. It grows by halves, so that cells stay evenly spaced.
pub fn columns_used(columns: Int, rows: Int) -> Size {
  halves = min(2 * columns / least_columns, 2 * rows / least_rows)
  max(halves, 2) * least_columns / 2
}

pub fn Projection.new(columns: Int, rows: Int) -> Projection {
  scale = F64(columns_used(columns, rows)) / F64(least_columns)
  Projection { column: columns / 2 - 1, row: rows / 2, scale }
}

// The column and row at which a car on this point begins.
pub fn Projection.locate(self, point: Point) -> (Int, Int) {
  (@column + nearest(2.0 * @scale * point.x), @row + nearest(@scale * point.y))
}

// The points under the upper and the lower half of a character.
pub fn Projection.halves(self, column: Int, row: Int) -> (Point, Point) {
  x = (F64(column - @column) - 0.5) / (2.0 * @scale)
  y = F64(row - @row)
  (Point { x, y: (y - 0.25) / @scale }, Point { x, y: (y + 0.25) / @scale })
}

fn nearest(value: F64) -> Int { value.round().to_int() else panic("the plan is finite") }
