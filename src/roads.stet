// The junction's fixed plan: four roads, a ring of two lanes, and the cells that they're cut into.
// Traffic keeps to the right, so the ring's cells are numbered anticlockwise, from the north.

pub const ring_cells = 24
pub const road_cells = 5
pub const bypass_cells = 9

pub type RingCell = Int where 0 <= it < ring_cells
pub type RoadCell = Int where 0 <= it < road_cells
pub type BypassCell = Int where 0 <= it < bypass_cells

pub table Road | title: Str | letter: Str | exit_cell: RingCell | entry_cell: RingCell {
  north        | "North"    | "N"         | 23                  | 1
  east         | "East"     | "E"         | 17                  | 19
  south        | "South"    | "S"         | 11                  | 13
  west         | "West"     | "W"         | 5                   | 7
}

pub table Turn | arrow: Str {
  left         | "←"
  ahead        | "↑"
  right        | "→"
}

// An entrance's left lane feeds the inner lane of the ring, and its right lane feeds the outer.
pub type Lane = inner | outer

// A cell, which has room for one car. Cells are numbered in the direction of travel.
pub type Place =
  | approach(Road, Lane, RoadCell)
  | ring(Lane, RingCell)
  | exit(Road, RoadCell)
  // A slip lane from this road to the one on its right, which never touches the ring.
  | bypass(Road, BypassCell)

pub table destination(from: Road, turn: Turn) -> Road {
  :north | :left  => :east
  :north | :ahead => :south
  :north | :right => :west
  :east  | :left  => :south
  :east  | :ahead => :west
  :east  | :right => :north
  :south | :left  => :west
  :south | :ahead => :north
  :south | :right => :east
  :west  | :left  => :north
  :west  | :ahead => :east
  :west  | :right => :south
}

// Degrees clockwise from north, as seen from the island.
spec fn bearing(road: Road) -> Int {
  match road {
    :north => 0
    :east => 90
    :south => 180
    :west => 270
  }
}

// By the compass, and not by the table above. A driver comes in facing away from their own road.
pub spec fn leads_to(from: Road, turn: Turn, to: Road) -> Bool {
  steering = match turn {
    :left => -90
    :ahead => 0
    :right => 90
  }

  bearing(to) == (bearing(from) + 180 + steering) % 360
}

claim every from: Road {
  every turn: Turn { leads_to(from, turn, destination(from, turn)) }
}

// A road's exit is just before the cell that lies on its bearing, and its entrance is just after.
claim every road: Road {
  middle = (360 - bearing(road)) * ring_cells / 360
  road.exit_cell == middle - 1 and road.entry_cell == (middle + 1) % ring_cells
}

// How many cells a car drives to get from one cell of the ring to another.
pub fn distance(from: RingCell, to: RingCell) -> RingCell {
  claim (from + result) % ring_cells == to

  if to >= from { to - from } else { to - from + ring_cells }
}

test "right is the first exit, ahead the second and left the third" {
  from = each(Road.all)
  lengths = Turn.all.map(turn => distance(from.entry_cell, destination(from, turn).exit_cell))
  expect lengths == [16, 10, 4]
}
