// One car's way through the junction, and the record of its trip. Other cars don't come into it.
import ./drivers { Driver }
import ./roads { Lane, Place, RingCell, Road, bypass_cells, distance, ring_cells, road_cells }

// A driver on the inner lane tries to move out once past the exit before their own.
const weaving_cells = ring_cells / 4

pub type Car {
  pub readonly driver: Driver,
  pub readonly place: Place,
  pub readonly is_stopped: Bool = false,
  pub readonly seconds_stopped: Size,
  pub readonly ring_distance: Size = 0,
  pub readonly extra_laps: Size = 0,
  // Whether it came by the entrance's inner lane, and how much of `ring_distance` it drove before
  // it moved out. No car moves back in, so that's enough to retrace its trail.
  took_inner_lane: Bool,
  inner_distance: Size = 0,
}
  // The rules about gaps and red lights are proved for calls of `move_to`, so nothing else moves
  // it.
  claim every method except [move_to] { @place == old @place }
  // A car is never on a lane that leads to the wrong road.
  claim if way_out(@place) is some(road) { road == @driver.to() }
  // The laps that are counted account for every cell that it drives beyond the shortest way.
  claim match @place {
    :approach(road, _, _) | :bypass(road, _) =>
      road == @driver.from and @ring_distance == 0 and @extra_laps == 0
    :ring(_, cell) =>
      @ring_distance + distance(cell, @driver.to().exit_cell) == way_round(@driver, @extra_laps)
    :exit(_, _) => @ring_distance == way_round(@driver, @extra_laps)
  }

// The road that a car in this place can no longer avoid leaving by.
pub spec fn way_out(place: Place) -> Road? {
  match place {
    :exit(road, _) => road
    :bypass(road, _) => roads.destination(road, :right)
    :approach(_, _, _) | :ring(_, _) => none
  }
}

spec fn way_round(driver: Driver, extra_laps: Int) -> Int {
  distance(driver.from.entry_cell, driver.to().exit_cell) + extra_laps * ring_cells
}

pub spec fn is_start(driver: Driver, place: Place) -> Bool {
  match place {
    :approach(road, _, cell) => road == driver.from and cell == 0
    :bypass(road, cell) => road == driver.from and cell == 0 and driver.turn == :right
    :ring(_, _) | :exit(_, _) => false
  }
}

// Which cells the asphalt joins, whoever is driving.
spec fn adjoins(place: Place, next: Place) -> Bool {
  match (place, next) {
    (:approach(road, lane, cell), :approach(next_road, next_lane, next_cell)) =>
      next_road == road and next_lane == lane and next_cell == cell + 1
    (:approach(road, lane, cell), :ring(next_lane, next_cell)) =>
      cell == road_cells - 1 and next_lane == lane and next_cell == road.entry_cell
    (:ring(lane, cell), :ring(next_lane, next_cell)) => distance(cell, next_cell)
      == if next_lane == lane { 1 } else { 0 }
    (:ring(:outer, cell), :exit(road, 0)) => cell == road.exit_cell
    (:exit(road, cell), :exit(next_road, next_cell)) => next_road == road and next_cell == cell + 1
    (:bypass(road, cell), :bypass(next_road, next_cell)) =>
      next_road == road and next_cell == cell + 1
    else => false
  }
}

// `seconds_stopped` is how long the driver has already queued beyond the edge of the map.
pub fn Car.new(driver: Driver, place: Place, seconds_stopped: Size) -> Car {
  proved require is_start(driver, place)

  Car { driver, place, seconds_stopped, took_inner_lane: place is :approach(_, :inner, _) }
}

// The next cell if the car keeps to its lane. It's none at the give-way line and the map's edge.
pub fn Car.cell_ahead(self) -> Place? {
  to = @driver.to()
  match @place {
    :approach(road, lane, cell) if cell + 1 < road_cells => :approach(road, lane, cell + 1)
    :ring(:outer, cell) if cell == to.exit_cell => :exit(to, 0)
    :ring(lane, cell) => :ring(lane, (cell + 1) % ring_cells)
    :exit(road, cell) if cell + 1 < road_cells => :exit(road, cell + 1)
    :bypass(road, cell) if cell + 1 < bypass_cells => :bypass(road, cell + 1)
    else => none
  }
}

// Where a car that's about to turn off goes instead, if there's no room on its exit.
pub fn Car.cell_past_exit(self) -> Place? {
  cell = @driver.to().exit_cell
  if @place == :ring(:outer, cell) { :ring(:outer, (cell + 1) % ring_cells) } else { none }
}

// The cell of the ring that the driver wants a gap for, either to enter or to change lanes.
pub fn Car.wanted_cell(self) -> Place? {
  // On the ring, a driver looks for a gap just when they're on the inner lane and their exit is
  // next.
  claim if @place is :ring(lane, cell) {
    is_exit_next = every road: Road {
      distance(cell, @driver.to().exit_cell) <= distance(cell, road.exit_cell)
    }

    (result is not none) == (lane is :inner and is_exit_next)
  }

  match @place {
    :approach(road, lane, cell) if cell == road_cells - 1 => :ring(lane, road.entry_cell)
    :ring(:inner, cell) if @cells_to_exit(cell) < weaving_cells => :ring(:outer, cell)
    else => none
  }
}

fn Car.cells_to_exit(self, cell: RingCell) -> RingCell { distance(cell, @driver.to().exit_cell) }

pub fn Car.is_at_edge(self) -> Bool {
  // There's no dead end: a car always has a cell to go on to, until it's at the end of its way out.
  claim result == (@cell_ahead() is none and @wanted_cell() is none)

  match @place {
    :exit(_, cell) => cell == road_cells - 1
    :bypass(_, cell) => cell == bypass_cells - 1
    :approach(_, _, _) | :ring(_, _) => false
  }
}

pub fn Car.can_leave(self, blocked_exits: [Road]) -> Bool {
  @is_at_edge() and not blocked_exits.has(@driver.to())
}

pub spec fn Car.can_reach(self, target: Place) -> Bool {
  @cell_ahead() == target or @wanted_cell() == target or @cell_past_exit() == target
}

pub fn Car.move_to(edit self, target: Place) {
  proved require @can_reach(target)
  claim @place == target and @driver == old @driver

  // A car never skips a cell, so `ring_distance`, which the laps account for, is all that it drove.
  claim adjoins(old @place, @place)
  claim @ring_distance - old @ring_distance == match (old @place, target) {
    (:ring(_, from), :ring(_, to)) => distance(from, to)
    else => 0
  }

  if @place is :ring(lane, from) and target is :ring(_, to) and from != to {
    if @cells_to_exit(from) == 0 { @extra_laps += 1 }
    @ring_distance += 1
    if lane is :inner { @inner_distance += 1 }
  }

  @place = target
  @is_stopped = false
}

pub fn Car.wait(edit self) {
  @is_stopped = true
  @seconds_stopped += 1
}

// The seconds that it has lost so far, compared with having the junction to itself.
pub fn Car.delay(self) -> Int { @seconds_stopped + @extra_laps * ring_cells }

// A cell of a trail, and whether the driver had already missed their exit when they were last on
// it.
pub data Visit { place: Place, has_missed_exit: Bool = false }

// Every cell that the car has been on, in the order of its latest visits, so its own comes last.
pub fn Car.trail(self) -> List<Visit> {
  // However long a car circles, its trail is quick to draw.
  claim result.size <= 58

  match @place {
    :approach(_, _, cell) => @entrance_trail(cell + 1)
    :ring(_, _) => @entrance_trail(road_cells) + @ring_trail()
    :exit(_, cell) => @entrance_trail(road_cells) + @ring_trail() + @exit_trail(cell + 1)
    :bypass(road, last) => List.filled_by(last + 1, cell => Visit { place: :bypass(road, cell) })
  }
}

fn Car.entrance_trail(self, cells: Size) -> List<Visit> {
  lane: Lane = if @took_inner_lane { :inner } else { :outer }
  List.filled_by(cells, cell => Visit { place: :approach(@driver.from, lane, cell) })
}

fn Car.ring_trail(self) -> List<Visit> {
  var visits = List<Visit>()
  if @took_inner_lane { visits += @lane_trail(:inner, 0, @inner_distance) }
  if @place is not :ring(:inner, _) {
    visits += @lane_trail(:outer, @inner_distance, @ring_distance)
  }

  visits
}

// The car was on this lane from one `ring_distance` to another. Its last lap covers any before it.
fn Car.lane_trail(self, lane: Lane, from: Size, to: Size) -> List<Visit> {
  entry = @driver.from.entry_cell
  first = max(from, to + 1 - ring_cells)
  List.filled_by(to + 1 - first, index => {
    driven = first + index
    Visit {
      place: :ring(lane, (entry + driven) % ring_cells),
      has_missed_exit: driven > @cells_to_exit(entry),
    }
  })
}

fn Car.exit_trail(self, cells: Size) -> List<Visit> {
  List.filled_by(cells, cell => {
    Visit { place: :exit(@driver.to(), cell), has_missed_exit: @extra_laps > 0 }
  })
}
