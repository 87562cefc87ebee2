// What the student can change at an entrance, and which lane a driver picks as a result.
import ./cars { is_start }
import ./drivers { Driver }
import ./roads { Lane, Place, Turn }
import ./traffic { Traffic }

// The lanes that carry a turn's arrow. There's no "neither", so no repainting can strand a driver.
pub type Marking = inner | outer | both

// A signal is red at the start of each cycle, and green for the rest. These are all in seconds.
pub const signal_cycle = 30
const red_step = 5
const longest_red = 20

pub type Entrance {
  markings: [Marking; 3] = [:inner, :both, :outer],
  pub readonly has_bypass: Bool = false,
  // It's 0 if there's no signal.
  pub readonly red_seconds: Size = 0,
}
  claim @red_seconds is 0 | 5 | 10 | 15 | 20

// The arrows, bypasses and signals of all four entrances, in the order of `Road.all`.
pub type Layout = [Entrance; 4]

pub fn Entrance.new() -> Entrance { Entrance {} }

pub fn Entrance.marking(self, turn: Turn) -> Marking { @markings[Int(turn)] }

pub fn Entrance.has_arrow(self, lane: Lane, turn: Turn) -> Bool {
  // A lane lacks an arrow only if the other lane has it alone.
  claim result == (@markings[Int(turn)] != if lane is :inner { :outer } else { :inner })

  match @marking(turn) {
    :inner => lane is :inner
    :outer => lane is :outer
    :both => true
  }
}

pub fn Entrance.arrows(self, lane: Lane) -> List<Turn> {
  Turn.all.filter(turn => @has_arrow(lane, turn))
}

pub fn Entrance.repaint(edit self, turn: Turn) {
  @markings[Int(turn)] = match @marking(turn) {
    :inner => :both
    :both => :outer
    :outer => :inner
  }
}

pub fn Entrance.toggle_bypass(edit self) { @has_bypass = not @has_bypass }

pub fn Entrance.next_signal(edit self) {
  claim @red_seconds == (old @red_seconds + 5) % 25

  @red_seconds = if @red_seconds < longest_red { @red_seconds + red_step } else { 0 }
}

pub fn Entrance.has_signal(self) -> Bool { @red_seconds > 0 }

pub fn Entrance.is_red(self, now: Size) -> Bool {
  // Nobody is held without a signal, and no signal shuts its road for good.
  claim if not @has_signal() or now % 30 >= 20 { not result }

  now % signal_cycle < @red_seconds
}

pub spec fn obeys_markings(entrance: Entrance, driver: Driver, start: Place) -> Bool {
  (start is :bypass(_, _)) == (entrance.has_bypass and driver.turn is :right)
    and if start is :approach(_, lane, _) { entrance.has_arrow(lane, driver.turn) }
}

// The cell on which a driver who uses this entrance wants to come onto the map.
pub fn Entrance.start_for(self, driver: Driver, others: Traffic) -> Place {
  claim is_start(driver, result)
  claim obeys_markings(self, driver, result)

  road = driver.from
  if @has_bypass and driver.turn is :right { return :bypass(road, 0) }

  lane = @lane_for(driver, others.cars_in(road, :inner), others.cars_in(road, :outer))
  :approach(road, lane, 0)
}

// The queues are how many cars the driver can see in each lane.
fn Entrance.lane_for(self, driver: Driver, inner_queue: Size, outer_queue: Size) -> Lane {
  // Drivers obey the arrows.
  claim @has_arrow(result, driver.turn)

  inner_cost = inner_queue + driver.nerve.outer_lane_bias
  match @marking(driver.turn) {
    :inner => :inner
    :outer => :outer
    :both if inner_cost == outer_queue => if driver.turn is :left { :inner } else { :outer }
    :both => if inner_cost < outer_queue { :inner } else { :outer }
  }
}
