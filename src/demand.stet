// How many cars travel between each pair of roads, and the drivers who turn up as a result.
import random { Rng }
import ./drivers { Driver, Nerve }
import ./roads { Road, Turn }

// A road can bring one car onto the map in a second, so a greater flow would show nothing new.
pub const max_flow = 3600

// Cars in an hour.
pub type Flow = Int where 0 <= it <= max_flow

// A row for each road, and a column for each turn.
pub type Demand { flows: [[Flow; 3]; 4] }

pub fn Demand.uniform(flow: Flow) -> Demand { Demand { flows: [[flow; 3]; 4] } }

// A stream from the south sweeps past the east entrance, and leaves it few gaps.
pub fn Demand.rush_hour() -> Demand {
  Demand { flows: [[60, 100, 60], [240, 220, 280], [400, 300, 40], [120, 100, 60]] }
}

pub fn Demand.flow(self, from: Road, turn: Turn) -> Flow { @flows[Int(from)][Int(turn)] }

pub fn Demand.set(edit self, from: Road, turn: Turn, flow: Flow) {
  @flows[Int(from)][Int(turn)] = flow
}

// Nothing else in the program is random, so the same drivers come whatever the markings are.
pub type Arrivals { rng: Rng, pub readonly count: Size = 0 }

pub fn Arrivals.new(seed: Int) -> Arrivals { Arrivals { rng: random.new(seed) } }

pub fn Arrivals.next_second(edit self, demand: Demand) -> List<Driver> {
  var arriving = List<Driver>()
  for from in Road.all {
    for turn in Turn.all {
      comes = @rng.below(max_flow) < demand.flow(from, turn)

      // A driver is drawn even if they don't come, so that no flow affects the numbers that follow.
      driver = @draw_driver(from, turn)
      if comes {
        arriving.push(driver)
        @count += 1
      }
    }
  }

  arriving
}

fn Arrivals.draw_driver(edit self, from: Road, turn: Turn) -> Driver {
  nerve: Nerve = match @rng.below(4) {
    0 => :bold
    1 => :timid
    else => :steady
  }

  gap = @rng.between(nerve.least_gap, nerve.most_gap)
  Driver { number: @count + 1, from, turn, nerve, gap }
}
