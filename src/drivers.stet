// Who is driving, and where to. None of this changes during a trip.
import ./roads { Road, Turn }

// How many clear cells a driver wants behind the one that they move into. Traffic covers a cell in
// a second, so it's a time as well.
pub type Gap = Int where 1 <= it <= 5

// `outer_lane_bias` is how many more cars the driver will queue behind to stay off the inner lane.
pub table Nerve | title: Str | least_gap: Gap | most_gap: Gap | outer_lane_bias: Size {
  bold          | "Bold"     | 1              | 1             | 0
  steady        | "Steady"   | 2              | 3             | 0
  timid         | "Timid"    | 4              | 5             | 2
}

pub data Driver { number: Size, from: Road, turn: Turn, nerve: Nerve, gap: Gap }

pub fn Driver.to(self) -> Road {
  claim roads.leads_to(@from, @turn, result)

  roads.destination(@from, @turn)
}

// The drivers that one row of the table counts.
pub type Group = from(Road) | nerve(Nerve) | everyone

// In the order of the rows, both in the table and in the comparison.
pub const groups: List<Group> =
  Road.all.map(road => Group.from(road)) + Nerve.all.map(nerve => Group.nerve(nerve)) + [:everyone]

pub spec fn Group.has(self, driver: Driver) -> Bool {
  match self {
    :from(road) => driver.from == road
    :nerve(nerve) => driver.nerve == nerve
    :everyone => true
  }
}

pub spec fn Group.count_in(self, all: [Driver]) -> Int { all.count(driver => @has(driver)) }
