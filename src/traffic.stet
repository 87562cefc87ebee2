// The cars on the map, and how they share it. Each moves at most one cell forward in a second.
import ./cars { Car, is_start, way_out }
import ./drivers { Driver, Gap, Group }
import ./roads { Lane, Place, RingCell, Road, distance }

pub type Traffic {
  // In the order that they came, so the front of an entrance's queue moves before the rest of it.
  pub readonly cars: List<Car> = [],
}
  // Two cars never share a cell.
  claim every i in 0..@cars.size {
    every j in 0..i { @cars[i].place != @cars[j].place }
  }

// What happened in one second.
pub data Outcome { departed: List<Car>, missed_exit: List<Driver> }

spec fn is_clear(all: [Car], lane: Lane, cell: RingCell, gap: Gap) -> Bool {
  every other in all {
    if other.place is :ring(its_lane, its_cell) and its_lane == lane {
      distance(its_cell, cell) > gap and distance(cell, its_cell) > 1
    }
  }
}

// Whether every lane of the ring that this move joins or crosses has the driver's own gap.
spec fn meets_requirement(all: [Car], car: Car, target: Place) -> Bool {
  :ring(lane, cell) = target else return true
  (gap, to) = (car.driver.gap, car.driver.to())
  is_on_tail = cell == to.exit_cell and any other in all { other.place == :exit(to, 0) }
  match car.place {
    :ring(current, _) => current == lane or (is_clear(all, lane, cell, gap) and not is_on_tail)
    else => is_clear(all, lane, cell, gap) and is_clear(all, :outer, cell, gap)
  }
}

// Level with their exit, a driver on the outer lane turns off, unless a car is on its first cell.
spec fn takes_free_exit(all: [Car], car: Car, target: Place) -> Bool {
  to = car.driver.to()
  if car.place == :ring(:outer, to.exit_cell) and target != :exit(to, 0) {
    any other in all { other.place == :exit(to, 0) }
  }
}

pub spec fn cars_of(driver: Driver, all: [Car]) -> Int { all.count(car => car.driver == driver) }

pub spec fn laps_of(group: Group, all: [Car]) -> Int {
  all.sum(car => if group.has(car.driver) { car.extra_laps } else { 0 })
}

spec fn are_new_laps(missed_exit: [Driver], before: [Car], after: [Car]) -> Bool {
  every group: Group {
    laps_of(group, after) == laps_of(group, before) + group.count_in(missed_exit)
  }
}

pub fn Traffic.new() -> Traffic { Traffic {} }

pub fn Traffic.is_free(self, place: Place) -> Bool { @cars.all(car => car.place != place) }

// How many cars are in one lane of a road's entrance.
pub fn Traffic.cars_in(self, road: Road, lane: Lane) -> Size {
  @cars.count(car => {
    car.place is :approach(its_road, its_lane, _) and its_road == road and its_lane == lane
  })
}

// Puts a driver on the first cell of a lane. Returns false if there's a car there.
pub fn Traffic.admit(edit self, driver: Driver, place: Place, seconds_stopped: Size) -> Bool {
  proved require is_start(driver, place)
  claim result == every car in old @cars { car.place != place }
  claim @cars.size == old @cars.size + if result { 1 } else { 0 }
  claim if result {
    @cars.last() is some(car) and car.driver == driver and car.place == place
  }

  claim every group: Group { laps_of(group, @cars) == laps_of(group, old @cars) }

  if not @is_free(place) { return false }
  @cars.push(Car(driver, place, seconds_stopped))
  true
}

// Runs one second. Cars at the map's edge leave, and the rest drive on, those on exits first. Then
// drivers on the ring change lanes, and those at a give-way line take what gaps are left.
pub fn Traffic.step(edit self, red_lights: [Road], blocked_exits: [Road]) -> Outcome {
  // Each car leaves only by its intended exit, and none vanishes.
  claim every car in result.departed { way_out(car.place) == car.driver.to() }
  claim @cars.size + result.departed.size == old @cars.size
  claim every driver: Driver {
    cars_of(driver, @cars) + cars_of(driver, result.departed) == cars_of(driver, old @cars)
  }

  // Nobody leaves by a blocked road, and every car at the edge of another road does leave.
  claim every car in result.departed {
    every road in blocked_exits { way_out(car.place) != road }
  }

  claim every car in old @cars {
    if car.is_at_edge() and way_out(car.place) is some(road) and not blocked_exits.has(road) {
      result.departed.has(car)
    }
  }

  // Every lap that begins is reported, with its own driver.
  claim every group: Group {
    laps_of(group, @cars) + laps_of(group, result.departed)
      == laps_of(group, old @cars) + group.count_in(result.missed_exit)
  }

  // Nobody enters on a red light.
  claim before Car.move_to(car, target) {
    if car.place is :approach(road, _, _) and target is :ring(_, _) { not red_lights.has(road) }
  }

  departed = @cars.filter(car => car.can_leave(blocked_exits))
  @cars.retain(car => not car.can_leave(blocked_exits))
  prove @cars.size + departed.size == old @cars.size
  spec staying = @cars

  var missed_exit = List<Driver>(), at_line = List<Size>()
  for index in @driving_order() {
    invariant are_new_laps(missed_exit, staying, @cars)

    next = @next_cell(@cars[index]) else {
      if @cars[index].is_at_edge() { @cars[index].wait() } else { at_line.push(index) }
      continue
    }

    laps = @cars[index].extra_laps
    if @is_free(next) { @move(index, next) } else { @cars[index].wait() }
    if @cars[index].extra_laps > laps { missed_exit.push(@cars[index].driver) }
  }

  for index in 0..@cars.size {
    invariant are_new_laps(missed_exit, staying, @cars)

    if @cars[index].place is :ring(_, _) { _ = @take_gap(index) }
  }

  for index in at_line {
    invariant are_new_laps(missed_exit, staying, @cars)

    @enter_or_wait(index, red_lights)
  }

  Outcome { departed, missed_exit }
}

// Cars reach an exit in any order, so they take their turns by cell, from the front. That comes
// before anyone on the ring looks for room there.
fn Traffic.driving_order(self) -> List<Size> {
  // Each car gets just one turn.
  claim every index in result { index < @cars.size }
  claim every index in 0..@cars.size { result.count_of(index) == 1 }

  var order = List<Size>()
  order.reserve(@cars.size)
  for index, car in @cars {
    invariant every other in 0..@cars.size {
      order.count_of(other)
        == if other < index and @cars[other].place is :exit(_, _) { 1 } else { 0 }
    }

    if car.place is :exit(_, _) { order.push(index) }
  }

  order.sort_by(index => if @cars[index].place is :exit(_, cell) { -cell } else { 0 })
  for index, car in @cars {
    invariant every other in 0..@cars.size {
      order.count_of(other)
        == if other < index or @cars[other].place is :exit(_, _) { 1 } else { 0 }
    }

    if car.place is not :exit(_, _) { order.push(index) }
  }

  order
}

// The ring never stops, so a driver with no room to turn off goes once more around.
fn Traffic.next_cell(self, car: Car) -> Place? {
  ahead = try car.cell_ahead()
  if ahead is :exit(_, 0) and not @is_free(ahead) { car.cell_past_exit() } else { ahead }
}

fn Traffic.enter_or_wait(edit self, index: Size, red_lights: [Road]) {
  require index < @cars.size

  // A driver at the line goes just when their own road isn't held and they have their gap.
  spec car = (old @cars)[index]
  claim if car.place is :approach(road, _, _) and car.wanted_cell() is some(wanted) {
    may_go = not red_lights.has(road) and meets_requirement(old @cars, car, wanted)
    @cars[index].place == if may_go { wanted } else { car.place }
  }

  claim every group: Group { laps_of(group, @cars) == laps_of(group, old @cars) }

  is_held = @cars[index].place is :approach(road, _, _) and red_lights.has(road)
  if is_held or not @take_gap(index) { @cars[index].wait() }
}

// Enters the ring or changes lanes, if the driver wants to and there's room.
fn Traffic.take_gap(edit self, index: Size) -> Bool {
  require index < @cars.size

  // Nobody turns down a gap that meets their requirement, either.
  claim result
    == ((old @cars[index]).wanted_cell() is some(wanted)
      and meets_requirement(old @cars, old @cars[index], wanted))
  claim if result { (old @cars[index]).wanted_cell() == @cars[index].place }

  claim every group: Group { laps_of(group, @cars) == laps_of(group, old @cars) }

  some(:ring(lane, cell)) = @cars[index].wanted_cell() else return false
  (gap, to) = (@cars[index].driver.gap, @cars[index].driver.to())

  // The only way to the inner lane is across the outer one.
  if not @has_gap(:outer, cell, gap) { return false }
  if lane is :inner and not @has_gap(:inner, cell, gap) { return false }

  // At the driver's exit, a car that has just turned off is in front of them too.
  if cell == to.exit_cell and not @is_free(:exit(to, 0)) { return false }

  @move(index, :ring(lane, cell))
  true
}

// Besides their own gap behind, every driver leaves one clear cell in front.
fn Traffic.has_gap(self, lane: Lane, cell: RingCell, gap: Gap) -> Bool {
  claim result == is_clear(@cars, lane, cell, gap)

  in_front = (cell + 1) % roads.ring_cells
  not @cars.any(car => {
    car.place is :ring(its_lane, its_cell)
      and its_lane == lane
      and distance(its_cell, in_front) <= gap + 1
  })
}

// Every move of every car is made here.
fn Traffic.move(edit self, index: Size, target: Place) {
  require index < @cars.size
  proved require @cars[index].can_reach(target)
  proved require every car in @cars { car.place != target }

  // A driver enters or changes lanes only when the gap meets that driver's own requirement.
  proved require meets_requirement(@cars, @cars[index], target)

  // A driver on the outer lane passes their exit only when its first cell is taken.
  proved require takes_free_exit(@cars, @cars[index], target)

  @cars[index].move_to(target)
}
