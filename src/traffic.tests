import ./roads { Turn }

fn Traffic.send(edit self, from: Road, turn: Turn, lane: Lane, gap: Gap = 1) {
  driver = Driver { number: @cars.size, from, turn, nerve: :steady, gap }
  if not @admit(driver, :approach(from, lane, 0), 0) { panic("the lane is full") }
}

fn Traffic.run(
  edit self,
  seconds: Int,
  red_lights: [Road] = [],
  blocked_exits: [Road] = [],
) -> List<Car> {
  var departed = List<Car>()
  for _ in 0..seconds { departed.append(@step(red_lights, blocked_exits).departed) }
  departed
}

test "a car that's alone never waits, and leaves by its exit" {
  var traffic = Traffic()
  traffic.send(:south, :left, each(Lane.all), gap: 5)
  departed = traffic.run(27)
  expect departed.map(car => (car.place, car.delay())) == [(:exit(:west, 4), 0)]
}

test "a driver enters only with their own gap behind, and a clear cell in front" {
  gap = each(1..=5)
  behind = each(-3..=6)  // where the other car is as the driver looks
  (their_lane, own_lane) = (each(Lane.all), each(Lane.all))
  var traffic = Traffic()
  traffic.send(:north, :left, their_lane)
  _ = traffic.run(6 - behind)
  traffic.send(:west, :left, own_lane, gap)
  _ = traffic.run(5)

  paths_cross = their_lane is :outer or own_lane is :inner
  expect traffic.cars[1].is_stopped == (paths_cross and -1 <= behind <= gap)
}

test "in the same traffic, a bold driver gets across and a timid one goes once more around" {
  (gap, laps) = each((1, 0), (2, 0), (3, 1), (5, 1))
  var traffic = Traffic()
  traffic.send(:north, :ahead, :inner, gap)
  _ = traffic.run(3)
  traffic.send(:north, :ahead, :outer)  // It stays three cells behind.

  departed = traffic.run(60).sorted_by(car => car.driver.number)
  expect departed.map(car => car.extra_laps) == [laps, 0]
  expect departed.all(car => car.place == :exit(:south, 4))
}

test "a red light holds its own entrance, and the queue fills the lane" {
  var traffic = Traffic()
  traffic.send(:east, :right, :outer)
  for _ in 0..5 {
    traffic.send(:west, :right, :outer)
    _ = traffic.run(4, [:west])
  }

  expect traffic.cars.size == 5 and traffic.cars.all(car => car.driver.from == :west)
  expect not traffic.admit(traffic.cars[0].driver, :approach(:west, :outer, 0), 0)
  expect traffic.run(30).size == 5
}

test "a driver goes round again rather than move out on the tail of a car that's turning off" {
  var traffic = Traffic()
  traffic.send(:north, :left, :inner)
  _ = traffic.run(5)
  traffic.send(:west, :ahead, :outer)  // It stays one cell in front, as far as their shared exit.

  departed = traffic.run(60).sorted_by(car => car.driver.number)
  expect departed.map(car => (car.extra_laps, car.seconds_stopped)) == [(1, 0), (0, 0)]
}

test "an exit's queue moves off as one, even if those behind came onto the map first" {
  var traffic = Traffic()
  traffic.send(:south, :left, :outer)
  traffic.send(:east, :ahead, :outer)
  traffic.send(:north, :right, :outer)
  expect traffic.run(40, blocked_exits: [:west]).is_empty()
  expect traffic.cars.map(car => car.place) == [:exit(:west, 2), :exit(:west, 3), :exit(:west, 4)]
  expect traffic.run(3).map(car => car.driver.from) == [:north, :east, :south]
}

test "a driver turns off if their full exit begins to move just as they reach it" {
  (seconds_blocked, laps) = each((11, 0), (12, 1))
  var traffic = Traffic()
  traffic.send(:south, :left, :outer)  // It's due to turn off in the 22nd second.
  for _ in 0..5 {
    traffic.send(:north, :right, :outer)
    _ = traffic.run(2)
  }

  _ = traffic.run(seconds_blocked, blocked_exits: [:west])
  expect not traffic.is_free(:exit(:west, 0))
  expect traffic.run(40).map(car => car.extra_laps) == [0, 0, 0, 0, 0, laps]
}
