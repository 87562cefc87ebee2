import ./driving { run }
import ./roads { Lane, Place, Turn }

fn platoon(count: Size, from: Road, turn: Turn) -> List<Driver> {
  List.filled_by(count, number => Driver { number, from, turn, nerve: :bold, gap: 1 })
}

test "a queue moves off in order, a car every two seconds, and waiting beyond the map is delay" {
  var junction = Junction()
  _ = run(edit junction, 1, platoon(12, :west, :right))
  expect junction.queue(:west) == 11 and junction.queue(:east) == 0
  trips = run(edit junction, 60).map(car => (Int(car.driver.number), car.delay()))
  expect trips == List.filled_by(12, number => (Int(number), 2 * number))
}

test "a car that's already in a lane keeps it when the arrows change" {
  var junction = Junction()
  _ = run(edit junction, 1, platoon(2, :north, :left))
  junction.entrance(:north).repaint(:left)
  junction.entrance(:north).repaint(:left)
  starts =
    run(edit junction, 80).sorted_by(car => car.driver.number).map(car => car.trail()[0].place)
  expect starts == [:approach(:north, :inner, 0), :approach(:north, :outer, 0)]
}

test "a bypass takes right turns only, and those on it finish when it's removed" {
  road = each(Road.all)
  var junction = Junction()
  junction.entrance(road).toggle_bypass()
  _ = run(edit junction, 1, platoon(1, road, :ahead) + platoon(2, road, :right))
  _ = run(edit junction, 1)
  junction.entrance(road).toggle_bypass()

  trips = run(edit junction, 60).map(car => (car.driver.turn, car.ring_distance))
  expect trips == [(:right, 0), (:right, 4), (:ahead, 10)]
}

test "a signal holds a car until it turns green" {
  var junction = Junction()
  for _ in 0..2 { junction.entrance(:west).next_signal() }
  _ = run(edit junction, 1, platoon(1, :west, :right))
  _ = run(edit junction, 8)
  expect junction.is_red(:west) and junction.queue(:west) == 1
  _ = run(edit junction, 1)
  expect not junction.is_red(:west) and junction.traffic.cars[0].place == :ring(:outer, 7)
}

test "with a choice of lanes, a driver goes by the cars on their own road" {
  (road, busy_road) = (each(Road.all), each(Road.all))
  busy_turn = each(Turn.left, Turn.right)
  var junction = Junction()
  _ = run(edit junction, 1, platoon(2, busy_road, busy_turn))
  _ = run(edit junction, 1)
  _ = run(edit junction, 1, platoon(1, road, :ahead))

  lane: Lane = if busy_road == road and busy_turn is :right { :inner } else { :outer }
  expect junction.traffic.cars[2].place == :approach(road, lane, 0)
}

test "a block holds its own road's exit and the bypass that leads there, until the 61st second" {
  (from, blocked) = (each(Road.all), each(Road.all))
  var junction = Junction()
  if each(false, true) { junction.entrance(from).toggle_bypass() }
  junction.blocks.start(blocked)
  _ = run(edit junction, 1, platoon(1, from, :right))

  departures = (run(edit junction, 59).size, run(edit junction, 1).size)
  expect departures == if roads.destination(from, :right) == blocked { (0, 1) } else { (1, 0) }
}

test "a blocked exit holds five cars, and the sixth goes round without holding up the ring" {
  var junction = Junction()
  junction.blocks.start(:west)
  _ = run(edit junction, 1, platoon(6, :north, :right) + platoon(1, :north, :ahead))
  expect run(edit junction, 59).map(car => car.driver.to()) == [:south]
  expect junction.traffic.cars.filter(car => car.is_stopped).map(car => car.place)
    == [4, 3, 2, 1, 0].map(cell => Place.exit(:west, cell))
  expect junction.queue(:north) == 5 and junction.queue(:west) == 0
  expect run(edit junction, 30).map(car => car.extra_laps) == [0, 0, 0, 0, 0, 2]
}

test "a blocked bypass backs up beyond the map, and still holds its cars once it's removed" {
  var junction = Junction()
  junction.entrance(:north).toggle_bypass()
  junction.blocks.start(:west)
  _ = run(edit junction, 1, platoon(12, :north, :right))
  expect run(edit junction, 29).is_empty() and junction.backlog(:north) == 3
  expect junction.queue(:north) == 12

  junction.entrance(:north).toggle_bypass()
  expect run(edit junction, 30).is_empty() and run(edit junction, 9).size == 12
}
