import ./driving { drive, drive_to_edge }
import ./roads { Lane, Turn }

fn car_on_ring(from: Road, turn: Turn, lane: Lane) -> Car {
  var car = Car(Driver { number: 1, from, turn, nerve: :bold, gap: 1 }, :approach(from, lane, 0), 0)
  drive(edit car, 5)
  expect car.place == :ring(lane, from.entry_cell)
  car
}

test "the outer lane leads to the driver's exit" {
  var car = car_on_ring(each(Road.all), each(Turn.all), :outer)
  drive_to_edge(edit car)
  expect car.place == :exit(car.driver.to(), 4) and car.is_at_edge() and car.delay() == 0
}

test "a lap is counted each time that the inner lane carries a car past its exit" {
  var car = car_on_ring(each(Road.all), :ahead, :inner)
  drive(edit car, 10)
  expect car.extra_laps == 0
  drive(edit car, 1)
  expect car.extra_laps == 1
  drive(edit car, 24)
  expect car.extra_laps == 2 and car.delay() == 48
}

test "a driver wants the outer lane only after the exit before their own" {
  var car = car_on_ring(:north, :left, :inner)
  drive(edit car, 10)
  expect car.place == :ring(:inner, Road.south.exit_cell) and car.wanted_cell() is none
  drive(edit car, 1)
  expect car.wanted_cell() == :ring(:outer, 12)
}

test "the trail has each cell that the car has left, however long it stood there" {
  var car = car_on_ring(:north, :left, :outer)
  car.wait()
  drive(edit car, 1)
  expect car.trail[4..] == [:approach(:north, :outer, 4), :ring(:outer, 1)]
  expect car.delay() == 1 and not car.is_stopped
}

test "the trail of a car that keeps circling stops growing, and still leads out" {
  var car = car_on_ring(:north, :left, :inner)
  drive(edit car, 16 + 24 * 1000)
  car.move_to(car.wanted_cell() else panic("it isn't at its exit"))
  drive_to_edge(edit car)
  expect car.extra_laps == 1000 and car.trail.size < 100
  expect car.trail[22..46] == List.filled_by(24, past => Place.ring(:inner, (18 + past) % 24))
  expect car.trail.last_items(6)[..3] == [:ring(:inner, 17), :ring(:outer, 17), :exit(:east, 0)]
}

test "each time that a car passes its exit on the outer lane is a lap, and its trail stays short" {
  (from, laps) = (each(Road.all), each(1, 2, 1000))
  var car = car_on_ring(from, :ahead, :outer), direct = car_on_ring(from, :ahead, :outer)
  drive(edit car, 10)
  for _ in 0..laps {
    car.move_to(car.cell_past_exit() else panic("it isn't at its exit"))
    drive(edit car, 23)
  }

  drive_to_edge(edit car)
  drive_to_edge(edit direct)
  expect car.extra_laps == laps and car.delay() == 24 * laps
  expect car.place == direct.place and car.trail.size == direct.trail.size + 1
  expect car.detour().size == 24 and direct.detour().is_empty()
}
