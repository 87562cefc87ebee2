import ./driving { drive, drive_to_edge }
import ./roads { Lane, Turn }

fn car_on_ring(from: Road, turn: Turn, lane: Lane) -> Car {
  var car = Car(Driver { number: 1, from, turn, nerve: :bold, gap: 1 }, :approach(from, lane, 0), 0)
  drive(edit car, 5)
  expect car.place == :ring(lane, from.entry_cell)
  car
}

fn Car.places(self) -> List<Place> { @trail().map(visit => visit.place) }

test "the outer lane leads to the driver's exit" {
  var car = car_on_ring(each(Road.all), each(Turn.all), :outer)
  drive_to_edge(edit car)
  expect car.place == :exit(car.driver.to(), 4) and car.is_at_edge() and car.delay() == 0
}

test "a lap is counted each time that the inner lane carries a car past its exit" {
  var car = car_on_ring(each(Road.all), :ahead, :inner)
  drive(edit car, 10)
  expect car.extra_laps == 0
  drive(edit car, 1)
  expect car.extra_laps == 1
  drive(edit car, 24)
  expect car.extra_laps == 2 and car.delay() == 48
}

test "a driver wants the outer lane only after the exit before their own" {
  var car = car_on_ring(:north, :left, :inner)
  drive(edit car, 10)
  expect car.place == :ring(:inner, Road.south.exit_cell) and car.wanted_cell() is none
  drive(edit car, 1)
  expect car.wanted_cell() == :ring(:outer, 12)
}

test "the trail has each cell that the car has been on, however long it stood there" {
  var car = car_on_ring(:north, :left, :outer)
  car.wait()
  drive(edit car, 1)
  expect car.places()[4..] == [:approach(:north, :outer, 4), :ring(:outer, 1), :ring(:outer, 2)]
  expect car.delay() == 1 and not car.is_stopped
}

test "the trail of a car that keeps circling stops growing, and still leads out" {
  var car = car_on_ring(:north, :left, :inner)
  drive(edit car, 16 + 24 * 1000)
  car.move_to(car.wanted_cell() else panic("it isn't at its exit"))
  drive_to_edge(edit car)
  expect car.extra_laps == 1000 and car.trail().size == 35
  expect car.places()[5..29] == List.filled_by(24, past => Place.ring(:inner, (18 + past) % 24))
  expect car.places().last_items(7)[..3] == [:ring(:inner, 17), :ring(:outer, 17), :exit(:east, 0)]
}

test "each time that a car passes its exit on the outer lane is a lap, and its trail stays short" {
  (from, laps) = (each(Road.all), each(1, 2, 1000))
  var car = car_on_ring(from, :ahead, :outer), direct = car_on_ring(from, :ahead, :outer)
  drive(edit car, 10)
  for _ in 0..laps {
    car.move_to(car.cell_past_exit() else panic("it isn't at its exit"))
    drive(edit car, 23)
  }

  drive_to_edge(edit car)
  drive_to_edge(edit direct)
  expect car.extra_laps == laps and car.delay() == 24 * laps
  expect car.place == direct.place
  expect car.trail().size == 5 + 24 + 5 and direct.trail().size == 5 + 11 + 5
}

// A plain model of a trail, which notes each cell as the car reaches it.
fn note_visit(edit log: List<Visit>, car: Car) {
  log.retain(visit => visit.place != car.place)
  log.push(Visit { place: car.place, has_missed_exit: car.extra_laps > 0 })
}

test "at every cell of any way through, the trail is just where the car has been" {
  driver = Driver { number: 1, from: each(Road.all), turn: each(Turn.all), nerve: :bold, gap: 1 }
  takes_bypass = driver.turn is :right and each(false, true)
  start: Place = if takes_bypass {
    :bypass(driver.from, 0)
  } else {
    :approach(driver.from, each(Lane.all), 0)
  }

  // A driver has up to six tries to move out on each lap, and then one to turn off.
  var gaps_to_miss = if start is :approach(_, :inner, _) { each(0..20) } else { 0 }
  var exits_to_miss = each(0..3), car = Car(driver, start, 0), log = List<Visit>()
  loop {
    note_visit(edit log, car)
    expect car.trail() == log
    if car.is_at_edge() { break }

    if car.place is :ring(_, _) and car.wanted_cell() is some(outer) {
      if gaps_to_miss == 0 { car.move_to(outer) } else { drive(edit car, 1) }
      gaps_to_miss -= 1
    } else if exits_to_miss > 0 and car.cell_past_exit() is some(past) {
      car.move_to(past)
      exits_to_miss -= 1
    } else {
      drive(edit car, 1)
    }
  }
}
