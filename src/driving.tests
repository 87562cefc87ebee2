// Helpers for tests that move cars without the interface.
import ./cars { Car }
import ./drivers { Driver }
import ./junction { Junction }

// The drivers all come in the first second. Returns the cars that left.
pub fn run(edit site: Junction, seconds: Size, arriving: [Driver] = []) -> List<Car> {
  var departed = List<Car>()
  for second in 0..seconds {
    departed.append(site.step(if second == 0 { arriving } else { [] }).departed)
  }

  departed
}

// The car has the roads to itself. It enters the ring at once, and keeps to its lane.
pub fn drive(edit car: Car, cells: Size) {
  for _ in 0..cells {
    car.move_to(car.cell_ahead() else car.wanted_cell() else panic("it's at the edge"))
  }
}

pub fn drive_to_edge(edit car: Car) {
  while not car.is_at_edge() { drive(edit car, 1) }
}
