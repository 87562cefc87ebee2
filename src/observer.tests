// An observer on a bridge, who sees only where each car is from one second to the next. They check
// the spec's rules and keep their own counts, while the junction is changed at random.
import ./cars { Car }
import ./demand { Arrivals, Demand, Flow }
import ./drivers { Driver, Nerve }
import ./junction { Junction }
import ./roads { Lane, Place, Road, Turn }
import ./tally { Counts, Tally }

type Change = repaint(Road, Turn) | bypass(Road) | signal(Road) | flow(Road, Turn, Flow)

// `place` is none while the car is beyond the map.
type Record { driver: Driver, place: Place? = none, stood: Size = 0, laps: Size = 0 }

type Observer { present: Map<Int, Record> = Map(), gone: List<Record> = [] }

fn Observer.watch_second(edit self, edit site: Junction, arriving: [Driver], edit counts: Tally) {
  for driver in arriving { @present[driver.number] = Record { driver } }
  for car in site.step(arriving, edit counts) { @see_off(car) }

  occupied = Set.of(site.traffic.cars.map(car => car.place))
  expect occupied.size == site.traffic.cars.size

  for car in site.traffic.cars {
    edit record = @present.get(car.driver.number) else panic("a car came from nowhere")
    if record.place is some(before) {
      check_move(site, occupied, before, car)
      if before == car.place { record.stood += 1 }
      if before is :ring(_, cell)
          and cell == car.driver.to().exit_cell
          and car.place is :ring(_, _) {
        record.laps += 1
      }
    }

    record.place = car.place
  }

  for _, edit record in @present {
    if record.place is none { record.stood += 1 }
  }
}

fn Observer.see_off(edit self, car: Car) {
  record = @present.swap_remove(car.driver.number) else panic("a car left twice")

  // Roads are listed clockwise, so a left turn leads to the next one.
  intended = Road.all[(Int(record.driver.from) + Int(record.driver.turn) + 1) % 4]
  expect record.place == :exit(intended, 4)
    or record.place == :bypass(Road.all[(Int(intended) + 1) % 4], 8)
  expect car.extra_laps == record.laps and car.delay() == record.stood + 24 * record.laps
  @gone.push(record)
}

fn check_move(site: Junction, occupied: Set<Place>, before: Place, car: Car) {
  :ring(lane, cell) = car.place else return
  match before {
    :approach(road, _, _) => {
      expect not site.is_red(road)
      check_gap(occupied, car, lane, cell)
      check_gap(occupied, car, :outer, cell)
    }
    :ring(old_lane, old_cell) => {
      expect cell == (old_cell + 1) % 24  // The ring never stops.
      if lane != old_lane {
        check_gap(occupied, car, lane, cell, joined_later(site, car))
      }
    }
    else => panic("a car came back onto the ring")
  }
}

// Within a second, drivers take turns: lane changes in the order of the list, and then entries. So
// these cars weren't yet behind `changer` when it looked. Each has its own gap checked.
fn joined_later(site: Junction, changer: Car) -> List<Place> {
  var places = List<Place>(), is_later = false
  for car in site.traffic.cars {
    has_entered = car.trail.last() is some(:approach(_, _, _))
    has_changed = car.trail.last() is some(:ring(:inner, _)) and car.place is :ring(:outer, _)
    if has_entered or (has_changed and is_later) { places.push(car.place) }
    if car.driver == changer.driver { is_later = true }
  }

  places
}

fn check_gap(occupied: Set<Place>, car: Car, lane: Lane, cell: Int, later: [Place] = []) {
  for back in 1..=car.driver.gap {
    behind = Place.ring(lane, (cell - back).floor_mod(24))
    expect later.has(behind) or not occupied.has(behind)
  }
}

fn Observer.counts(self, is_included: fn(Driver) -> Bool) -> Counts {
  records = @gone.filter(record => is_included(record.driver))
  Counts {
    arrivals: records.size,
    departures: records.size,
    seconds_stopped: records.sum(record => record.stood),
    extra_laps: records.sum(record => record.laps),
  }
}

fn observe(seed: u8, changes: [Change]) {
  var site = Junction(), counts = Tally(), observer = Observer {}
  var flows = Demand.rush_hour(), arrivals = Arrivals(seed)
  for change in changes {
    match change {
      :repaint(road, turn) => site.entrance(road).repaint(turn)
      :bypass(road) => site.entrance(road).toggle_bypass()
      :signal(road) => site.entrance(road).next_signal()
      :flow(road, turn, flow) => flows.set(road, turn, flow)
    }

    for _ in 0..20 {
      observer.watch_second(edit site, arrivals.next_second(flows), edit counts)
    }
  }

  while observer.present.size > 0 and site.now < 20_000 {
    observer.watch_second(edit site, [], edit counts)
  }

  expect observer.gone.size == arrivals.count
  expect counts.total == observer.counts(_ => true)
  for road in Road.all {
    expect counts.of_road(road) == observer.counts(driver => driver.from == road)
  }

  for nerve in Nerve.all {
    expect counts.of_nerve(nerve) == observer.counts(driver => driver.nerve == nerve)
  }
}

test "whatever is changed, the rules hold, everyone gets out and the table is right" (
  seed: u8,
  changes: [Change; 8],
) {
  observe(seed, changes)
}

test "moving out at the last moment, behind a car that's turning off, doesn't stop the ring" {
  observe(
    0,
    [Change.bypass(:south), :flow(:north, :left, 1284)]
      + List.filled(6, Change.repaint(:north, :left)),
  )
}
