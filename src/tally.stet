// Counts delays and extra laps, by road and by nerve. They're counted as they happen and not when a
// trip ends, or the drivers who are worst off, and never get out, would be missing.
import ./cars { Car }
import ./drivers { Driver, Group, Nerve }
import ./junction { Junction }
import ./roads { Road, ring_cells }
import ./traffic { Outcome }

// The cars that were already here when counting began, and the seconds that they'd lost by then.
pub data Carried { cars: Size = 0, delay: Size = 0 }

pub data Counts {
  carried_over: Carried = Carried {},
  arrivals: Size = 0,
  departures: Size = 0,
  seconds_stopped: Size = 0,
  extra_laps: Size = 0,
}

// The seconds that have been lost since counting began.
fn Counts.new_delay(self) -> Int { @seconds_stopped + @extra_laps * ring_cells }

// The seconds that these drivers have lost in all, before counting began too.
fn Counts.delay(self) -> Int { @carried_over.delay + @new_delay() }

// The mean of what each driver has lost on their trip so far, whether or not they've left.
pub fn Counts.delay_per_car(self) -> Int? {
  spec lost = @carried_over.delay + @seconds_stopped + 24 * @extra_laps
  claim is_nearest_share(result, lost, @carried_over.cars + @arrivals)

  share(@delay(), @carried_over.cars + @arrivals)
}

// The same, without the seconds that were lost before counting began.
pub fn Counts.new_delay_per_car(self) -> Int? {
  claim is_nearest_share(
    result,
    @seconds_stopped + 24 * @extra_laps,
    @carried_over.cars + @arrivals,
  )

  share(@new_delay(), @carried_over.cars + @arrivals)
}

pub fn Counts.laps_per_hundred(self) -> Int? {
  claim is_nearest_share(result, 100 * @extra_laps, @departures)

  share(@extra_laps * 100, @departures)
}

// There's a figure just when there are cars, and it's within a half of the exact one.
spec fn is_nearest_share(figure: Int?, amount: Int, cars: Int) -> Bool {
  per_car = figure else return cars == 0
  -cars < 2 * (per_car * cars - amount) <= cars
}

fn share(amount: Int, cars: Size) -> Int? {
  if cars == 0 { none } else { (amount + cars / 2) / cars }
}

pub type Tally {
  pub readonly total: Counts = Counts {},
  by_road: [Counts; 4] = [Counts {}; 4],
  by_nerve: [Counts; 3] = [Counts {}; 3],
}

pub fn Tally.new() -> Tally { Tally {} }

// The drivers who come from this road.
pub fn Tally.of_road(self, road: Road) -> Counts { @by_road[Int(road)] }

pub fn Tally.of_nerve(self, nerve: Nerve) -> Counts { @by_nerve[Int(nerve)] }

pub fn Tally.of_group(self, group: Group) -> Counts {
  match group {
    :from(road) => @of_road(road)
    :nerve(nerve) => @of_nerve(nerve)
    :everyone => @total
  }
}

// Whether nothing has happened since counting began.
pub spec fn Tally.is_fresh(self) -> Bool {
  every group: Group {
    @of_group(group) == Counts { carried_over: @of_group(group).carried_over }
  }
}

// A tally that starts now, with the drivers who are at the junction.
pub fn Tally.starting_at(site: Junction) -> Tally {
  claim result.is_fresh() and result.total.carried_over.cars == site.population()
  claim if site.population() == 0 { result == Tally() }

  var tally = Tally()
  for index, car in site.traffic.cars {
    invariant tally.is_fresh() and tally.total.carried_over.cars == index
    invariant if site.population() == 0 { tally == Tally() }

    tally.carry_over(car.driver, car.delay())
  }

  for done, backlog in site.backlogs {
    invariant tally.is_fresh()
    invariant tally.total.carried_over.cars
      == site.traffic.cars.size + site.backlogs[..done].sum(other => other.queue.size)

    spec earlier = tally.total.carried_over.cars
    for index, waiting in backlog.queue {
      invariant tally.is_fresh() and tally.total.carried_over.cars == earlier + index

      // They've stood since the second in which they came, and that one counts too.
      tally.carry_over(waiting.driver, site.now - waiting.since + 1)
    }
  }

  tally
}

fn Tally.carry_over(edit self, driver: Driver, delay: Size) {
  @add(driver.from, driver.nerve, Counts { carried_over: Carried { cars: 1, delay } })
}

// Counts the second that the junction has just run.
pub fn Tally.record_second(edit self, site: Junction, arriving: [Driver], outcome: Outcome) {
  // Each driver who comes, leaves, begins a lap or stands still is counted in their own rows, and
  // no others.
  claim every group: Group {
    (was, row) = ((old self).of_group(group), @of_group(group))
    row.arrivals == was.arrivals + group.count_in(arriving)
      and row.departures == was.departures + outcome.departed.count(car => group.has(car.driver))
      and row.extra_laps == was.extra_laps + group.count_in(outcome.missed_exit)
      and row.seconds_stopped == was.seconds_stopped + standing(site, group)
      and row.carried_over == was.carried_over
  }

  @record_trips(arriving, outcome)
  @record_standing(site)
}

fn Tally.record_trips(edit self, arriving: [Driver], outcome: Outcome) {
  claim every group: Group {
    (was, now) = ((old self).of_group(group), @of_group(group))
    now.arrivals == was.arrivals + group.count_in(arriving)
      and now.departures == was.departures + outcome.departed.count(car => group.has(car.driver))
      and now.extra_laps == was.extra_laps + group.count_in(outcome.missed_exit)
      and now.seconds_stopped == was.seconds_stopped
      and now.carried_over == was.carried_over
  }

  for driver in arriving { @add(driver.from, driver.nerve, Counts { arrivals: 1 }) }
  for car in outcome.departed {
    @add(car.driver.from, car.driver.nerve, Counts { departures: 1 })
  }

  for driver in outcome.missed_exit { @add(driver.from, driver.nerve, Counts { extra_laps: 1 }) }
}

// How many of a group are standing still, on the map or beyond it.
pub spec fn standing(site: Junction, group: Group) -> Int {
  stopped_of(group, site.traffic.cars) + Road.all.sum(road => waiting_on(site, road, group))
}

spec fn stopped_of(group: Group, all: [Car]) -> Int {
  all.count(car => car.is_stopped and group.has(car.driver))
}

spec fn waiting_on(site: Junction, road: Road, group: Group) -> Int {
  queue = site.backlogs[Int(road)].queue
  match group {
    :from(other) => if other == road { queue.size } else { 0 }
    :nerve(nerve) => queue.count(waiting => waiting.driver.nerve == nerve)
    :everyone => queue.size
  }
}

// Whether a row differs from an earlier tally's by just this much standing still.
spec fn Tally.adds_standing(self, earlier: Tally, group: Group, seconds: Int) -> Bool {
  (was, row) = (earlier.of_group(group), @of_group(group))
  row.seconds_stopped == was.seconds_stopped + seconds
    and row == Counts { ..was, seconds_stopped: row.seconds_stopped }
}

fn Tally.record_standing(edit self, site: Junction) {
  claim every group: Group { @adds_standing(old self, group, standing(site, group)) }

  for index, car in site.traffic.cars {
    invariant every group: Group {
      @adds_standing(old self, group, stopped_of(group, site.traffic.cars[..index]))
    }

    if car.is_stopped {
      @add(car.driver.from, car.driver.nerve, Counts { seconds_stopped: 1 })
    }
  }

  spec earlier = self
  for index, road in Road.all {
    invariant every group: Group {
      @adds_standing(earlier, group, Road.all[..index].sum(done => waiting_on(site, done, group)))
    }

    @record_backlog(site, road)
  }
}

fn Tally.record_backlog(edit self, site: Junction, road: Road) {
  claim every group: Group {
    @adds_standing(old self, group, waiting_on(site, road, group))
  }

  backlog = site.backlogs[Int(road)]
  for index, nerve in Nerve.all {
    invariant every group: Group {
      so_far = match group {
        :from(other) if other != road => 0
        :nerve(other) => if Int(other) < index { backlog.with_nerve(other) } else { 0 }
        else => Nerve.all[..index].sum(done => backlog.with_nerve(done))
      }

      @adds_standing(old self, group, so_far)
    }

    @add(road, nerve, Counts { seconds_stopped: backlog.with_nerve(nerve) })
  }
}

fn Tally.add(edit self, from: Road, nerve: Nerve, more: Counts) {
  @total.add(more)
  @by_road[Int(from)].add(more)
  @by_nerve[Int(nerve)].add(more)
}

pub fn Counts.add(edit self, more: Counts) {
  @carried_over.cars += more.carried_over.cars
  @carried_over.delay += more.carried_over.delay
  @arrivals += more.arrivals
  @departures += more.departures
  @seconds_stopped += more.seconds_stopped
  @extra_laps += more.extra_laps
}

test "rates are rounded to the nearest, and there are none without cars" {
  counts = Counts { arrivals: 3, departures: 3, seconds_stopped: 2, extra_laps: 2 }
  expect counts.delay_per_car() == 17 and counts.laps_per_hundred() == 67
  expect Counts { seconds_stopped: 9 }.delay_per_car() is none
}

test "a road that nobody gets out of still shows its delay" {
  expect Counts { arrivals: 10, seconds_stopped: 900 }.delay_per_car() == 90
}

test "delay is shared among those who were here already and those who came, however many left" {
  (carried_over, departures) = (Carried { cars: 6, delay: 100 }, each(0, 5, 10))
  expect Counts { carried_over, arrivals: 4, departures, seconds_stopped: 800 }.delay_per_car()
    == 90
}
