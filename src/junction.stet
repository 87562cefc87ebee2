// The whole junction: its entrances, the traffic on the map, and the queues that reach beyond it.
import ./backlogs { Backlog }
import ./blocks { Blocks }
import ./cars { way_out }
import ./drivers { Driver, Group }
import ./entrances { Entrance, Layout, obeys_markings }
import ./roads { Road }
import ./traffic { Outcome, Traffic, cars_of, laps_of }

pub type Junction {
  // Seconds since the start.
  pub readonly now: Size = 0,
  pub readonly traffic: Traffic = Traffic(),
  pub entrances: Layout = [Entrance(); 4],
  pub readonly backlogs: [Backlog; 4] = [Backlog(), Backlog(), Backlog(), Backlog()],
  pub blocks: Blocks = Blocks(),
}
  claim every road: Road {
    @backlogs[Int(road)].queue.all(waiting => waiting.driver.from == road)
  }

pub fn Junction.new() -> Junction { Junction {} }

pub fn Junction.of(layout: Layout) -> Junction {
  claim every road: Road { result.blocks.seconds_left(road) == 0 }

  Junction { entrances: layout }
}

pub fn Junction.entrance(self, road: Road) -> edit Entrance { @entrances[Int(road)] }

// A road's own signal is red for the first part of every 30 seconds.
spec fn Junction.is_red_at(self, road: Road, time: Int) -> Bool {
  time % 30 < @entrances[Int(road)].red_seconds
}

pub fn Junction.is_red(self, road: Road) -> Bool {
  claim result == @is_red_at(road, @now)

  @entrance(road).is_red(@now)
}

pub fn Junction.backlog(self, road: Road) -> Size { @backlogs[Int(road)].queue.size }

// How many cars from this road are standing still, on the map or beyond it.
pub fn Junction.queue(self, road: Road) -> Size {
  @backlog(road) + @traffic.cars.count(car => car.is_stopped and car.driver.from == road)
}

pub spec fn Junction.population(self) -> Int {
  @traffic.cars.size
    + @backlogs[0].queue.size
    + @backlogs[1].queue.size
    + @backlogs[2].queue.size
    + @backlogs[3].queue.size
}

// How many times this driver is here, on the map or queuing for it on their own road.
spec fn Junction.presence(self, driver: Driver) -> Int {
  cars_of(driver, @traffic.cars)
    + @backlogs[Int(driver.from)].queue.count(waiting => waiting.driver == driver)
}

pub spec fn Junction.is_same_but_for_entrances(self, other: Junction) -> Bool {
  identical(self, Junction { ..other, entrances: @entrances })
}

pub spec fn Junction.is_same_but_for_blocks(self, other: Junction) -> Bool {
  @now == other.now and identical(self, Junction { ..other, blocks: @blocks })
}

// Runs one second.
pub fn Junction.step(edit self, arriving: [Driver]) -> Outcome {
  // No car vanishes, and none appears from nowhere.
  claim @population() + result.departed.size == (old self).population() + arriving.size

  // Nor does one driver take another's place. Each stays until they leave by their intended exit.
  claim every driver: Driver {
    @presence(driver) + cars_of(driver, result.departed)
      == (old self).presence(driver) + arriving.count_of(driver)
  }

  claim every car in result.departed { way_out(car.place) == car.driver.to() }

  // No car leaves the map by a blocked road, and every block gets a second nearer to its end.
  claim every car in result.departed { (old self).blocks.seconds_left(car.driver.to()) == 0 }
  claim every road: Road {
    @blocks.seconds_left(road) == max((old self).blocks.seconds_left(road) - 1, 0)
  }

  // Nobody is kept at the edge by a block that has ended, or by another road's.
  claim every car in old @traffic.cars {
    if car.is_at_edge() and (old self).blocks.seconds_left(car.driver.to()) == 0 {
      result.departed.has(car)
    }
  }

  // Every lap that begins is reported, with its own driver.
  claim every group: Group {
    laps_of(group, @traffic.cars) + laps_of(group, result.departed)
      == laps_of(group, old @traffic.cars) + group.count_in(result.missed_exit)
  }

  // The roads that are held are just those whose own light is red in this second.
  claim @now == old @now + 1 and @entrances == old @entrances
  claim Traffic.step.calls.size == 1
  claim before Traffic.step(_, held, _) {
    every road: Road { held.has(road) == (old self).is_red_at(road, old @now + 1) }
  }

  // Nobody comes onto the map in a lane that isn't for their turn.
  claim before Traffic.admit(_, driver, start, _) {
    obeys_markings(old @entrances[Int(driver.from)], driver, start)
  }

  blocked_exits = @blocks.pass_second()
  @now += 1
  outcome = @traffic.step(Road.all.filter(road => @is_red(road)), blocked_exits)
  @join_backlogs(arriving)
  @admit_from_backlogs()
  outcome
}

fn Junction.join_backlogs(edit self, arriving: [Driver]) {
  claim @population() == (old self).population() + arriving.size
  claim every driver: Driver {
    @presence(driver) == (old self).presence(driver) + arriving.count_of(driver)
  }

  for index, driver in arriving {
    // Without these, the proof takes a long search.
    invariant @population() == (old self).population() + index
    invariant every other: Driver {
      @presence(other) == (old self).presence(other) + arriving[..index].count_of(other)
    }

    @backlogs[Int(driver.from)].join(driver, @now)
  }
}

fn Junction.admit_from_backlogs(edit self) {
  claim @has_same_drivers_and_laps(old self)

  for road in Road.all { @admit_next(road) }
}

spec fn Junction.has_same_drivers_and_laps(self, other: Junction) -> Bool {
  @population() == other.population()
    and every driver: Driver { @presence(driver) == other.presence(driver) }
    and every group: Group {
      laps_of(group, @traffic.cars) == laps_of(group, other.traffic.cars)
    }
}

// The first driver beyond the map picks a lane. If it's full, everyone behind has to wait too.
fn Junction.admit_next(edit self, road: Road) {
  claim @has_same_drivers_and_laps(old self)

  next = @backlogs[Int(road)].queue.first() else return
  start = @entrance(road).start_for(next.driver, @traffic)
  if @traffic.admit(next.driver, start, @now - next.since) { @backlogs[Int(road)].remove_first() }
}
