// An observer on a bridge, who sees only where each car is from one second to the next. They check
// the spec's rules and keep their own counts, while a student changes things at random.
import ./cars { Car }
import ./demand { Arrivals, Demand }
import ./drivers { Driver, Nerve }
import ./junction { Junction }
import ./roads { Lane, Place, Road, Turn }
import ./study { Change, Period, Study }
import ./tally { Carried, Counts }
import ./trails { Followed }

// `place` is none while the car is beyond the map.
type Record { driver: Driver, place: Place? = none, stood: Size = 0, laps: Size = 0 }

fn Record.delay(self) -> Int { @stood + 24 * @laps }

type Event = came | stood | lapped | left

// The observer's own table, for the time between two changes.
type Sheet {
  seconds: Size = 0,
  marks: [[[Size; 4]; 3]; 4] = [[[0; 4]; 3]; 4],
  at_start: List<Record> = [],
  finished: List<Record> = [],
}

fn Sheet.mark(edit self, driver: Driver, event: Event) {
  @marks[Int(driver.from)][Int(driver.nerve)][Int(event)] += 1
}

fn Sheet.counts(self, from: [Road], nerves: [Nerve]) -> Counts {
  totals = Event.all.map(event => {
    from.sum(road => nerves.sum(nerve => @marks[Int(road)][Int(nerve)][Int(event)]))
  })

  [came, stood, lapped, left] = totals else panic("there are four events")
  here =
    @at_start.filter(record => from.has(record.driver.from) and nerves.has(record.driver.nerve))
  carried_over = Carried { cars: here.size, delay: here.sum(record => record.delay()) }
  Counts {
    carried_over,
    arrivals: came,
    departures: left,
    seconds_stopped: stood,
    extra_laps: lapped,
  }
}

fn Sheet.check(self, period: Period) {
  expect period.seconds == @seconds
  expect period.tally.total == @counts(Road.all, Nerve.all)
  for road in Road.all {
    expect period.tally.of_road(road) == @counts([road], Nerve.all)
  }

  for nerve in Nerve.all {
    expect period.tally.of_nerve(nerve) == @counts(Road.all, [nerve])
  }
}

// The student presses `e` when the clock shows this second.
type Block { at: u8, road: Road }

// They know the seed and see each change, so they can tell who is coming and when a light is red.
type Observer {
  arrivals: Arrivals,
  blocks: List<Block>,
  flows: Demand = Demand.rush_hour(),
  signal_presses: [Size; 4] = [0; 4],
  now: Size = 0,
  present: Map<Int, Record> = Map(),
  sheet: Sheet = Sheet {},
  earlier_sheet: Sheet = Sheet {},
}

fn Observer.watch_change(edit self, edit experiment: Study, change: Change) {
  experiment.apply(change)
  match change {
    :signal(road) => @signal_presses[Int(road)] += 1
    :flow(road, turn, flow) => @flows.set(road, turn, flow)
    :layout(layout) => for index, entrance in layout {
      @signal_presses[index] = entrance.red_seconds / 5
    }
    :repaint(_, _) | :bypass(_) => {}
  }

  if @sheet.seconds >= 120 { @earlier_sheet = @sheet }
  @sheet = Sheet { at_start: @present.values() }
}

fn Observer.is_blocked(self, road: Road) -> Bool {
  @blocks.any(block => block.road == road and 1 <= @now - block.at <= 60)
}

fn Observer.watch_second(edit self, edit experiment: Study) {
  for block in @blocks {
    if block.at == @now { experiment.block_exit(block.road) }
  }

  experiment.run(1)
  @now += 1
  @sheet.seconds += 1
  for driver in @arrivals.next_second(@flows) {
    @present[driver.number] = Record { driver }
    @sheet.mark(driver, :came)
  }

  site = experiment.junction
  occupied = Set.of(site.traffic.cars.map(car => car.place))
  expect occupied.size == site.traffic.cars.size

  blocked = Road.all.filter(road => @is_blocked(road))
  var gone = List<Driver>(), beyond_map = [0; 4], standing = [0; 4]
  on_map = Map.of(site.traffic.cars, car => (Int(car.driver.number), car))
  for number, edit record in @present {
    (driver, before) = (record.driver, record.place)
    if on_map.get(number) is some(car) {
      if before is some(place) {
        is_red = @now % 30 < 5 * (@signal_presses[Int(driver.from)] % 5)
        check_move(site, occupied, place, car, is_red)
        check_way_out(site, place, car, blocked.has(driver.to()))
        check_trail_line(site, occupied, place, car)
      }

      record.see(car.place, edit @sheet)
      expect car.driver == driver
      expect car.extra_laps == record.laps and car.delay() == record.delay()
    } else if before is none {
      record.see(none, edit @sheet)
      beyond_map[Int(driver.from)] += 1
    } else {
      gone.push(driver)
      continue
    }

    if record.place == before { standing[Int(driver.from)] += 1 }
  }

  for driver in gone { @see_off(driver) }
  expect site.traffic.cars.size == @present.size - beyond_map.sum()  // None came from nowhere.
  for road in Road.all {
    expect site.backlog(road) == beyond_map[Int(road)] and site.queue(road) == standing[Int(road)]
  }
}

fn Record.see(edit self, place: Place?, edit sheet: Sheet) {
  if place == @place {
    @stood += 1
    sheet.mark(@driver, :stood)
  }

  if @place is some(:ring(_, cell))
      and cell == @driver.to().exit_cell
      and place is some(:ring(_, _)) {
    @laps += 1
    sheet.mark(@driver, :lapped)
  }

  @place = place
}

fn Observer.see_off(edit self, driver: Driver) {
  record = @present.swap_remove(driver.number) else panic("a car left twice")

  // Roads are listed clockwise, so a left turn leads to the next one.
  intended = Road.all[(Int(record.driver.from) + Int(record.driver.turn) + 1) % 4]
  expect record.place == :exit(intended, 4)
    or record.place == :bypass(Road.all[(Int(intended) + 1) % 4], 8)
  expect not @is_blocked(intended)
  @sheet.mark(driver, :left)
  @sheet.finished.push(record)
}

fn check_move(site: Junction, occupied: Set<Place>, before: Place, car: Car, is_red: Bool) {
  :ring(lane, cell) = car.place else return
  match before {
    :approach(_, _, _) => {
      expect not is_red
      check_gap(occupied, car, lane, cell)
      check_gap(occupied, car, :outer, cell)
    }
    :ring(old_lane, old_cell) => {
      expect cell == (old_cell + 1) % 24  // The ring never stops.
      if lane != old_lane {
        check_gap(occupied, car, lane, cell, joined_later(site, car))
      }
    }
    else => panic("a car came back onto the ring")
  }
}

// Nobody stands on the way out, or is turned away from it, unless a block's queue reaches them.
fn check_way_out(site: Junction, before: Place, car: Car, is_blocked: Bool) {
  (cells_ahead, queue) = match before {
    :exit(road, cell) if car.place == before => (4 - cell, exit_from_edge(road))
    :bypass(road, cell) if car.place == before =>
      (8 - cell, List.filled_by(9, back => Place.bypass(road, 8 - back)))
    :ring(:outer, cell) if cell == car.driver.to().exit_cell and car.place is :ring(_, _) =>
      (5, exit_from_edge(car.driver.to()))
    else => return
  }

  expect is_blocked and queue[..cells_ahead].all(place => not site.traffic.is_free(place))
}

// A driver can't get across just when they've driven along the inner lane towards their own exit,
// with no other exit first, and are still on it. Then some car has to be in their way.
fn check_trail_line(site: Junction, occupied: Set<Place>, before: Place, car: Car) {
  :ring(lane, cell) = car.place else return
  (to, gap) = (car.driver.to(), car.driver.gap)
  has_tried = before is :ring(:inner, _) and (to.exit_cell - cell).floor_mod(24) < 6
  is_kept_in = has_tried and lane is :inner
  line = Followed { car }.describe(site)
  expect line.ends_with(if is_kept_in { "can't get across" } else { "on the {lane.name} lane" })

  if is_kept_in {
    alongside = List.filled_by(gap + 2, back => Place.ring(:outer, (cell + 1 - back).floor_mod(24)))
    expect alongside.any(place => occupied.has(place))
      or (cell == to.exit_cell and occupied.has(:exit(to, 0)))
  }
}

fn exit_from_edge(road: Road) -> List<Place> {
  List.filled_by(5, back => Place.exit(road, 4 - back))
}

// Within a second, drivers take turns: lane changes in the order of the list, and then entries. So
// these cars weren't yet behind `changer` when it looked. Each has its own gap checked.
fn joined_later(site: Junction, changer: Car) -> List<Place> {
  var places = List<Place>(), is_later = false
  for car in site.traffic.cars {
    trail = car.trail()
    came_from = trail.get(trail.size - 2)?.place
    has_entered = came_from is some(:approach(_, _, _))
    has_changed = came_from is some(:ring(:inner, _)) and car.place is :ring(:outer, _)
    if has_entered or (has_changed and is_later) { places.push(car.place) }
    if car.driver == changer.driver { is_later = true }
  }

  places
}

fn check_gap(occupied: Set<Place>, car: Car, lane: Lane, cell: Int, later: [Place] = []) {
  for back in 1..=car.driver.gap {
    behind = Place.ring(lane, (cell - back).floor_mod(24))
    expect later.has(behind) or not occupied.has(behind)
  }
}

fn Observer.check_tables(self, experiment: Study) {
  @sheet.check(experiment.current)
  @earlier_sheet.check(experiment.previous else Period {})

  (seen, rows) = (@sheet.finished + @present.values(), experiment.current.tally)
  check_delay(rows.total, seen)
  for road in Road.all {
    check_delay(rows.of_road(road), seen.filter(record => record.driver.from == road))
  }

  for nerve in Nerve.all {
    check_delay(rows.of_nerve(nerve), seen.filter(record => record.driver.nerve == nerve))
  }
}

// A row shows a delay just when it has had drivers. It's their mean, and no more than the worst.
fn check_delay(row: Counts, seen: [Record]) {
  expect (row.delay_per_car() is none) == seen.is_empty()
  shown = row.delay_per_car() else return
  expect seen.any(record => record.delay() >= shown)
  expect 2 * (shown * seen.size - seen.sum(record => record.delay())).abs() <= seen.size
}

fn observe(seed: u8, changes: [Change], seconds_apart: Size = 20, blocks: [Block] = []) {
  var experiment = Study(seed), observer = Observer { arrivals: Arrivals(seed), blocks }
  for change in changes {
    observer.watch_change(edit experiment, change)
    for _ in 0..seconds_apart { observer.watch_second(edit experiment) }
    observer.check_tables(experiment)
  }

  for road in Road.all {
    for turn in Turn.all { observer.watch_change(edit experiment, :flow(road, turn, 0)) }
  }

  while observer.present.size > 0 and observer.now < 20_000 {
    observer.watch_second(edit experiment)
  }

  expect observer.present.is_empty()
  observer.check_tables(experiment)
}

test "whatever is changed, the rules hold, everyone gets out and the table is right" (
  seed: u8,
  changes: [Change; 8],
) {
  observe(seed, changes)
}

test "moving out at the last moment, behind a car that's turning off, doesn't stop the ring" {
  observe(
    0,
    [Change.bypass(:south), :flow(:north, :left, 1284)]
      + List.filled(6, Change.repaint(:north, :left)),
  )
}

test "a queue that reaches beyond the map outlasts each kind of change" {
  change =
    each(Change.bypass(:west), :signal(:west), :repaint(:west, :right), :flow(:west, :right, 0))
  observe(0, [:flow(:west, :right, 3600), :flow(:west, :left, 900), change, change])
}

test "the observer agrees with what was, after periods long enough to keep" {
  observe(3, [:signal(:south), :bypass(:east)], seconds_apart: each(119, 120))
}

test "a whole layout can be put on and taken off while cars are queuing" {
  opening = Junction().entrances
  var other = opening
  for edit entrance in other {
    for turn in Turn.all { entrance.repaint(turn) }
    entrance.toggle_bypass()
    entrance.next_signal()
  }

  observe(0, [
    :flow(:west, :right, 3600),
    :flow(:west, :left, 900),
    :layout(other),
    :layout(opening),
  ])
}

test "whichever exits are blocked, the same drivers come, the rules hold and everyone gets out" (
  seed: u8,
  changes: [Change; 8],
  blocks: [Block; 8],
) {
  observe(seed, changes, blocks: blocks)
}

test "the ring keeps moving, and then clears, when exits are kept blocked for five minutes" {
  closed: List<Road> = each([:west], [:north, :east, :south, :west])
  blocks = closed.flat_map(road => List.filled_by(6, press => Block { at: u8(50 * press), road }))
  changes = [
    Change.flow(:south, :left, 3600),
    :bypass(:north),
    :flow(:north, :right, 1800),
    :signal(:east),
  ]
  observe(u8(each(0..3)), changes, seconds_apart: 60, blocks: blocks)
}
