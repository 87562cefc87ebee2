// The student's experiment: a junction, the flows that feed it, and what has been measured.
import ./demand { Arrivals, Demand, Flow }
import ./entrances { Layout }
import ./history { History }
import ./junction { Junction }
import ./roads { Road, Turn }
import ./tally { Tally, standing }
import ./traffic { laps_of }
import ./trails { Followed }
import ./drivers { Group }

pub type Change =
  | repaint(Road, Turn)
  | bypass(Road)
  | signal(Road)
  | flow(Road, Turn, Flow)
  | layout(Layout)

// A period shorter than this many seconds isn't kept for comparison, so several quick changes are
// compared, as one, with what came before them all.
const shortest_period = 120

// The time from one change to the next.
pub data Period { seconds: Size = 0, tally: Tally = Tally() }

pub type Study {
  pub readonly junction: Junction = Junction(),
  pub readonly demand: Demand = Demand.rush_hour(),
  pub readonly seed: Int,
  arrivals: Arrivals,
  pub readonly current: Period = Period {},
  pub readonly previous: Period? = none,
  pub readonly history: History = History(),
  pub followed: Followed? = none,
}

pub fn Study.new(seed: Int) -> Study { Study { seed, arrivals: Arrivals(seed) } }

pub fn Study.of(seed: Int, layout: Layout, flows: Demand) -> Study {
  claim result.is_at_start(seed, layout, flows)

  Study { ..Study(seed), junction: Junction.of(layout), demand: flows }
}

// A rerun and a compared hour both start like this. It settles everything but the "was" figures.
spec fn Study.is_at_start(self, seed: Int, layout: Layout, flows: Demand) -> Bool {
  (junction, arrivals) = (Junction.of(layout), Arrivals(seed))
  identical(self, Study { junction, demand: flows, seed, arrivals, previous: @previous })
}

pub fn Study.apply(edit self, change: Change) {
  // No change moves a car or takes one away, on the map or beyond it. Nor does it end a block.
  claim @junction.is_same_but_for_entrances(old @junction)

  // A whole layout is put on as it is. Otherwise, only its own change alters a road's signal, its
  // bypass or one of its arrows.
  claim if change is :layout(layout) {
    @junction.entrances == layout
  } else {
    every road: Road {
      (was, entrance) = (old @junction.entrances[Int(road)], @junction.entrances[Int(road)])
      (entrance.red_seconds != was.red_seconds) == (change == :signal(road))
        and (entrance.has_bypass != was.has_bypass) == (change == :bypass(road))
        and every turn: Turn {
          (entrance.marking(turn) != was.marking(turn)) == (change == :repaint(road, turn))
        }
    }
  }

  // A flow is set as asked, and the others stay as they were.
  claim every road: Road {
    every turn: Turn {
      @demand.flow(road, turn) == match change {
        :flow(from, way, flow) if from == road and way == turn => flow
        else => (old @demand).flow(road, turn)
      }
    }
  }

  claim @begins_period_after(old self)

  match change {
    :repaint(road, turn) => @junction.entrance(road).repaint(turn)
    :bypass(road) => @junction.entrance(road).toggle_bypass()
    :signal(road) => @junction.entrance(road).next_signal()
    :flow(from, turn, flow) => @demand.set(from, turn, flow)
    :layout(layout) => @junction.entrances = layout
  }

  @history.mark_change()
  @begin_period()
}

// A block isn't a change, so the table keeps counting.
pub fn Study.block_exit(edit self, road: Road) {
  claim every other: Road {
    @junction.blocks.seconds_left(other)
      == if other == road { 60 } else { (old @junction).blocks.seconds_left(other) }
  }

  // It leaves alone the cars, the layout, the table, the graphs and the drivers still to come.
  claim @junction.is_same_but_for_blocks(old @junction)
  claim identical(self, Study { ..old self, junction: @junction })

  @junction.blocks.start(road)
}

// Empties the roads, and sends the same drivers again from the start.
pub fn Study.restart(edit self) {
  claim @junction.entrances == old @junction.entrances and @demand == old @demand
  claim @begins_period_after(old self)
  claim @is_at_start(old @seed, old @junction.entrances, old @demand)

  @junction = Junction.of(@junction.entrances)
  @history = History()
  @followed = none
  @arrivals = Arrivals(@seed)
  @begin_period()
}

// The table starts afresh, and "was" is the latest period that lasted two minutes or more.
spec fn Study.begins_period_after(self, earlier: Study) -> Bool {
  @current.seconds == 0
    and @current.tally.is_fresh()
    and @unaccounted() == 0
    and if earlier.current.seconds >= 120 {
      @previous == earlier.current
    } else {
      @previous == earlier.previous
    }
}

fn Study.begin_period(edit self) {
  claim @begins_period_after(old self)

  ended = replace(edit @current, Period { tally: Tally.starting_at(@junction) })
  if ended.seconds >= shortest_period { @previous = ended }
}

// How many more cars are here than the table says.
spec fn Study.unaccounted(self) -> Int {
  total = @current.tally.total
  @junction.population() + total.departures - total.arrivals - total.carried_over.cars
}

pub fn Study.run(edit self, seconds: Size) {
  // The table accounts for every car that joins the junction or is gone from it.
  claim @unaccounted() == (old self).unaccounted()

  for _ in 0..seconds { @step() }
}

fn Study.step(edit self) {
  claim @unaccounted() == (old self).unaccounted()

  // Who comes is drawn once a second from the seed and the flows, whatever is blocked.
  claim Arrivals.next_second.calls.size == 1
  claim before Arrivals.next_second(source, flows) {
    identical(source, old @arrivals) and flows == old @demand
  }

  claim before Junction.step(_, drivers) { Arrivals.next_second returned drivers }

  // Every extra lap is counted in its driver's rows and no others, even while they're still
  // circling. So is each driver who comes, leaves or stands still.
  claim Junction.step.calls.size == 1
  claim every Junction.step(_, came) returned second {
    every group: Group {
      (was, row) = ((old @current.tally).of_group(group), @current.tally.of_group(group))
      departed = second.departed
      laps = laps_of(group, @junction.traffic.cars) + laps_of(group, departed)
      row.extra_laps == was.extra_laps + laps - laps_of(group, old @junction.traffic.cars)
        and row.arrivals == was.arrivals + group.count_in(came)
        and row.departures == was.departures + departed.count(car => group.has(car.driver))
        and row.seconds_stopped == was.seconds_stopped + standing(@junction, group)
        and row.carried_over == was.carried_over
    }
  }

  arriving = @arrivals.next_second(@demand)
  outcome = @junction.step(arriving)
  @current.tally.record_second(@junction, arriving, outcome)
  spec was = (old @current.tally).of_group(:everyone)
  prove @current.tally.of_group(:everyone).arrivals == was.arrivals + arriving.size
  prove @current.tally.of_group(:everyone).departures == was.departures + outcome.departed.size

  @current.seconds += 1
  @history.record_second(road => @junction.queue(road))
  if edit @followed is some(followed) { followed.catch_up(@junction.traffic.cars) }
}
