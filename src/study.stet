// The student's experiment: a junction, the flows that feed it, and what has been measured.
import ./demand { Arrivals, Demand }
import ./junction { Junction }
import ./roads { Road, Turn }
import ./tally { Tally }

pub type Change = repaint(Road, Turn) | bypass(Road) | signal(Road)

pub type Study {
  pub readonly junction: Junction = Junction(),
  pub readonly demand: Demand = Demand.rush_hour(),
  arrivals: Arrivals,
  pub readonly current: Tally = Tally(),
}

pub fn Study.new(seed: Int) -> Study { Study { arrivals: Arrivals(seed) } }

pub fn Study.apply(edit self, change: Change) {
  // No change moves a car, or takes one off the map.
  claim identical(@junction.traffic, old @junction.traffic)

  match change {
    :repaint(road, turn) => @junction.entrance(road).repaint(turn)
    :bypass(road) => @junction.entrance(road).toggle_bypass()
    :signal(road) => @junction.entrance(road).next_signal()
  }
}

pub fn Study.run(edit self, seconds: Size) {
  for _ in 0..seconds { @step() }
}

fn Study.step(edit self) {
  _ = @junction.step(@arrivals.next_second(@demand), edit @current)
}
