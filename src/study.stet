// The student's experiment: a junction, the flows that feed it, and what has been measured.
import ./demand { Arrivals, Demand }
import ./junction { Junction }
import ./tally { Tally }

pub type Study {
  pub readonly junction: Junction = Junction(),
  pub readonly demand: Demand = Demand.rush_hour(),
  arrivals: Arrivals,
  pub readonly current: Tally = Tally(),
}

pub fn Study.new(seed: Int) -> Study { Study { arrivals: Arrivals(seed) } }

pub fn Study.run(edit self, seconds: Size) {
  for _ in 0..seconds { @step() }
}

fn Study.step(edit self) {
  _ = @junction.step(@arrivals.next_second(@demand), edit @current)
}
