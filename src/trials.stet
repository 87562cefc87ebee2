// Tries layouts on the same ten hours of drivers, apart from the live run.
import ./demand { Demand }
import ./entrances { Layout }
import ./roads { Road }
import ./study { Study }
import ./tally { Tally }

pub const hours_compared = 10
const hour_seconds = 3600

pub data Hour { tally: Tally, longest_queues: [Size; 4] }

// In the order of their seeds.
pub type TenHours = List<Hour> where it.size == hours_compared

fn run_hour(seed: Int, layout: Layout, flows: Demand) -> Hour {
  var experiment = Study.of(seed, layout, flows), longest_queues: [Size; 4] = [0; 4]
  for _ in 0..hour_seconds {
    experiment.run(1)
    for road in Road.all {
      longest_queues[Int(road)] = max(longest_queues[Int(road)], experiment.junction.queue(road))
    }
  }

  Hour { tally: experiment.current.tally, longest_queues }
}

// The hours that have been run so far.
pub type Trials {
  pub readonly first_seed: Int,
  pub readonly flows: Demand,
  hours: Map<Layout, List<Hour>> = Map(),
}
  // Each hour comes from its own layout and seed, and from these flows.
  claim every layout, done in @hours {
    every index, hour in done { hour == run_hour(@first_seed +% index, layout, @flows) }
  }

pub fn Trials.new(first_seed: Int, flows: Demand) -> Trials { Trials { first_seed, flows } }

pub fn Trials.hours_done(self, layout: Layout) -> Size { @hours.get(layout)?.size else 0 }

pub fn Trials.are_done(self, layouts: [Layout]) -> Bool {
  layouts.all(layout => @hours_done(layout) == hours_compared)
}

// Runs just one hour, for the first layout that lacks any, so that keys can be read in between.
pub fn Trials.run_next(edit self, layouts: [Layout]) {
  layout = layouts.first_where(layout => @hours_done(layout) < hours_compared) else return
  hour = run_hour(@first_seed +% @hours_done(layout), layout, @flows)
  @hours.get_or_insert(layout, []).push(hour)
}

// It's none until all ten have been run.
pub fn Trials.ten_hours(self, layout: Layout) -> TenHours? {
  claim if result is some(ten) {
    ten.size == 10
      and every index, hour in ten { hour == run_hour(@first_seed +% index, layout, @flows) }
  }

  TenHours.of(try @hours.get(layout))
}
