// What one row's ten hours add up to, and whether that's better or worse than the baseline's.
import ./drivers { Group }
import ./tally { Counts }
import ./trials { TenHours, hours_compared }

// In how many hours a figure has to be on the same side of the baseline's, to be marked.
const hours_to_agree = 9

pub type Mark = better | worse

pub type Hourly = List<Int?> where it.size == hours_compared

pub data Figure { overall: Int?, hourly: Hourly }

pub data Score { delay: Figure, laps: Figure, longest_queue: Size? }

pub fn Score.new(hours: TenHours, group: Group) -> Score {
  claim result.delay.overall == total(hours, group).delay_per_car()
  claim result.laps.overall == total(hours, group).laps_per_hundred()
  claim every index, hour in hours {
    result.delay.hourly[index] == hour.tally.of_group(group).delay_per_car()
      and result.laps.hourly[index] == hour.tally.of_group(group).laps_per_hundred()
  }

  (all, rows) = (total(hours, group), hours.map(hour => hour.tally.of_group(group)))
  Score {
    delay: Figure { overall: all.delay_per_car(), hourly: rows.map(row => row.delay_per_car()) },
    laps: Figure {
      overall: all.laps_per_hundred(),
      hourly: rows.map(row => row.laps_per_hundred()),
    },
    longest_queue: longest_queue(hours, group),
  }
}

fn total(hours: TenHours, group: Group) -> Counts {
  claim result.arrivals == hours.sum(hour => hour.tally.of_group(group).arrivals)
  claim result.departures == hours.sum(hour => hour.tally.of_group(group).departures)
  claim result.seconds_stopped == hours.sum(hour => hour.tally.of_group(group).seconds_stopped)
  claim result.extra_laps == hours.sum(hour => hour.tally.of_group(group).extra_laps)
  claim result.carried_over.cars == hours.sum(hour => hour.tally.of_group(group).carried_over.cars)
  claim result.carried_over.delay
    == hours.sum(hour => hour.tally.of_group(group).carried_over.delay)

  var counts = Counts {}
  for hour in hours { counts.add(hour.tally.of_group(group)) }
  counts
}

// Only a road has a queue.
fn longest_queue(hours: TenHours, group: Group) -> Size? {
  :from(road) = group else return none
  hours.map(hour => hour.longest_queues[Int(road)]).max()
}

pub fn Figure.mark(self, baseline: Figure) -> Mark? {
  claim (result == :better) == is_reliably_lower(self, baseline)
  claim (result == :worse) == is_reliably_lower(baseline, self)

  // The baseline is never marked against itself.
  claim if self == baseline { result is none }

  overall = try compare(@overall, baseline.overall)
  var agreeing = 0
  for index, figure in @hourly {
    if compare(figure, baseline.hourly[index]) == overall { agreeing += 1 }
  }

  if agreeing >= hours_to_agree { overall } else { none }
}

fn compare(figure: Int?, baseline: Int?) -> Mark? {
  (value, other) = (try figure, try baseline)
  if value < other { :better } else if value > other { :worse } else { none }
}

spec fn is_reliably_lower(one: Figure, other: Figure) -> Bool {
  is_lower(one.overall, other.overall) and hours_lower(one, other, 10) >= 9
}

// In how many of the first few hours.
spec fn hours_lower(one: Figure, other: Figure, hours: Int) -> Int {
  range_list(0, hours).count(index => is_lower(one.hourly[index], other.hourly[index]))
}

spec fn is_lower(one: Int?, other: Int?) -> Bool {
  one is some(low) and other is some(high) and low < high
}
