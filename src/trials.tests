import ./study { Change }

fn ten_hours_of(seed: Int, layout: Layout, flows: Demand) -> TenHours {
  var all = Trials(seed, flows)
  for _ in 0..10 { all.run_next([layout]) }
  all.ten_hours(layout) else panic("the hours aren't done")
}

// What the table and the graphs show after `n` and an hour, when the run was already under way.
fn watched(seed: Int, changes: [Change]) -> Study {
  var experiment = Study(seed)
  for change in changes {
    experiment.run(37)
    experiment.apply(change)
  }

  experiment.restart()
  experiment.run(3600)
  experiment
}

fn expect_same(hour: Hour, experiment: Study) {
  expect hour.tally == experiment.current.tally
  samples = experiment.history.latest(3600)
  for road in Road.all {
    expect samples.map(sample => sample.peak(road)).max() == hour.longest_queues[Int(road)]
  }
}

test "an hour has just the figures that come of watching, whatever the layout and flows" (
  seed: Int,
  changes: [Change; 8],
) {
  experiment = watched(seed, changes)
  expect_same(run_hour(seed, experiment.junction.entrances, experiment.demand), experiment)
}

test "the ten hours are those of the first seed and the next nine" {
  changes = [Change.signal(:south), :flow(:west, :left, 700)]
  first = watched(-4, changes)
  for index, hour in ten_hours_of(-4, first.junction.entrances, first.demand) {
    expect_same(hour, watched(index - 4, changes))
  }
}

test "the least seed follows the greatest" {
  hours = ten_hours_of(Int.max_value(), Study(1).junction.entrances, Demand.rush_hour())
  expected: List<Int?> = [131, 147, 41, 68, 26, 45, 136, 83, 36, 85]
  expect hours.map(hour => hour.tally.of_road(:east).delay_per_car()) == expected
}

test "layouts take turns, and none has its hours until there are ten, or gets an eleventh" {
  var layouts = [Study(1).junction.entrances; 2], all = Trials(1, Demand.uniform(0))
  layouts[1][0].toggle_bypass()
  for turn in 1..=22 {
    all.run_next(layouts)
    expect layouts.map(layout => all.ten_hours(layout) is not none) == [turn >= 10, turn >= 20]
  }
}
