fn after_an_hour(changes: [Change]) -> Tally {
  var experiment = Study(1)
  for change in changes { experiment.apply(change) }
  experiment.run(3600)
  experiment.current.tally
}

fn delay(hour: Tally, road: Road) -> Int {
  hour.of_road(road).delay_per_car() else panic("no delay is shown")
}

test "at the start, the east is starved and timid drivers circle most" {
  hour = after_an_hour([])
  for road in [Road.north, :south, :west] { expect delay(hour, :east) > 2 * delay(hour, road) }
  expect hour.of_nerve(:timid).extra_laps > 2 * hour.of_nerve(:bold).extra_laps
}

test "a signal on the south relieves the east, at the south's expense" {
  (before, after) = (after_an_hour([]), after_an_hour([:signal(:south), :signal(:south)]))
  expect delay(after, :east) < delay(before, :east) / 2
  expect delay(after, :south) > delay(before, :south) * 3 / 2
}

test "a bypass or a second left arrow relieves the east too" {
  change = each(Change.bypass(:east), Change.repaint(:east, :left))
  expect delay(after_an_hour([change]), :east) < delay(after_an_hour([]), :east) * 3 / 4
}

test "several quick changes are compared with the period before the first" {
  var experiment = Study(1)
  experiment.run(120)
  first = experiment.current
  experiment.apply(:bypass(:east))
  experiment.run(119)
  experiment.apply(:signal(:south))
  expect experiment.previous == first
    and experiment.current == Period { tally: Tally.starting_at(experiment.junction) }
}

test "a restart keeps the markings, and brings the same drivers" {
  var experiment = Study(1)
  experiment.run(500)
  experiment.apply(:bypass(:east))
  experiment.restart()
  experiment.run(3600)
  expect experiment.current.tally == after_an_hour([:bypass(:east)])
  expect experiment.previous?.seconds == 500
}

test "a restart brings the same drivers after the student has entered her own flows" {
  var experiment = Study(1)
  experiment.run(60)
  experiment.apply(:flow(:south, :left, 800))
  experiment.run(3600)
  first = experiment.current.tally

  experiment.restart()
  experiment.run(60)
  experiment.apply(:signal(:south))
  experiment.run(3600)
  again = experiment.current.tally
  expect Road.all.map(road => again.of_road(road).arrivals)
    == Road.all.map(road => first.of_road(road).arrivals)
}

test "a starved road's delay is never longer than the run" {
  hour = after_an_hour([:flow(:south, :left, 3600), :flow(:east, :ahead, 3600)])
  east = hour.of_road(:east)
  expect 0 < east.departures < east.arrivals / 4
  expect 900 < delay(hour, :east) <= 3600
}

test "a starved road's delay is shown, and is no longer than the run, after its flows are cut" {
  var experiment = Study(1)
  experiment.apply(:flow(:south, :left, 3600))
  experiment.apply(:flow(:east, :ahead, 3600))
  experiment.run(3600)
  for turn in Turn.all { experiment.apply(:flow(:east, turn, 0)) }
  experiment.run(each(3600, 1))
  expect 900 < delay(experiment.current.tally, :east) <= experiment.junction.now
}

test "the graphs get each road's longest queue in every 15 seconds, until a restart" {
  var experiment = Study(1), queues = List<List<Size>>()
  for _ in 0..150 {
    experiment.run(1)
    queues.push(Road.all.map(road => experiment.junction.queue(road)))
  }

  for road in Road.all {
    peaks = queues.chunks(15).map(seconds => seconds.map(all => all[Int(road)]).max())
    expect experiment.history.latest(99).map(sample => some(sample.peak(road))) == peaks
  }

  experiment.restart()
  expect experiment.history == History()
}
