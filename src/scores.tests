import ./tally { Tally }
import ./trials { Hour }

// A figure whose first eight hours are all the same.
fn figure(overall: Int?, usual: Int?, ninth: Int?, tenth: Int?) -> Figure {
  Figure { overall, hourly: List.filled(8, usual) + [ninth, tenth] }
}

fn marks_each_way(one: Figure, other: Figure) -> (Mark?, Mark?) {
  (one.mark(other), other.mark(one))
}

test "nine hours make a mark, whatever the other one was" {
  lower = figure(4, 4, 4, each(some(4), 5, 900, none))
  expect marks_each_way(lower, figure(5, 5, 5, 5)) is (some(:better), some(:worse))
}

test "eight hours don't, since a tie or a missing figure counts for neither" {
  lower = figure(4, 4, each(some(5), 6, none), each(some(5), 6, none))
  expect marks_each_way(lower, figure(5, 5, 5, 5)) is (none, none)
}

test "ten hours don't, unless the overall figure agrees" {
  lower = figure(each(some(5), 6, none), 4, 4, 4)
  expect marks_each_way(lower, figure(5, 5, 5, 5)) is (none, none)
}

test "hours are compared seed by seed" {
  baseline = Figure { overall: 50, hourly: List.filled_by(10, hour => some(10 * hour + 1)) }
  lower = Figure { overall: 49, hourly: List.filled_by(10, hour => some(10 * hour)) }
  expect lower.mark(baseline) == :better
  expect Figure { ..lower, hourly: lower.hourly.reversed() }.mark(baseline) is none
}

test "a road's longest queue may be in any hour, and the other rows have none" {
  var hours = List.filled(10, Hour { tally: Tally(), longest_queues: [1, 2, 3, 4] })
  hours[each(0..10)].longest_queues[1] = 9
  rows = [Group.from(:east), :from(:west), :nerve(:timid), :everyone]
  expect rows.map(row => Score(hours, row).longest_queue) == [some(9), some(4), none, none]
}
