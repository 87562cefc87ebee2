import ./drivers { Nerve }

fn going(turn: Turn, nerve: Nerve) -> Driver {
  Driver { number: 1, from: :north, turn, nerve, gap: nerve.least_gap }
}

test "repainting goes through every marking of one turn" {
  var entrance = Entrance(), seen = List<Marking>()
  for _ in 0..3 {
    entrance.repaint(:left)
    seen.push(entrance.marking(:left))
  }

  expect seen == [:both, :outer, :inner] and entrance == Entrance()
}

test "with a choice, a driver takes the shorter queue" {
  expect Entrance().lane_for(going(:ahead, :steady), 1, 2) == :inner
  expect Entrance().lane_for(going(:ahead, :steady), 2, 1) == :outer
}

test "a timid driver takes the inner lane only to pass three cars or more" {
  expect Entrance().lane_for(going(:ahead, :timid), 0, 2) == :outer
  expect Entrance().lane_for(going(:ahead, :timid), 0, 3) == :inner
}

test "in a tie, only a driver turning left takes the inner lane" {
  var entrance = Entrance()
  entrance.repaint(:left)
  expect entrance.lane_for(going(:left, :bold), 0, 0) == :inner
  expect entrance.lane_for(going(:ahead, :bold), 0, 0) == :outer
}

test "each setting of the signal is red for longer, until it's taken away" {
  var entrance = Entrance(), red_in_a_minute = List<Int>()
  for _ in 0..5 {
    entrance.next_signal()
    red_in_a_minute.push(List.filled_by(60, now => entrance.is_red(now)).count(is_red => is_red))
  }

  expect red_in_a_minute == [10, 20, 30, 40, 0]
}
