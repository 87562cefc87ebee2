import ./drivers { Driver }
import ./driving { run }

const timid = Driver { number: 1, from: :north, turn: :left, nerve: :timid, gap: 5 }

// This driver pulls out just behind the timid one, and stays there as far as their exit.
const bold = Driver { number: 2, from: :west, turn: :ahead, nerve: :bold, gap: 1 }

table arriving_at(second: Size) -> List<Driver> {
  0    => [timid]
  7    => [bold]
  else => []
}

test "a driver is followed once more around, and out" {
  var site = Junction(), story = List<Text>()
  _ = run(edit site, 1, arriving_at(site.now))
  var followed = worst_off(site.traffic.cars) else panic("there's no car")
  for _ in 0..60 {
    _ = run(edit site, 1, arriving_at(site.now))
    followed.catch_up(site.traffic.cars)
    story.push(followed.activity(site))
    if site.now == 25 {
      expect site.traffic.cars.size == 2 and worst_off(site.traffic.cars) == followed
    }
  }

  story.dedup()
  expect story[..4] == ["approaching", "giving way", "on the inner lane", "can't get across"]
  expect story[4..] == ["on the inner lane", "on the outer lane", "leaving", "gone"]
  expect followed.describe(site) == "#1 N→E timid, needs a 5s gap: 1 extra lap, 24s lost, gone"
}

test "each of a road's cars is offered in turn" {
  var site = Junction(), current: Followed? = none
  for number in 3..=5 { _ = run(edit site, 1, [Driver { ..timid, number }, bold]) }

  for number in [5, 4, 3, 5] {
    current = next_from(:north, site.traffic.cars, current)
    expect current?.car.driver.number == number
  }

  expect next_from(:east, site.traffic.cars, current) is none and worst_off([]) is none
}

test "one extra lap is worse than any wait, and the longer wait settles a tie" {
  var site = Junction()
  for _ in 0..25 { _ = run(edit site, 1, arriving_at(site.now)) }
  circling = site.traffic.cars[0]
  expect circling.extra_laps == 1

  queued = [100, 900, 300].map(seconds => Car(bold, :approach(:west, :outer, 0), seconds))
  expect worst_off(queued)?.car == queued[1]
  expect worst_off(each(queued + [circling], [circling] + queued))?.car == circling
}

test "a driver at the line is at a red light only until it turns green" {
  (presses, expected) = each((1, "giving way"), (2, "at a red light"))
  var site = Junction()
  for _ in 0..presses { site.entrance(:north).next_signal() }
  for _ in 0..5 { _ = run(edit site, 1, arriving_at(site.now)) }
  expect Followed { car: site.traffic.cars[0] }.activity(site) == expected
}

test "a driver on the way out is waiting to leave just while they stand still" {
  (has_bypass, moving) = each((false, "leaving"), (true, "on the bypass"))
  var site = Junction(), story = List<Text>()
  if has_bypass { site.entrance(:west).toggle_bypass() }
  site.block_exit(:south)
  _ = run(edit site, 1, [1, 2].map(number => Driver { ..bold, number, turn: :right }))
  while site.traffic.cars.last() is some(car) {
    story.push(Followed { car }.activity(site))
    _ = run(edit site, 1)
  }

  story.dedup()
  expect story.last_items(3) == [moving, "waiting to leave", moving]
}
