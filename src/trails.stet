// Following one driver. Their trail stays on show after they've left.
import ./cars { Car }
import ./junction { Junction }
import ./roads { Road }

pub data Followed { car: Car, has_left: Bool = false }

// Goes through a road's cars from the newest to the oldest, and then starts again.
pub fn next_from(road: Road, all: [Car], current: Followed?) -> Followed? {
  candidates = all.filter(car => car.driver.from == road)
  position = candidates.find_where(car => current?.car.driver == car.driver) else 0
  Followed {
    car: try candidates.get(if position > 0 { position - 1 } else { candidates.size - 1 }),
  }
}

// The car with the most extra laps, and of those the one that has lost the most time.
pub fn worst_off(all: [Car]) -> Followed? {
  claim (result is none) == all.is_empty()
  claim if result is some(worst) { all.has(worst.car) and not worst.has_left }
  claim if result is some(worst) {
    every car in all {
      car.extra_laps < worst.car.extra_laps
        or (car.extra_laps == worst.car.extra_laps
          and car.seconds_stopped <= worst.car.seconds_stopped)
    }
  }

  Followed { car: try all.max_by(car => (car.extra_laps, car.delay())) }
}

// Call this after each second.
pub fn Followed.catch_up(edit self, all: [Car]) {
  number = @car.driver.number
  match all.first_where(car => car.driver.number == number) {
    some(car) => @car = car
    none => @has_left = true
  }
}

pub fn Followed.describe(self, site: Junction) -> Text {
  driver = @car.driver
  who = "#{driver.number} {driver.from.letter}→{driver.to().letter} {driver.nerve.name}"
  laps = @car.extra_laps.with_noun("extra lap", "extra laps")
  "{who}, needs a {driver.gap}s gap: {laps}, {@car.delay()}s lost, {@activity(site)}"
}

fn Followed.activity(self, site: Junction) -> Text {
  if @has_left { return "gone" }

  wants_gap = @car.wanted_cell() is not none
  match @car.place {
    :approach(road, _, _) if wants_gap => if site.is_red(road) {
      "at a red light"
    } else {
      "giving way"
    }
    :approach(_, _, _) => if @car.is_stopped { "queuing" } else { "approaching" }
    // Lane changes come before entries, so a driver who has only just entered hasn't tried yet.
    :ring(_, _) if wants_gap and @car.ring_distance > 0 => "can't get across"
    :ring(lane, _) => "on the {lane.name} lane"
    :bypass(_, _) | :exit(_, _) if @car.is_stopped => "waiting to leave"
    :bypass(_, _) => "on the bypass"
    :exit(_, _) => "leaving"
  }
}
