fn drivers_in(hours: Int, demand: Demand) -> List<Driver> {
  var arrivals = Arrivals(1), all = List<Driver>()
  for _ in 0..hours * 3600 { all.append(arrivals.next_second(demand)) }
  all
}

test "a pair of roads gets about the flow that was entered, and the others get none" {
  (flow, least, most) = each((0, 0, 0), (500, 1900, 2100), (3600, 14400, 14400))
  var demand = Demand.uniform(0)
  demand.set(:east, :left, flow)
  all = drivers_in(4, demand)
  expect least <= all.size <= most
  expect all.all(driver => driver.from == :east and driver.to() == :south)
}

test "drivers are numbered in turn, and their gaps go with their nerves" {
  all = drivers_in(1, Demand.uniform(50))
  for index, driver in all { expect driver.number == index + 1 }
  kinds = Set.of(all.map(driver => "{driver.gap} {driver.nerve.name}")).keys().sorted()
  expect kinds == ["1 bold", "2 steady", "3 steady", "4 timid", "5 timid"]
}

test "a quarter of drivers are bold, half are steady and a quarter are timid" {
  all = drivers_in(1, Demand.uniform(3600))
  for (nerve, percent) in [(Nerve.bold, 25), (:steady, 50), (:timid, 25)] {
    expect (100 * all.count(driver => driver.nerve == nerve) - percent * all.size).abs() < all.size
  }
}

fn Arrivals.next_between(edit self, demand: Demand, from: Road, turn: Turn) -> List<(Nerve, Int)> {
  @next_second(demand)
    .filter(driver => driver.from == from and driver.turn == turn)
    .map(driver => (driver.nerve, Int(driver.gap)))
}

test "who comes between two roads doesn't depend on other flows, or on earlier ones" (
  seed: u8,
  earlier: Demand,
  others: Demand,
  from: Road,
  turn: Turn,
) {
  usual = Demand.uniform(1800)
  var changed = others, first = Arrivals(seed), second = Arrivals(seed)
  changed.set(from, turn, 1800)
  for _ in 0..10 { _ = (first.next_second(usual), second.next_second(earlier)) }
  for _ in 0..20 {
    expect first.next_between(usual, from, turn) == second.next_between(changed, from, turn)
  }
}
