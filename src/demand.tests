fn drivers_in(hours: Int, demand: Demand) -> List<Driver> {
  var arrivals = Arrivals(1), all = List<Driver>()
  for _ in 0..hours * 3600 { all.append(arrivals.next_second(demand)) }
  all
}

test "a pair of roads gets about the flow that was entered, and the others get none" {
  (flow, least, most) = each((0, 0, 0), (500, 1900, 2100), (3600, 14400, 14400))
  var demand = Demand.uniform(0)
  demand.set(:east, :left, flow)
  all = drivers_in(4, demand)
  expect least <= all.size <= most
  expect all.all(driver => driver.from == :east and driver.to() == :south)
}

test "drivers are numbered in turn, and their gaps go with their nerves" {
  all = drivers_in(1, Demand.uniform(50))
  for index, driver in all { expect driver.number == index + 1 }
  kinds = Set.of(all.map(driver => "{driver.gap} {driver.nerve.name}")).keys().sorted()
  expect kinds == ["1 bold", "2 steady", "3 steady", "4 timid", "5 timid"]
}

test "a quarter of drivers are bold, half are steady and a quarter are timid" {
  all = drivers_in(1, Demand.uniform(3600))
  for (nerve, percent) in [(Nerve.bold, 25), (:steady, 50), (:timid, 25)] {
    expect (100 * all.count(driver => driver.nerve == nerve) - percent * all.size).abs() < all.size
  }
}
