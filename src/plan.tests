fn all_places() -> List<(Place, Surface)> {
  var places = List<(Place, Surface)>()
  for lane in Lane.all {
    for cell in 0..ring_cells { places.push((:ring(lane, cell), :ring)) }
  }

  for road in Road.all {
    for cell in 0..bypass_cells { places.push((:bypass(road, cell), :bypass(road))) }
    for cell in 0..road_cells {
      places.push((:exit(road, cell), :exit))
      for lane in Lane.all { places.push((:approach(road, lane, cell), :approach(road))) }
    }
  }

  places
}

test "every cell lies on its own stretch of asphalt" {
  for (place, surface) in all_places() { expect surface_at(center_of(place)) == surface }
}

test "no car is drawn over another, or off the map" {
  rows = each(least_rows..70)
  projection = Projection(2 * rows, rows)
  var used = Set<(Int, Int)>()
  for (place, _) in all_places() {
    (column, row) = projection.locate(center_of(place))
    expect 0 <= column < 2 * rows - 1 and 0 <= row < rows
    used.extend([(column, row), (column + 1, row)])
  }

  expect used.size == 2 * all_places().size
}
