import ./kitchen

test "each coaster of a route pours a different drink" (route: Route) {
  expect Set.of(route.coasters().map(coaster => coaster.drink)).size == route.coasters().size
}

test "each coaster lies on something solid, with room for the bottle above it" (route: Route) {
  for coaster in route.coasters() {
    for side in [-90.0, 0.0, 90.0] {
      expect kitchen.is_solid(coaster.ground + point(side, 1.0))
      for height in 1..150 by 10 {
        expect not kitchen.is_solid(coaster.ground + point(side, -F64(height)))
      }
    }
  }
}

test "steam lifts at teatime, the window blows at midnight, and breakfast is still" {
  (over_the_pot, by_the_window) = (point(1275.0, 800.0), point(800.0, 600.0))
  expect Route.all.map(route => route.wind_at(over_the_pot).y) == [0.0, -170.0, 0.0]
  expect Route.all.map(route => route.wind_at(by_the_window).x) == [0.0, 0.0, 90.0]
}
