import ./kitchen
import ./layout { like_breakfast }

test "each coaster of a route pours a different drink" {
  route = each(built_in)
  expect Set.of(route.coasters().map(coaster => coaster.drink)).size == route.coasters().size
}

test "each coaster lies on something solid, with room for the bottle above it" {
  route = each(built_in)
  for coaster in route.coasters() {
    for side in [-90.0, 0.0, 90.0] {
      expect kitchen.is_solid(coaster.ground + point(side, 1.0))
      for height in 1..150 by 10 {
        expect not kitchen.is_solid(coaster.ground + point(side, -F64(height)))
      }
    }
  }
}

test "steam lifts at teatime, the window blows at midnight, and breakfast is still" {
  (over_the_pot, by_the_window) = (point(1275.0, 800.0), point(800.0, 600.0))
  expect built_in.map(route => route.wind_at(over_the_pot).y) == [0.0, -170.0, 0.0]
  expect built_in.map(route => route.wind_at(by_the_window).x) == [0.0, 0.0, 90.0]
}

test "a layout has the drafts that are switched on" (has_steam: Bool, has_breeze: Bool) {
  var layout = like_breakfast()
  layout.switch(:steam, has_steam)
  layout.switch(:breeze, has_breeze)
  for route in [Route.mine(layout), :shared(layout)] {
    expect route.wind_at(point(1275.0, 800.0)) == point(0.0, if has_steam { -170.0 } else { 0.0 })
    expect route.wind_at(point(800.0, 600.0)) == point(if has_breeze { 90.0 } else { 0.0 }, 0.0)
  }
}

test "the built-in routes keep their pars, and only the first two have a next" {
  expect built_in.map(route => route.par_seconds()) == [40, 60, 90]
  expect built_in.map(route => route.next()) == [some(Route.teatime), some(Route.midnight), none]
  expect Route.mine(like_breakfast()).next() is none
  expect Route.shared(like_breakfast()).next() is none
}
