// Which coaster a bottle is on, and the proof that it can't be on two.
import ./body { Body, standing_height }
import ./layout { are_spaced }
import ./past { rests_upright_on }
import ./routes { Coaster, Route, coaster_radius }
import ./spots { is_open, spot_at }

// About six degrees.
const upright_tilt = 0.1

pub fn coaster_stood_on(body: Body, route: Route) -> Int? {
  claim every index, coaster in route.coasters() {
    (result == index) == rests_upright_on(body, coaster)
  }

  claim if result is some(index) { 0 <= index < route.coasters().size }

  proof is_over_one_at_most(body, route)
  if body.is_at_rest() and body.tilt.abs() <= upright_tilt {
    coaster_under(body, route)
  } else {
    none
  }
}

pub fn coaster_under(body: Body, route: Route) -> Int? {
  route.coasters().find_where(coaster => is_over(body, coaster))
}

fn is_over(body: Body, coaster: Coaster) -> Bool {
  (body.position.x - coaster.ground.x).abs() <= coaster_radius
    and 0.0 < coaster.ground.y - body.position.y <= standing_height + 10.0
}

// However a route is laid out, one coaster can't hide another from a landing.
proof fn is_over_one_at_most(body: Body, route: Route) {
  spec coasters = route.coasters()
  claim every i, one in coasters {
    every j, other in coasters { i == j or not is_over(body, one) or not is_over(body, other) }
  } by {
    is_not_over_both(body, one, other)
  }

  routes.coasters_are_allowed(route)
}

proof fn is_not_over_both(body: Body, one: Coaster, other: Coaster) {
  spec here = spot_at(one.ground)
  spec there = spot_at(other.ground)
  spec are_allowed = is_open(here) and is_open(there) and are_spaced(here, there)
  claim if are_allowed and one.ground == here.ground() and other.ground == there.ground() {
    not is_over(body, one) or not is_over(body, other)
  }

  spots.are_far_apart(here, there)
  spots.are_far_apart(there, here)
  are_close_across(body.position.x, here.x, there.x)
  are_close_in_height(body.position.y, here.y, there.y)
}

// These two take the floats one axis at a time, and leave room for rounding.
proof fn are_close_across(x: F64, one: Int, other: Int) {
  spec is_over_both = (x - F64(one)).abs() <= 62.0 and (x - F64(other)).abs() <= 62.0
  claim if 0 <= one <= 2400 and 0 <= other <= 2400 and is_over_both { (one - other).abs() < 200 }
}

proof fn are_close_in_height(y: F64, one: Int, other: Int) {
  spec is_over_both = 0.0 < F64(one) - y <= 72.0 and 0.0 < F64(other) - y <= 72.0
  claim if 0 <= one <= 1350 and 0 <= other <= 1350 and is_over_both { (one - other).abs() < 100 }
}
