// The places in the kitchen that have room for a coaster, before any other has been set out.
import ./geometry { Point, Rect, point }
import ./kitchen { Top }
import ./routes { coaster_radius }

// A coaster's x is a multiple of this.
pub const grid = 5

// The bottle needs this much clear air over a coaster.
const headroom = 150.0

// The middle of a coaster's underside, in whole units, so that it can be written down exactly.
pub data Spot { x: Int, y: Int }

pub fn Spot.ground(self) -> Point { point(F64(@x), F64(@y)) }

// The top that would hold the whole of a coaster here.
pub fn Spot.top(self) -> Top? {
  (x, y) = (F64(@x), F64(@y))
  Top.all.first_where(top => {
    top.bounds.top == y
      and top.bounds.left <= x - coaster_radius
      and x + coaster_radius <= top.bounds.right
  })
}

// What the advice calls that top.
pub fn Spot.place_name(self) -> Str { @top()?.title else panic("a coaster lies on something") }

// This spells out the rule in its own numbers, so that it shares no slip with the code.
pub spec fn is_open(spot: Spot) -> Bool {
  (x, y) = (F64(spot.x), F64(spot.y))
  spot.x % 5 == 0 and (any top: Top { lies_on(spot, top) }) and every solid in kitchen.solids {
    solid.right <= x - 62.0 or x + 62.0 <= solid.left or solid.bottom <= y - 150.0 or y <= solid.top
  }
}

pub fn Spot.has_room(self) -> Bool {
  claim result == is_open(self)

  (x, y) = (F64(@x), F64(@y))
  space = Rect { left: x - coaster_radius, top: y - headroom, right: x + coaster_radius, bottom: y }
  @x % grid == 0 and @top() is not none and not kitchen.solids.any(solid => solid.overlaps(space))
}

// Each top's spots are together, from left to right.
pub fn open_spots() -> List<Spot> {
  claim every spot: Spot { result.has(spot) == is_open(spot) }

  Top.all.flat_map(spots_on)
}

fn spots_on(top: Top) -> List<Spot> {
  claim every spot: Spot {
    result.has(spot) == (is_open(spot) and F64(spot.y) == top.bounds.top)
  }

  var spots = List<Spot>()
  y = top.bounds.top.to_int_clamped()
  prove every spot: Spot { (F64(spot.y) == top.bounds.top) == (spot.y == y) }
  for column in 0..kitchen.width.to_int_clamped() / grid {
    invariant every it: Spot {
      spots.has(it) == (is_open(it) and it.y == y and it.x < column * grid)
    }

    spot = Spot { x: column * grid, y }
    if spot.has_room() { spots.push(spot) }
  }

  spots
}

spec fn lies_on(spot: Spot, top: Top) -> Bool {
  (x, y) = (F64(spot.x), F64(spot.y))
  top.bounds.top == y and top.bounds.left <= x - 62.0 and x + 62.0 <= top.bounds.right
}

// The same in whole units, which are easier to compare, and without the margin.
spec fn is_along(spot: Spot, top: Top) -> Bool {
  spot.y == top.bounds.top.to_int_clamped()
    and top.bounds.left.to_int_clamped() <= spot.x <= top.bounds.right.to_int_clamped()
}

proof fn in_whole_units(spot: Spot, top: Top) {
  claim if lies_on(spot, top) { is_along(spot, top) }
}

// Two tops that are nearly level are nowhere near each other.
pub proof fn are_far_apart(one: Spot, other: Spot) {
  claim if is_open(one) { 0 <= one.x <= 2400 and 0 <= one.y <= 1350 }
  claim if is_open(one) and is_open(other) and one.y != other.y {
    (one.x - other.x).abs() >= 200 or (one.y - other.y).abs() >= 100
  }

  prove every top: Top {
    if lies_on(one, top) { is_along(one, top) }
  } by {
    in_whole_units(one, top)
  }

  prove every top: Top {
    if lies_on(other, top) { is_along(other, top) }
  } by {
    in_whole_units(other, top)
  }
}

// The spot that's at a place in the kitchen.
pub spec fn spot_at(ground: Point) -> Spot {
  Spot { x: ground.x.to_int_clamped(), y: ground.y.to_int_clamped() }
}

pub proof fn loses_nothing_as_a_point(spot: Spot) {
  // NaN is the one float that isn't equal to itself. So the second half says that the point has
  // none, which lets `coasters_are_allowed` compare it by `==`.
  claim if is_open(spot) {
    spot_at(spot.ground()) == spot and spot.ground() == spot.ground()
  }

  are_far_apart(spot, spot)
}
