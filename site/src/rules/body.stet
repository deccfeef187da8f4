// The bottle as a solid thing, which falls, bumps into the kitchen and stands on two legs.
import ./geometry { Point, Rect, point, turned, wrapped }
import ./kitchen
import ./ticks { tick_seconds }

pub const gravity = 250.0
const air_drag = 0.55
const friction = 0.9
const bounce = 0.2

// Slower bumps than this don't bounce, or the bottle would never settle.
const bouncing_speed = 60.0

// How hard the bottle is to turn, for its weight.
const inertia = 1400.0

// The feet are this far below the bottle's middle, and this far to each side.
pub const standing_height = 62.0
pub const foot_spread = 36.0

const toppling_tilt = 0.5

data Ball { middle: Point, radius: F64 }

// The hull is a cluster of balls, with no gap between them that a shelf could slip into.
const hull: List<Ball> = [
  Ball { middle: point(0.0, -31.0), radius: 26.0 },
  Ball { middle: point(0.0, -10.0), radius: 26.0 },
  Ball { middle: point(0.0, 11.0), radius: 26.0 },
  Ball { middle: point(0.0, 40.0), radius: 10.0 },
  Ball { middle: point(-27.0, 34.0), radius: 7.0 },
  Ball { middle: point(27.0, 34.0), radius: 7.0 },
  Ball { middle: point(-foot_spread, standing_height - 6.0), radius: 6.0 },
  Ball { middle: point(foot_spread, standing_height - 6.0), radius: 6.0 },
]

// No part of the hull is further than this from the middle.
const reach = 75.0

// A rocking bottle leaves the ground for a moment, so it counts as supported for this much longer.
const support_ticks = 8

// `tilt` is 0 when the bottle stands on its legs. `support` counts down once it's in the air.
pub data Body {
  position: Point,
  velocity: Point = point(0.0, 0.0),
  tilt: F64 = 0.0,
  spin: F64 = 0.0,
  support: Int = 0,
}

// `arm` goes from the bottle's middle to where it's touched, and `normal` points out of the solid.
data Contact { arm: Point, normal: Point, depth: F64, pressed: F64 = 0.0, rubbed: F64 = 0.0 }

pub fn Body.standing_on(ground: Point) -> Body {
  Body { position: ground - point(0.0, standing_height), support: support_ticks }
}

// Where a point of the bottle is in the kitchen.
pub fn Body.place_of(self, part: Point) -> Point { @position + turned(part, @tilt) }

pub fn Body.is_supported(self) -> Bool { @support > 0 }

// Whether the bottle is on its legs with something under its middle, and not hanging off an edge.
pub fn Body.has_footing(self) -> Bool {
  below = @position + point(0.0, standing_height + 14.0)
  @is_supported() and not @is_toppled() and kitchen.is_solid(below)
}

pub fn Body.is_toppled(self) -> Bool { @tilt.abs() > toppling_tilt }

pub fn Body.is_at_rest(self) -> Bool {
  @is_supported() and @velocity.length() < 12.0 and @spin.abs() < 0.25
}

// Whether a ball touches a solid within 60 degrees of straight down, or has sunk in through its
// top.
spec fn sits_on(middle: Point, radius: F64, solid: Rect) -> Bool {
  gap = middle - solid.nearest_to(middle)
  if gap.normalize() is some(up) { return gap.length() <= radius and up.y < -0.5 }
  top = solid.top - middle.y
  not (middle.y - solid.bottom > top or solid.left - middle.x > top or middle.x - solid.right > top)
}

pub spec fn Body.touches_something_underneath(self) -> Bool {
  any solid in kitchen.solids {
    any ball in hull { sits_on(@place_of(ball.middle), ball.radius, solid) }
  }
}

// Support runs out within 8 ticks, unless something underneath renews it.
pub spec fn earns_its_support(before: Body, after: Body) -> Bool {
  after.support == max(before.support - 1, 0)
    or (after.support == 8 and before.touches_something_underneath())
}

// Moves on by one tick, with `push` as well as gravity. Returns the speed of the hardest bump.
pub fn Body.advance(edit self, push: Point) -> F64 {
  claim earns_its_support(old self, self)

  @velocity += (push + point(0.0, gravity) - @velocity * air_drag) * tick_seconds

  if @has_footing() and push.y > -gravity { @keep_foot_planted() }

  var contacts = @contacts()
  impact = contacts.map(contact => -@velocity.dot(contact.normal)).max() else 0.0
  @support = if contacts.any(contact => contact.normal.y < -0.5) {
    support_ticks
  } else {
    max(@support - 1, 0)
  }

  rebound = if impact > bouncing_speed { impact * bounce } else { 0.0 }
  for _ in 0..8 {
    for edit contact in contacts { @resolve(edit contact, rebound) }
  }

  for contact in contacts {
    @position += contact.normal * max(contact.depth - 0.3, 0.0) * 0.3
  }

  @position += @velocity * tick_seconds
  @tilt = wrapped(@tilt + @spin * tick_seconds)
  max(impact, 0.0)
}

// The feet are tacky with soda, and hold until the jet lifts them. If they could hop or slide,
// rocking would walk the bottle off its shelf.
fn Body.keep_foot_planted(edit self) {
  lower_foot = turned(point(foot_spread.copysign(@tilt), standing_height), @tilt)
  pivoting = -lower_foot.perpendicular() * @spin
  @velocity = point(pivoting.x, max(@velocity.y, pivoting.y))
}

fn Body.contacts(self) -> List<Contact> {
  claim every contact in result {
    if contact.normal.y < -0.5 { @touches_something_underneath() }
  }

  var contacts = List<Contact>()
  for solid in kitchen.solids {
    if (solid.nearest_to(@position) - @position).length() > reach { continue }
    for ball in hull {
      middle = @place_of(ball.middle)
      (normal, distance) = way_out(solid, middle)
      if distance > ball.radius { continue }
      arm = middle - normal * ball.radius - @position
      contacts.push(Contact { arm, normal, depth: ball.radius - distance })
    }
  }

  contacts
}

// The direction away from a solid, and the distance from it, which is negative inside.
fn way_out(solid: Rect, place: Point) -> (Point, F64) {
  away = place - solid.nearest_to(place)
  if away.normalize() is some(normal) { return (normal, away.length()) }
  sides = [
    (point(0.0, -1.0), solid.top - place.y),
    (point(0.0, 1.0), place.y - solid.bottom),
    (point(-1.0, 0.0), solid.left - place.x),
    (point(1.0, 0.0), place.x - solid.right),
  ]

  sides.max_by(side => side.1) else panic("a solid has four sides")
}

// Stops the bottle from moving into the solid, and from sliding along it as far as friction can.
// The contact keeps the totals, so that a later round can take back what an earlier one overdid.
fn Body.resolve(edit self, edit contact: Contact, rebound: F64) {
  pressed = max(contact.pressed + @impulse_to_reach(rebound, contact.arm, contact.normal), 0.0)
  @knock(contact.arm, contact.normal * (pressed - contact.pressed))
  contact.pressed = pressed

  along = contact.normal.perpendicular()
  grip = friction * pressed
  rubbed = (contact.rubbed + @impulse_to_reach(0.0, contact.arm, along)).clamp(-grip, grip)
  @knock(contact.arm, along * (rubbed - contact.rubbed))
  contact.rubbed = rubbed
}

// The impulse that would give the point at `arm` this speed in this direction.
fn Body.impulse_to_reach(self, speed: F64, arm: Point, direction: Point) -> F64 {
  current = (@velocity + arm.perpendicular() * @spin).dot(direction)
  leverage = arm.cross(direction)
  (speed - current) / (1.0 + leverage * leverage / inertia)
}

fn Body.knock(edit self, arm: Point, impulse: Point) {
  @velocity += impulse
  @spin += arm.cross(impulse) / inertia
}
