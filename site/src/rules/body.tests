const no_push = point(0.0, 0.0)
const on_counter = point(430.0, 1000.0)

// Returns the hardest bump.
fn leave(edit body: Body, seconds: Int) -> F64 {
  var hardest = 0.0
  for _ in 0..seconds * 120 { hardest = max(hardest, body.advance(no_push)) }
  hardest
}

// The places that a bottle touches, once it has been let go upright and has come to rest.
pub fn resting_places(position: Point) -> List<Point> {
  var body = Body { position }
  _ = leave(edit body, 10)
  body.contacts().map(contact => body.position + contact.arm)
}

test "a bottle that stands on the counter stays where it is" {
  var body = Body.standing_on(on_counter)
  _ = leave(edit body, 10)
  expect body.is_at_rest() and body.tilt.abs() < 0.01
  expect (body.position - point(430.0, 938.0)).length() < 1.0
}

test "a bottle that's dropped a little crooked lands on its legs" {
  var body = Body { position: point(430.0, 838.0), tilt: 0.2 }
  expect not body.is_at_rest()

  // With no air, a fall of 94 would end at 217 a second.
  expect 170.0 < leave(edit body, 4) < 217.0
  expect body.is_at_rest() and body.tilt.abs() < 0.01
}

test "a bottle that's dropped very crooked ends on its side" {
  var body = Body { position: point(430.0, 900.0), tilt: 1.0 }
  _ = leave(edit body, 5)
  expect body.is_at_rest() and 1.5 < body.tilt < 2.0
}

test "the top of a throw isn't a rest" {
  var body = Body { position: point(430.0, 600.0), velocity: point(0.0, -100.0) }
  for _ in 0..120 {
    _ = body.advance(no_push)
    expect not body.is_at_rest()
  }
}

// The bottle is held still against the left wall, the fridge's side, the ceiling and the underside
// of a shelf, by a push that also cancels its weight.
test "a wall or a ceiling stops the bottle, but doesn't support it" {
  (position, toward) = each(
    (point(50.0, 500.0), point(-1.0, 0.0)),
    (point(2040.0, 820.0), point(1.0, 0.0)),
    (point(450.0, 65.0), point(0.0, -1.0)),
    (point(790.0, 327.0), point(0.0, -1.0)),
  )

  var body = Body { position }, hardest = 0.0
  for _ in 0..120 {
    hardest = max(hardest, body.advance(toward * 100.0 - point(0.0, gravity)))
    expect not body.is_supported() and not body.is_at_rest()
  }

  // If nothing had stopped it, it would have gone about 42.
  expect hardest > 20.0 and (body.position - position).dot(toward) < 25.0
}

test "the top of anything solid supports the bottle, whichever way up it is" {
  // These are the floor, the counter, a shelf and the cooking pot.
  ground = each(point(1540.0, 1290.0), on_counter, point(800.0, 240.0), point(1275.0, 915.0))
  (tilt, height) = each((0.0, 62.0), (1.57, 42.0), (3.14, 57.0))
  var touching = Body { position: ground - point(0.0, height - 0.5), tilt }
  var hovering = Body { position: ground - point(0.0, height + 0.5), tilt }
  _ = touching.advance(no_push)
  _ = hovering.advance(no_push)
  expect touching.is_supported() and not hovering.is_supported()
}

test "a bottle that's let go over the cat or the teapot doesn't stop on the air above it" {
  (position, on_air) = each((point(2345.0, 430.0), 453.0), (point(1835.0, 570.0), 593.0))
  var body = Body { position }
  _ = leave(edit body, 10)
  expect body.is_at_rest() and body.position.y > on_air + 5.0
}

test "support lasts for eight ticks after the bottle has left the ground" {
  var body = Body { ..Body.standing_on(on_counter), position: point(430.0, 900.0) }
  for tick in 1..=20 {
    _ = body.advance(no_push)
    expect body.is_supported() == (tick < 8)
  }
}

type Speed = Int where -900 <= it <= 900
type Spin = Int where -8 <= it <= 8

test "however it's thrown, the bottle's middle never gets into anything solid" (
  across: Speed,
  down: Speed,
  spin: Spin,
  is_on_the_right: Bool,
) {
  position = if is_on_the_right { point(1980.0, 520.0) } else { point(450.0, 540.0) }
  var body = Body { position, velocity: point(F64(across), F64(down)), spin: F64(spin) }
  for _ in 0..500 {
    _ = body.advance(no_push)
    expect not kitchen.is_solid(body.position)
  }
}

// In each place the bottle touches a surface across from it, and another above or below it.
test "in a corner, the bump is the harder of the two, and neither softens the other" (
  across: Speed,
  down: Speed,
) {
  for (position, toward) in [
    (point(1461.9, 1228.1), point(-1.0, 1.0)),
    (point(2048.1, 1228.1), point(1.0, 1.0)),
    (point(41.9, 56.9), point(-1.0, -1.0)),
    (point(1178.1, 56.9), point(1.0, -1.0)),
  ] {
    velocity = point(F64(across), F64(down))
    var body = Body { position, velocity }

    // This push cancels the weight and the drag.
    bump = body.advance(velocity * air_drag - point(0.0, gravity))
    expect bump.is_near(max(max(velocity.x * toward.x, velocity.y * toward.y), 0.0), 0.001)
  }
}
