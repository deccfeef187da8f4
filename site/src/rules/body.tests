const no_push = point(0.0, 0.0)
const on_counter = point(430.0, 1000.0)

// Returns the hardest bump.
fn leave(edit body: Body, seconds: Int) -> F64 {
  var hardest = 0.0
  for _ in 0..seconds * 120 { hardest = max(hardest, body.advance(no_push)) }
  hardest
}

test "a bottle that stands on the counter stays where it is" {
  var body = Body.standing_on(on_counter)
  _ = leave(edit body, 10)
  expect body.is_at_rest() and body.tilt.abs() < 0.01
  expect (body.position - point(430.0, 938.0)).length() < 1.0
}

test "a bottle that's dropped a little crooked lands on its legs" {
  var body = Body { position: point(430.0, 838.0), tilt: 0.2 }
  expect not body.is_at_rest()

  // With no air, a fall of 94 would end at 217 a second.
  expect 170.0 < leave(edit body, 4) < 217.0
  expect body.is_at_rest() and body.tilt.abs() < 0.01
}

test "a bottle that's dropped very crooked ends on its side" {
  var body = Body { position: point(430.0, 900.0), tilt: 1.0 }
  _ = leave(edit body, 5)
  expect body.is_at_rest() and 1.5 < body.tilt < 2.0
}

test "the top of a throw isn't a rest" {
  var body = Body { position: point(430.0, 600.0), velocity: point(0.0, -100.0) }
  for _ in 0..120 {
    _ = body.advance(no_push)
    expect not body.is_at_rest()
  }
}

type Speed = Int where -900 <= it <= 900
type Spin = Int where -8 <= it <= 8

test "however it's thrown, the bottle's middle never gets into anything solid" (
  across: Speed,
  down: Speed,
  spin: Spin,
  is_on_the_right: Bool,
) {
  position = if is_on_the_right { point(1980.0, 520.0) } else { point(450.0, 540.0) }
  var body = Body { position, velocity: point(F64(across), F64(down)), spin: F64(spin) }
  for _ in 0..500 {
    _ = body.advance(no_push)
    expect not kitchen.is_solid(body.position)
  }
}
