import ./pilot { Pilot }
import ./routes { built_in }

type Pixels = Int where 200 <= it <= 4000
type Percent = Int where 0 <= it <= 100

test "from afar, the whole kitchen fits and is centered" {
  framing = Camera { focus: point(100.0, 100.0), closeness: 0.0 }.framing(point(1250.0, 875.0))
  expect framing.on_screen(point(0.0, 0.0)) == point(25.0, 100.0)
  expect framing.on_screen(point(2400.0, 1350.0)) == point(1225.0, 775.0)
}

test "a close-up centers its focus" {
  framing = Camera { focus: point(1200.0, 700.0), closeness: 1.0 }.framing(point(1400.0, 760.0))
  expect framing.on_screen(point(1210.0, 700.0)) == point(710.0, 380.0)
}

test "on any screen, a close-up shows its focus and nothing outside the kitchen" (
  width: Pixels,
  height: Pixels,
  across: Percent,
  down: Percent,
) {
  (focus, screen) = (point(F64(across) * 24.0, F64(down) * 13.5), point(F64(width), F64(height)))
  framing = Camera { focus, closeness: 1.0 }.framing(screen)
  (seen, far_corner) = (framing.on_screen(focus), framing.on_screen(point(2400.0, 1350.0)))
  expect -0.01 < seen.x < screen.x + 0.01 and -0.01 < seen.y < screen.y + 0.01
  expect framing.offset.x < 0.01 and framing.offset.y < 0.01
  expect far_corner.x > screen.x - 0.01 and far_corner.y > screen.y - 0.01
}

test "the whole bottle stays in sight on every route, even on a phone" {
  var flight = Flight.new(each(built_in)), pilot = Pilot()
  screen = each(point(360.0, 500.0), point(667.0, 297.0), point(1920.0, 1000.0))
  var camera = Camera.following(flight)
  while flight.stage != :finished {
    _ = flight.advance(pilot.steer(flight))
    camera.ease_toward(Camera.following(flight), 1.0 / 120.0)
    for part in [point(0.0, -55.0), point(-36.0, 56.0), point(36.0, 56.0)] {
      seen = camera.framing(screen).on_screen(flight.bottle.body.place_of(part))
      expect 0.0 <= seen.x <= screen.x and 0.0 <= seen.y <= screen.y
    }
  }
}
