// What the player sees of the drink and the cap has to be what decides the jet.
import test_tabs
import ./helpers/twin { Twin }
import ./rules/bottle { Controls, Turn }
import ./rules/geometry { Point, point }
import ./rules/shape

with test_tabs

const lemonade = (255, 210, 31)
const cap_red = (232, 69, 60)
const open_cap = Controls { is_cap_open: true }

// These are clear of the outline, the eyes and the gleam. The nozzle itself is under the outline.
const neck = point(0.0, 34.0)

const probes = [
  neck,
  point(-11.0, 18.0),
  point(18.0, 12.0),
  point(-16.0, -36.0),
  point(18.0, -40.0),
]

// A bubble may be passing any one pixel, so this looks at up to three.
fn shows_drink(twin: Twin, part: Point) -> Bool {
  [0.0, -3.0, 3.0].any(across => twin.color_on_bottle(part + point(across, 0.0)) == lemonade)
}

// How far under the surface a part of the bottle is. Foam blurs the nearest few units.
fn depth_of(twin: Twin, part: Point) -> F64 {
  bottle = twin.bottle()
  part.dot(shape.downhill(bottle.slant()))
    - shape.surface_depth(bottle.contents.liquid, bottle.slant())
}

test "as the drink sloshes, it's drawn over the nozzle just when drink would come out" {
  set_time_limit(5m)
  var twin = Twin()

  // This much pressure drains the bottle without lifting it.
  for turn in [Turn.left, :right, :left, :right] { twin.hold(Controls { turn }, 3) }
  twin.hold(open_cap, 330)
  expect twin.is_in_step()

  var covered = 0, uncovered = 0
  for frame in 0..50 {
    twin.hold(Controls { turn: if frame / 5 % 2 == 0 { :left } else { :right } }, 1)
    for probe in probes {
      depth = depth_of(twin, probe)
      if depth.abs() > 6.0 { expect shows_drink(twin, probe) == (depth > 0.0) }
    }

    if depth_of(twin, neck).abs() <= 6.0 { continue }
    var opened = copy twin.world
    jet = opened.advance(open_cap).jet
    expect (jet.liquid > 0) == shows_drink(twin, neck) and jet.total() > 0
    if jet.liquid > 0 { covered += 1 } else { uncovered += 1 }

    // The bottle only leans, so calm drink would never leave the nozzle.
    expect twin.bottle().body.tilt.abs() < 0.4
  }

  expect covered >= 10 and uncovered >= 5 and twin.is_in_step()
}

test "the cap is drawn lifted only while it lets something out" {
  set_time_limit(120s)
  var twin = Twin()
  on_cap = point(5.0, 45.0)
  expect twin.color_on_bottle(on_cap) == cap_red
  twin.hold(open_cap, 2)
  expect twin.color_on_bottle(on_cap) != cap_red and twin.is_in_step()
  twin.tab.press("r")
  twin.hold(open_cap, 2)
  expect twin.color_on_bottle(on_cap) == cap_red
}
