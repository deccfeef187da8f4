// The signs round the bottle, which a player flies by.
import math { pi, tau }
import test_tabs { css }
import ./helpers/colors { Color }
import ./helpers/twin { Twin }
import ./rules/bottle { Controls }
import ./rules/geometry { point }

with test_tabs

const green = (127, 224, 176)
const coral = (240, 138, 118)
const ink = (44, 42, 61)
const paper = (255, 250, 240)
const warning_red = (232, 69, 60)
const open_cap = Controls { is_cap_open: true }

// The color of the circle round the bottle, this far clockwise from its top.
fn circle_color(twin: Twin, angle: F64) -> Color {
  twin.color_at(twin.bottle().body.position + point(angle.sin(), -angle.cos()) * 82.0)
}

// The gauge's color at so many millibars, of lemonade's 4,000.
fn gauge_color(twin: Twin, millibars: Int) -> Color {
  circle_color(twin, -0.6 + 1.2 * F64(millibars) / 4000.0)
}

fn waggle_a_frame(edit twin: Twin, frame: Int) {
  twin.hold(Controls { turn: if frame / 3 % 2 == 0 { :left } else { :right } }, 1)
}

test "the gauge over the bottle is as long as the pressure, and green only when that's enough to hover" {
  set_time_limit(3m)
  var twin = Twin(), pressures = List<Int>()
  for frame in 0..30 {
    waggle_a_frame(edit twin, frame)
    pressure = twin.bottle().contents.pressure()
    pressures.push(pressure)

    // A full bottle hovers at 1,681 millibars, and the dashboard's gauge has to agree.
    is_enough = pressure >= 1681
    color = if is_enough { green } else { coral }
    expect gauge_color(twin, 100) == color
    expect twin.tab.count(css(".gauge.weak")) == if is_enough { 0 } else { 1 }
    if (pressure - 1681).abs() > 400 and pressure < 3700 {
      expect gauge_color(twin, pressure - 50) == color and gauge_color(twin, pressure + 250) == ink
    }
  }

  expect pressures.any(it => 1530 < it < 1681) and pressures.any(it => 1681 <= it < 1830)
  expect pressures.any(it => it > 3000) and twin.is_in_step()
  expect [1530, 1681, 1830].map(millibars => gauge_color(twin, millibars).0 > 230)
    == [false, true, false]
}

test "a ring fills while the bottle rests on a coaster, and the refill comes when it closes" {
  set_time_limit(120s)
  var twin = Twin()
  (quarter, three_quarters) = (tau / 4.0, tau * 0.75)
  twin.hold(open_cap, 2)
  expect circle_color(twin, quarter) != paper and gauge_color(twin, 100) == coral

  // The rest takes eight frames.
  twin.hold(Controls {}, 4)
  expect circle_color(twin, quarter) == paper and circle_color(twin, three_quarters) != paper
  twin.hold(Controls {}, 3)
  expect circle_color(twin, three_quarters) == paper and circle_color(twin, tau * 0.95) != paper
  expect twin.bottle().contents.liquid < 399_000 and twin.is_in_step()
  twin.hold(Controls {}, 1)
  expect circle_color(twin, quarter) != paper and gauge_color(twin, 100) == coral
  expect twin.bottle().contents.liquid == 400_000 and twin.is_in_step()
}

test "a warning shows before the bottle is fast enough to burst, and not while it's slow" {
  set_time_limit(3m)
  var twin = Twin(), warnings = 0
  for frame in 0..30 { waggle_a_frame(edit twin, frame) }
  twin.hold(Controls {}, 20)
  for frame in 0..140 {
    twin.hold(if frame < 36 { open_cap } else { Controls {} }, 1)
    if twin.world.flight.spills > 0 { break }
    body = twin.bottle().body
    is_warned = twin.color_at(body.position + point(66.0, -31.0)) == warning_red
    expect is_warned == (body.velocity.length() > 270.0)
    if is_warned { warnings += 1 }
  }

  expect warnings >= 4 and twin.world.flight.spills == 1 and twin.is_in_step()
}
