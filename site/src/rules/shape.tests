type Degrees = Int where -180 <= it <= 180

fn phase_at(liquid: Liquid, degrees: Degrees) -> Phase {
  phase_at_nozzle(liquid, F64(degrees).to_radians())
}

test "on its legs the bottle has liquid at the nozzle to the last drop, and on its head never" (
  liquid: Liquid,
) {
  expect (phase_at(liquid, 0) == :liquid) == (liquid > 0)
  expect phase_at(liquid, 180) == :gas
}

test "on its side, the nozzle is covered only if the bottle is over half full" {
  for degrees in [-90, 90] {
    expect phase_at(255_000, degrees) == :liquid
    expect phase_at(245_000, degrees) == :gas
  }
}

test "the less drink there is, the less slant it takes to uncover the nozzle" {
  expect phase_at(400_000, 100) == :liquid and phase_at(400_000, 115) == :gas
  expect phase_at(100_000, 70) == :liquid and phase_at(100_000, 80) == :gas
  expect phase_at(10_000, 35) == :liquid and phase_at(10_000, 45) == :gas
}

test "the surface that's drawn covers the nozzle exactly when liquid would come out" (
  liquid: Liquid,
  degrees: Degrees,
) {
  slant = F64(degrees).to_radians()
  cover = nozzle.dot(downhill(slant)) - surface_depth(liquid, slant)
  if cover > 0.01 { expect phase_at(liquid, degrees) == :liquid }
  if cover < -0.01 { expect phase_at(liquid, degrees) == :gas }
}

// This is the even-odd rule, which shares nothing with the cutting that it checks.
fn is_inside(place: Point) -> Bool {
  var crossings = 0
  for i, a in outline {
    b = outline[(i + 1) % outline.size]
    if (a.y > place.y) == (b.y > place.y) { continue }
    if place.x < a.x + (place.y - a.y) / (b.y - a.y) * (b.x - a.x) { crossings += 1 }
  }

  crossings % 2 == 1
}

test "the share of the bottle that's under the surface is the share that's liquid" {
  liquid: Liquid = each(20_000, 150_000, 400_000)
  slant = each(0.0, 0.6, -1.4, 3.0)
  depth = surface_depth(liquid, slant)
  var inside = 0, under = 0
  for x in -30..30 {
    for y in -60..45 {
      place = point(F64(x) + 0.5, F64(y) + 0.5)
      if not is_inside(place) { continue }
      inside += 1
      if place.dot(downhill(slant)) > depth { under += 1 }
    }
  }

  expect (F64(under) / F64(inside)).is_near(F64(liquid) / 500_000.0, 0.01)
}
