import ./routes { built_in }

// These were worked out by hand from the kitchen's measurements: a top, its y, and the first and
// last x that have room.
pub const stretches: List<(Text, Int, Int, Int)> = [
  ("the floor", 1290, 1485, 2025),
  ("the counter", 1000, 240, 1140),
  ("the table", 1040, 1725, 1865),
  ("the fridge", 620, 2155, 2225),
  ("the windowsill", 800, 635, 860),
  ("the jam shelf", 680, 145, 225),
  ("the bookshelf", 380, 185, 275),
  ("the cereal shelf", 240, 755, 935),
  ("the teapot shelf", 730, 1635, 1735),
  ("the tin shelf", 400, 1655, 1805),
  ("the radio shelf", 290, 2145, 2225),
]

test "each top has room on one stretch, which keeps clear of its edges and its clutter" {
  var expected = List<Spot>()
  for (title, y, first, last) in stretches {
    for x in first..=last by 5 {
      expected.push(Spot { x, y })
      expect Spot { x, y }.top()?.title == title[..]
    }
  }

  expect open_spots() == expected
}

test "there's no room off the grid, in the air, on clutter, or inside or under furniture" {
  expect Spot { x: 430, y: 1000 }.has_room()
  for (x, y) in [(431, 1000), (430, 999), (500, 500), (1275, 915), (430, 1290), (2250, 1290)] {
    expect not Spot { x, y }.has_room()
  }
}

test "no fixture that's left out of the tops has room for a coaster" {
  for fixture in kitchen.fixtures {
    if Top.all.any(top => top.bounds.top == fixture.top) or fixture.top < 0.0 { continue }
    for x in 0..=2400 by 5 {
      (left, right) = (F64(x - 62), F64(x + 62))
      space = Rect { left, top: fixture.top - 150.0, right, bottom: fixture.top }
      expect left < fixture.left
        or right > fixture.right
        or kitchen.solids.any(solid => solid.overlaps(space))
    }
  }
}

test "the built-in routes' coasters all have room" {
  for coaster in each(built_in).coasters() {
    expect open_spots().any(spot => spot.ground() == coaster.ground)
  }
}
