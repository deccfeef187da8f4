import ./geometry { point }

test "the cat and the teapot are solid, and the air beside their heads isn't" {
  expect not is_solid(point(2380.0, 520.0)) and not is_solid(point(1880.0, 657.0))
  expect is_solid(point(2320.0, 550.0)) and is_solid(point(1842.0, 700.0))
}
