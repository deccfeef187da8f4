fn left_for(ticks: Int, take slosh: Slosh, thickness: F64) -> Slosh {
  for _ in 0..ticks { slosh.advance(0.0, thickness) }
  slosh
}

fn jolted(jolt: F64) -> Slosh {
  var slosh = Slosh {}
  slosh.advance(jolt, 2.0)
  slosh
}

test "still liquid stays still, and isn't shaken" {
  expect left_for(100, Slosh {}, 2.0) == Slosh {}
  expect Slosh {}.effort() == 0
}

test "a jolt swings the liquid one way and then the other, and it settles" {
  expect left_for(20, jolted(2.0), 2.0).angle > 0.3
  expect left_for(50, jolted(2.0), 2.0).angle < -0.2
  expect left_for(700, jolted(2.0), 2.0).angle.abs() < 0.01
}

test "a thick drink settles sooner than a thin one" {
  expect left_for(213, jolted(2.0), 6.0).angle.abs() < 0.01
  expect left_for(213, jolted(2.0), 0.7).angle.abs() > 0.2
}

test "a gentle jolt frees no gas, and a hard one does for a moment" {
  expect jolted(2.0).effort() == 0
  expect jolted(-7.3).effort() == 40
  expect left_for(120, jolted(-7.3), 2.0).effort() == 0
}
