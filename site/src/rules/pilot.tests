import ./routes { built_in }

test "every route can be flown with the three keys, inside its par and without a spill" {
  route = each(built_in)
  var flight = Flight.new(route), pilot = Pilot()
  while flight.stage != :finished and flight.ticks < route.par_seconds() * 120 {
    _ = flight.advance(pilot.steer(flight))
  }

  expect flight.stage == :finished and flight.spills == 0
}

test "the pilot carries on from the last coaster after a spill" {
  var flight = Flight.new(:breakfast), pilot = Pilot()
  for tick in 0..60 * 120 {
    if tick == 1200 { flight.abandon(:gave_up) }
    _ = flight.advance(pilot.steer(flight))
  }

  expect flight.stage == :finished and flight.spills == 1
}
