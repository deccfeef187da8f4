import ./bottle { Controls }
import ./flight { drain, dropped, events_of }
import ./geometry { point }

test "a landing introduces the new drink" {
  var flight = dropped(point(740.0, 720.0))
  _ = events_of(edit flight, 80)
  expect advice(flight, false) == "Hold still…"
  expect advice(flight, true) == "Shut the cap to be refilled."
  _ = events_of(edit flight, 100)
  expect advice(flight, false)
    == "Cream soda is calm, and slow to fizz. Waggle ← and → for pressure."
}

test "the key that the coach names does stand a fallen bottle up" {
  var flight = dropped(point(1000.0, 950.0), tilt: each(-1.6, 1.6))
  _ = events_of(edit flight, 240)
  expect advice(flight, false).starts_with("Only upright counts.")
  _ = events_of(edit flight, 150, Controls {
    turn: if advice(flight, false).contains("←") { :left } else { :right },
  })

  expect not flight.bottle.body.is_toppled()
}

test "in the air, the coach explains a sigh, low pressure and an empty bottle" {
  var flight = dropped(point(1100.0, 300.0), tilt: 3.0)
  expect advice(flight, true) == "Only gas! The drink has to lie against the nozzle."
  expect advice(flight, false) == "The pressure is low. Waggle!"
  drain(edit flight)
  expect advice(flight, false) == "There's nothing left to fly on. R brings a new bottle."
}
