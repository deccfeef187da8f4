import ./bottle { Controls }
import ./flight { drain, dropped, events_of }
import ./geometry { point }
import ./world { world_of }

test "a landing introduces the new drink" {
  var flight = dropped(point(740.0, 720.0))
  _ = events_of(edit flight, 80)
  expect advice(world_of(flight)) == "Hold still…"
  expect advice(world_of(flight, is_cap_open: true)) == "Shut the cap to be refilled."
  _ = events_of(edit flight, 100)
  expect advice(world_of(flight))
    == "Cream soda is calm, and slow to fizz. Waggle ← and → for pressure."
}

test "the key that the coach names does stand a fallen bottle up" {
  var flight = dropped(point(1000.0, 950.0), tilt: each(-1.6, 1.6))
  _ = events_of(edit flight, 240)
  expect advice(world_of(flight)).starts_with("Only upright counts.")
  _ = events_of(edit flight, 150, Controls {
    turn: if advice(world_of(flight)).contains("←") { :left } else { :right },
  })

  expect not flight.bottle.body.is_toppled()
}

test "a sigh is explained for a while, and then the low pressure" {
  var world = world_of(dropped(point(1100.0, 100.0), tilt: 3.0))
  _ = world.advance(Controls { is_cap_open: true })
  for _ in 0..140 { _ = world.advance(Controls {}) }
  expect advice(world) == "Only gas! The drink has to lie against the nozzle."
  for _ in 0..20 { _ = world.advance(Controls {}) }
  expect advice(world) == "The pressure is low. Waggle!"
}

test "an empty bottle is pointed to a new one, by key or by touch" {
  var flight = dropped(point(1100.0, 300.0))
  drain(edit flight)
  expect advice(world_of(flight)) == "There's nothing left to fly on. R brings a new bottle."
  expect advice(world_of(flight), is_touch: true).ends_with("Pause for a new bottle.")
}
