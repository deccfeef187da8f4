import math { pi }
import random
import ./bottle { Controls, Turn }
import ./flight { drain, dropped, events_of, knock_over }
import ./geometry { point }
import ./kitchen { Prop }
import ./world { world_of }

test "a landing introduces the new drink" {
  var flight = dropped(point(740.0, 720.0))
  _ = events_of(edit flight, 80)
  expect advice(world_of(flight)) == "Hold still…"
  expect advice(world_of(flight, is_cap_open: true)) == "Shut the cap to be refilled."
  _ = events_of(edit flight, 100)
  expect advice(world_of(flight))
    == "Cream soda is calm, and slow to fizz. Waggle ← and → for pressure."
}

test "the key that the coach names does stand a fallen bottle up" {
  var flight = dropped(point(1000.0, 950.0), tilt: each(-1.6, 1.6))
  _ = events_of(edit flight, 240)
  expect advice(world_of(flight)).starts_with("Only upright counts.")
  _ = events_of(edit flight, 150, Controls {
    turn: if advice(world_of(flight)).contains("←") { :left } else { :right },
  })

  expect not flight.bottle.body.is_toppled()
}

test "a sigh is explained for a while, and then the low pressure" {
  var world = world_of(dropped(point(1100.0, 100.0), tilt: 3.0))
  _ = world.advance(Controls { is_cap_open: true })
  for _ in 0..140 { _ = world.advance(Controls {}) }
  expect advice(world) == "Only gas! The drink has to lie against the nozzle."
  for _ in 0..20 { _ = world.advance(Controls {}) }
  expect advice(world) == "The pressure is low. Waggle!"
}

test "an empty bottle is pointed to a new one, by key or by touch" {
  var flight = dropped(point(1100.0, 300.0))
  drain(edit flight)
  expect advice(world_of(flight)) == "There's nothing left to fly on. R brings a new bottle."
  expect advice(world_of(flight), is_touch: true).ends_with("Pause for a new bottle.")
}

const only_upright = "Only upright counts. Hold ← to stand up."
const stuck = "Stuck? Hold ← to stand up, or press R for a new bottle."

fn pass(edit world: World, ticks: Int, controls: Controls = Controls {}) {
  for _ in 0..ticks { _ = world.advance(controls) }
}

fn lies_fallen(world: World) -> Bool {
  body = world.flight.bottle.body
  body.is_supported() and body.is_toppled()
}

// Goes on to the first tick at which the bottle lies fallen on something.
fn let_fall(edit world: World) {
  for _ in 0..600 {
    _ = world.advance(Controls {})
    if lies_fallen(world) { return }
  }

  panic("it never fell")
}

fn on_its_side() -> World {
  var world = world_of(dropped(point(1000.0, 950.0), tilt: 1.6))
  let_fall(edit world)
  world
}

test "a bottle that has lain fallen for three seconds is offered a new one, until it's stood up" {
  var world = on_its_side()
  pass(edit world, 120)
  expect advice(world) == only_upright
  pass(edit world, 239)
  expect advice(world) == only_upright
  pass(edit world, 1)
  expect advice(world) == stuck
  pass(edit world, 120)
  expect advice(world) == stuck and world.flight.spills == 0
  expect advice(world, is_touch: true) == "Stuck? Hold ← to stand up, or pause for a new bottle."

  pass(edit world, 150, Controls { turn: :left })
  expect not world.flight.bottle.body.is_toppled()
  expect not advice(world).contains("to stand up")

  var flight = copy world.flight
  knock_over(edit flight)
  world = world_of(flight)
  let_fall(edit world)
  pass(edit world, 359)
  expect advice(world) == only_upright
  pass(edit world, 1)
  expect advice(world) == stuck
}

test "a wedged bottle is offered a new one at every tick, while its player holds the key" {
  (position, tilt) = each((point(2055.0, 880.0), pi), (point(60.0, 830.0), pi / 2.0))
  var world = world_of(dropped(position, tilt: tilt))
  let_fall(edit world)
  pass(edit world, 360)
  var controls = Controls {}
  for tick in 0..11 * 120 {
    if tick == 120 {
      controls.turn = if advice(world).contains("←") { :left } else { :right }
    }

    expect world.flight.bottle.body.is_toppled() and advice(world).starts_with("Stuck?")
    _ = world.advance(controls)
  }

  expect world.flight.spills == 0
  world.give_up()
  for _ in 0..600 {
    expect not advice(world).contains("Stuck?")
    _ = world.advance(Controls {})
  }

  expect world.flight.spills == 1 and world.flight.stage == :flying
  expect world.flight.bottle.contents.is_full()
}

test "a sigh, or having nothing left to fly on, comes before being stuck" {
  var world = on_its_side()
  pass(edit world, 480)
  expect advice(world) == stuck

  var dry = copy world.flight
  drain(edit dry)
  expect advice(world_of(dry)) == "There's nothing left to fly on. R brings a new bottle."

  while world.last_sigh is none { pass(edit world, 1, Controls { is_cap_open: true }) }
  pass(edit world, 149)
  expect advice(world) == "Only gas! The drink has to lie against the nozzle."
  pass(edit world, 1)
  expect advice(world) == stuck
}

// The bottle is let go over each piece of clutter, where it's likeliest to be wedged.
test "whatever the keys, Stuck? shows from 3 seconds after a fall until the bottle is up or spilled" (
  seed: u8,
) {
  set_time_limit(120s)
  var dice = random.new(seed)
  for prop in Prop.all {
    x = (prop.bounds.middle().x + F64(dice.between(-90, 90))).clamp(70.0, 2330.0)
    tilt = F64(dice.between(-180, 180)).to_radians()
    var world = world_of(dropped(point(x, max(prop.bounds.top - 75.0, 70.0)), tilt: tilt))
    var controls = Controls {}, fell_at: Int? = none
    for tick in 0..900 {
      if tick > 300 and tick % 60 == 0 {
        controls = Controls { turn: Turn.all[dice.below(3)], is_cap_open: dice.chance(0.1) }
      }

      if dice.chance(0.0005) { world.give_up() }
      _ = world.advance(controls)
      bottle = world.flight.bottle
      if world.flight.stage != :flying or bottle.body.tilt.abs() <= 0.5 {
        fell_at = none
      } else if fell_at is none and bottle.body.is_supported() {
        fell_at = tick
      }

      said = advice(world)
      if said.starts_with("Only gas!") or said.starts_with("There's nothing left") { continue }
      arrow = if bottle.body.tilt > 0.0 { "←" } else { "→" }
      expect (said == "Stuck? Hold {arrow} to stand up, or press R for a new bottle.")
        == (fell_at is some(then) and tick - then >= 360)
    }
  }
}
