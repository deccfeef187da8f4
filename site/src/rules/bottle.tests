import ./contents { flat_at }

const on_counter = point(430.0, 1000.0)
const in_open_air = point(1100.0, 200.0)
const open_cap = Controls { is_cap_open: true }

fn hold(edit bottle: Bottle, controls: Controls, ticks: Int) {
  for _ in 0..ticks { _ = bottle.advance(controls) }
}

// Rocks the bottle for three seconds, holding each key for so many ticks.
fn waggle(edit bottle: Bottle, ticks_a_key: Int) {
  for tick in 0..360 {
    _ = bottle.advance(Controls { turn: if tick / ticks_a_key % 2 == 0 { :left } else { :right } })
  }
}

fn primed(drink: Drink) -> Bottle {
  var bottle = Bottle.fresh(drink, on_counter)
  for _ in 0..1000 { bottle.contents.shake(100) }
  bottle
}

test "a bottle that's left alone builds no pressure, and can only dribble" {
  var bottle = Bottle.fresh(:cherryade, on_counter)
  hold(edit bottle, Controls {}, 600)
  expect bottle.contents.pressure() == 300
  hold(edit bottle, open_cap, 120)
  expect bottle.body.is_at_rest() and bottle.contents.liquid < 400_000
}

test "waggling at any human pace builds enough pressure to fly, and doesn't topple the bottle" {
  var bottle = Bottle.fresh(each(Drink.all), on_counter)
  waggle(edit bottle, each(10, 15, 25, 40))
  expect F64(bottle.contents.pressure()) > bottle.hover_pressure()
  hold(edit bottle, Controls {}, 120)
  expect bottle.body.is_at_rest() and bottle.body.tilt.abs() < 0.05
  expect (bottle.body.position.x - on_counter.x).abs() < 40.0
}

test "holding a key on the ground only leans the bottle" {
  var bottle = Bottle.fresh(:lemonade, on_counter)
  hold(edit bottle, Controls { turn: :right }, 600)
  expect 0.2 < bottle.body.tilt < 0.35
  expect bottle.contents.pressure() < 600
}

test "a fallen bottle stays down until the right key picks it up" {
  var bottle = Bottle.fresh(:lemonade, on_counter)
  bottle.body = Body { position: point(430.0, 940.0), tilt: 1.6 }
  hold(edit bottle, Controls {}, 240)
  hold(edit bottle, Controls { turn: :right }, 120)
  expect bottle.body.tilt > 1.5
  hold(edit bottle, Controls { turn: :left }, 120)
  hold(edit bottle, Controls {}, 120)
  expect bottle.body.is_at_rest() and bottle.body.tilt.abs() < 0.05
}

test "a bottle with one foot on a shelf falls off it" {
  var bottle = Bottle.fresh(:lemonade, point(310.0, 680.0))
  hold(edit bottle, Controls {}, 480)
  expect bottle.body.position.y > 800.0
}

test "the jet pushes the bottle the way that it points" {
  var bottle = primed(:lemonade)
  bottle.body = Body { position: point(430.0, 600.0), tilt: 0.3 }
  hold(edit bottle, open_cap, 30)
  expect bottle.body.velocity.x > 40.0 and bottle.body.velocity.y < -65.0
}

type Degrees = Int where -180 <= it <= 180
type Milliliters = Int where 0 <= it <= 400

fn drunk_down_to(milliliters: Milliliters, drink: Drink) -> Bottle {
  var bottle = primed(drink)
  while bottle.contents.liquid > milliliters * 1000 { _ = bottle.contents.vent(:liquid) }
  bottle
}

test "whatever comes out pushes the bottle away from its nozzle, by its thrust over the weight" (
  drink: Drink,
  milliliters: Milliliters,
  degrees: Degrees,
) {
  tilt = F64(degrees).to_radians()
  var bottle = drunk_down_to(milliliters, drink)
  bottle.body = Body { position: in_open_air, tilt }
  jet = bottle.advance(open_cap).jet

  // Gas pushes a fortieth as hard as drink, and the empty bottle is three fifths of the weight.
  thrust = F64(jet.speed) * (F64(jet.liquid) + F64(jet.free) / 40.0)
  push = thrust * 0.026 / (0.6 + F64(bottle.contents.liquid) / 1_000_000.0)
  wanted = point(push * tilt.sin(), 250.0 - push * tilt.cos()) / 120.0
  expect (bottle.body.velocity - wanted).length() < 0.001
}

test "calm drink lies toward the floor, and sloshed drink as far round as it has swung" (
  tilt: Degrees,
  swing: Degrees,
) {
  var bottle = Bottle.fresh(:lemonade, on_counter)
  bottle.body.tilt = F64(tilt).to_radians()
  bottle.slosh.angle = F64(swing).to_radians()
  in_kitchen = bottle.body.place_of(shape.downhill(bottle.slant())) - bottle.body.position
  expect (in_kitchen - point(-bottle.slosh.angle.sin(), bottle.slosh.angle.cos())).length() < 1e-9
}

test "drink that swings round with a tipped bottle stays on the nozzle, and otherwise leaves it" {
  side = each(-1.0, 1.0)
  var bottle = drunk_down_to(100, :lemonade)
  bottle.body.tilt = 0.8 * side
  bottle.slosh.angle = 0.8 * side
  expect bottle.phase_at_nozzle() == :liquid
  bottle.slosh.angle = -0.8 * side
  expect bottle.phase_at_nozzle() == :gas
}

// This is more than the last drops, which make less than a full jet.
type Microliters = Int where 1000 <= it <= 400_000

test "the gauge marks the least pressure that holds the bottle up, and one that can't reach it is spent" (
  liquid: Microliters,
) {
  for pressure in 800..1800 {
    var bottle = Bottle {
      body: Body { position: in_open_air },
      contents: flat_at(pressure, liquid),
    }

    is_enough = F64(pressure) >= bottle.hover_pressure()
    expect bottle.is_spent() == not is_enough
    hold(edit bottle, open_cap, 1)

    // The mark doesn't count the drink that leaves in this tick, which is 0.04% of the weight.
    sinking = bottle.body.velocity.y / (gravity * tick_seconds)
    expect if is_enough { sinking <= 0.0 } else { sinking > -0.0004 }
  }
}

test "a full bottle that has just reached the gauge's mark doesn't sink" {
  var bottle = Bottle.fresh(:lemonade, on_counter)
  while F64(bottle.contents.pressure()) < bottle.hover_pressure() { bottle.contents.shake(1) }
  bottle.body = Body { position: in_open_air }
  hold(edit bottle, open_cap, 1)
  expect bottle.body.velocity.y <= 0.0
}

test "a bottle on its head sighs out gas, which barely pushes it" {
  var sighing = primed(:ginger_beer)
  sighing.body = Body { position: in_open_air, tilt: 3.1 }
  var falling = copy sighing
  hold(edit sighing, open_cap, 60)
  hold(edit falling, Controls {}, 60)
  expect sighing.contents.liquid == 400_000 and sighing.contents.pressure() < 5000
  expect 20.0 < sighing.body.velocity.y - falling.body.velocity.y < 60.0
}

test "sloshing can uncover the nozzle of a bottle that's upright" {
  var bottle = primed(:lemonade)
  while bottle.contents.liquid > 60_000 { _ = bottle.contents.vent(:liquid) }
  expect bottle.phase_at_nozzle() == :liquid
  bottle.slosh.angle = 1.3
  expect bottle.advance(open_cap).jet.free > 0
}

test "waggling a half-empty bottle in the air makes its jet sputter between drink and gas" {
  var bottle = primed(:lemonade), squirts = 0, sighs = 0
  while bottle.contents.liquid > 200_000 { _ = bottle.contents.vent(:liquid) }
  bottle.body = Body { position: point(1070.0, 600.0) }
  for tick in 15..195 {
    turn = if tick / 30 % 2 == 0 { Turn.left } else { Turn.right }
    jet = bottle.advance(Controls { turn, is_cap_open: true }).jet
    if jet.liquid > 0 { squirts += 1 } else if jet.free > 0 { sighs += 1 }
  }

  expect squirts + sighs == 180 and squirts > 100 and sighs > 5
}

test "sloshing turns the bottle in the air, with no key held" {
  var bottle = primed(:lemonade)
  bottle.body = Body { position: in_open_air }
  var calm = copy bottle
  bottle.slosh.speed = 13.0
  hold(edit bottle, Controls {}, 40)
  hold(edit calm, Controls {}, 40)
  expect bottle.body.tilt > 0.15 and calm.body.tilt == 0.0
}

test "a bottle is spent once it's dry, or too flat to lift itself" {
  var dry = primed(:lemonade), flat = primed(:lemonade)
  expect not dry.is_spent() and not Bottle.fresh(:limeade, on_counter).is_spent()
  while dry.contents.liquid > 0 { _ = dry.contents.vent(:liquid) }
  while flat.contents.dissolved + flat.contents.free > 140_000 {
    flat.contents.shake(100)
    _ = flat.contents.vent(:gas)
  }

  expect dry.is_spent() and flat.is_spent()
}

test "as its gas is sighed away, a bottle is spent just when no shaking would let it hover" {
  var bottle = drunk_down_to(each(400, 250), each(Drink.all))
  while bottle.contents.pressure() > 500 {
    var shaken = copy bottle
    for _ in 0..1000 { shaken.contents.shake(100) }
    expect bottle.is_spent() == (F64(shaken.contents.pressure()) < shaken.hover_pressure())
    for _ in 0..10 { _ = shaken.contents.vent(:gas) }
    bottle = shaken
  }

  expect bottle.is_spent()
}

test "with the cap shut, no rocking gets the bottle off the counter" (turns: List<Turn>) {
  var bottle = Bottle.fresh(:lemonade, on_counter)
  for turn in turns {
    hold(edit bottle, Controls { turn }, 14)
    expect bottle.body.position.y > 910.0
  }
}

// The widest swing in the third second after a shove.
fn lingering_slosh(drink: Drink) -> F64 {
  var bottle = Bottle.fresh(drink, on_counter), widest = 0.0
  bottle.slosh.speed = 10.0
  hold(edit bottle, Controls {}, 240)
  for _ in 0..120 {
    _ = bottle.advance(Controls {})
    widest = max(widest, bottle.slosh.angle.abs())
  }

  widest
}

expect lingering_slosh(:cream_soda) < 0.01 and lingering_slosh(:blue_raspberry) > 0.3
