// The whole rocket: a body, the drink in it, and the three keys that fly it.
import ./body { Body, earns_its_support, gravity }
import ./contents { Contents, Jet, Phase, full_liquid, full_thrust, pressure_for }
import ./drinks { Drink }
import ./geometry { Point, point, turned }
import ./shape
import ./slosh { Slosh }
import ./ticks { tick_seconds }

pub table Turn | sign: F64 {
  left         | -1.0
  neither      | 0.0
  right        | 1.0
}

pub data Controls { turn: Turn = :neither, is_cap_open: Bool = false }

// A tilt key brings the spin toward this, and the responses say how quickly.
const top_spin = 2.5
const response_in_air = 8.0
const response_on_ground = 30.0

// On the ground a key leans the bottle this far and no further, so rocking it doesn't topple it.
const lean = 0.3

const slosh_torque = 13.0
const push_per_thrust = 0.026

// The weight of an empty bottle, where a full one's is 1.
const empty_weight = 0.6

pub data Bottle { body: Body, slosh: Slosh = Slosh {}, contents: Contents }

// What came out in a tick, and the speed of the hardest bump.
pub data Outcome { jet: Jet, impact: F64 }

pub fn Bottle.fresh(drink: Drink, ground: Point) -> Bottle {
  Bottle { body: Body.standing_on(ground), contents: Contents.fresh(drink) }
}

// The angle between the liquid's surface and the bottle's shoulders.
pub fn Bottle.slant(self) -> F64 { @slosh.angle - @body.tilt }

pub fn Bottle.phase_at_nozzle(self) -> Phase { shape.phase_at_nozzle(@contents.liquid, @slant()) }

pub fn Bottle.fullness(self) -> F64 { F64(@contents.liquid) / F64(full_liquid) }

fn Bottle.weight(self) -> F64 { empty_weight + (1.0 - empty_weight) * @fullness() }

// The least pressure at which a jet of liquid holds the bottle up.
pub fn Bottle.hover_pressure(self) -> F64 { pressure_for(gravity * @weight() / push_per_thrust) }

// Whether no amount of shaking could get the bottle off the ground again.
pub fn Bottle.is_spent(self) -> Bool {
  @contents.liquid == 0 or F64(@contents.reachable_pressure()) < @hover_pressure()
}

// The rules of one tick have names, so that the flight and the world can claim them too.

// Whatever lies against the nozzle is what comes out, and sets the thrust. Only the last of the
// drink can make less than a full jet, and it leaves at the full speed.
pub spec fn obeys_the_nozzle(before: Bottle, is_cap_open: Bool, jet: Jet) -> Bool {
  (liquid, pressure) = (before.contents.liquid, before.contents.pressure())
  if not is_cap_open or pressure == 0 { return jet == Jet {} }
  match before.phase_at_nozzle() {
    :liquid => jet.liquid > 0
      and jet.free == 0
      and jet.dissolved == before.contents.dissolved * jet.liquid / liquid
      and jet.speed == pressure.isqrt()
      and (jet.thrust() == full_thrust(pressure) or jet.liquid == liquid)
      and jet.thrust() <= full_thrust(pressure)
    :gas => jet.free > 0
      and jet.liquid == 0
      and jet.dissolved == 0
      and jet.speed == pressure.isqrt()
      and jet.thrust() * 10 <= full_thrust(pressure)
  }
}

// Drink and gas are each still in the bottle or else in the jet. The only other change is that
// shaking frees dissolved gas, at the drink's own rate, until the gas or the room runs out.
pub spec fn keeps_every_unit(before: Bottle, jet: Jet, after: Bottle) -> Bool {
  (was, now) = (before.contents, after.contents)
  freed = was.dissolved - jet.dissolved - now.dissolved
  lively = after.slosh.effort() * was.drink.liveliness
  now.drink == was.drink
    and now.liquid == was.liquid - jet.liquid
    and now.free == was.free - jet.free + freed
    and 0 <= freed <= lively
    and (freed == lively or now.dissolved == 0 or now.pressure() >= now.drink.top_pressure - 1)
}

pub fn Bottle.advance(edit self, controls: Controls, wind: Point = point(0.0, 0.0)) -> Outcome {
  claim obeys_the_nozzle(old self, controls.is_cap_open, result.jet)
  claim keeps_every_unit(old self, result.jet, self)
  claim earns_its_support(old @body, @body)

  jet = if controls.is_cap_open { @contents.vent(@phase_at_nozzle()) } else { Jet {} }
  impact = @move(controls.turn, jet, wind)
  @contents.shake(@slosh.effort())
  Outcome { jet, impact }
}

fn Bottle.move(edit self, turn: Turn, jet: Jet, wind: Point) -> F64 {
  claim identical(@contents, old @contents)
  claim earns_its_support(old @body, @body)

  // The liquid doesn't feel its own shove as a jolt, or it would swing itself ever higher.
  if not @body.is_supported() {
    @body.spin += @slosh.angle * slosh_torque * @fullness().sqrt() * tick_seconds
  }

  spin_before = @body.spin
  @body.spin += steering(@body, turn) * tick_seconds
  push = F64(jet.thrust()) * push_per_thrust / @weight()
  impact = @body.advance(turned(point(0.0, -push), @body.tilt) + wind)
  @slosh.advance(@body.spin - spin_before, @contents.drink.thickness)
  impact
}

// How fast the keys change the spin. On the ground the legs spring back when a key is let go, and
// the keys can also pick up a bottle that has fallen.
fn steering(body: Body, turn: Turn) -> F64 {
  if not body.is_supported() { return (turn.sign * top_spin - body.spin) * response_in_air }

  is_picking_up = turn.sign * body.tilt < 0.0
  if not body.has_footing() and not is_picking_up { return 0.0 }
  wanted_spin = ((turn.sign * lean - body.tilt) * 12.0).clamp(-top_spin, top_spin)
  (wanted_spin - body.spin) * response_on_ground
}
