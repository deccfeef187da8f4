// What has left the bottle. Gas drifts away, but every drop of drink ends up as a stain.
import math { tau }
import random
import ./body { Body, gravity }
import ./contents { Jet }
import ./drinks { Drink }
import ./geometry { Point, point, turned }
import ./kitchen
import ./shape { nozzle }
import ./ticks { tick_seconds }

const burst_drops = 110
pub const puff_ticks = 70

// A drop sticks to the wall behind it when its ticks run out, unless it hits something first.
pub data Drop { position: Point, velocity: Point, drink: Drink, liquid: Int, ticks_left: Int }
pub data Puff { position: Point, velocity: Point, ticks_left: Int = puff_ticks }

// A stain is smeared along `heading`, and has run down by `drip`. A puddle lies on something.
pub data Stain {
  position: Point,
  drink: Drink,
  liquid: Int,
  radius: F64,
  heading: F64,
  drip: F64,
  is_puddle: Bool,
}

pub type Spray {
  pub readonly drops: List<Drop> = [],
  pub readonly puffs: List<Puff> = [],
  // All the liquid that has stuck to the kitchen so far.
  pub readonly stuck: Int = 0,
  dice: random.Rng,
}

pub fn Spray.new() -> Spray { Spray { dice: random.new(7) } }

// All the drink that's in the air or on the kitchen.
pub spec fn Spray.liquid(self) -> Int { @drops.sum(drop => drop.liquid) + @stuck }

pub spec fn liquid_in(stains: [Stain]) -> Int { stains.sum(stain => stain.liquid) }

// Sends out whatever came through the nozzle in this tick.
pub fn Spray.emit(edit self, jet: Jet, body: Body, drink: Drink) {
  claim @liquid() == old @liquid() + jet.liquid and @stuck == old @stuck

  if jet.total() == 0 { return }
  position = body.place_of(nozzle + point(0.0, 6.0))
  speed = F64(jet.speed) * @between(7.0, 10.0)
  aim = turned(point(0.0, speed), body.tilt + @between(-0.1, 0.1))
  if jet.liquid > 0 {
    ticks_left = @dice.between(14, 34)
    @drops.push(Drop {
      position,
      velocity: body.velocity + aim,
      drink,
      liquid: jet.liquid,
      ticks_left,
    })
  } else if @dice.chance(0.3) {
    @puffs.push(Puff { position, velocity: body.velocity + turned(aim, @between(-0.5, 0.5)) * 0.5 })
  }
}

// Throws all of `liquid` out from one place.
pub fn Spray.burst(edit self, position: Point, drink: Drink, liquid: Int) {
  require liquid >= 0
  claim @liquid() == old @liquid() + liquid and @stuck == old @stuck

  for i in 0..burst_drops {
    invariant @liquid() == old @liquid() + liquid * i / burst_drops

    velocity = turned(point(0.0, @between(30.0, 700.0)), @between(0.0, tau))
    share = liquid * (i + 1) / burst_drops - liquid * i / burst_drops
    ticks_left = @dice.between(4, 44)
    if share > 0 {
      @drops.push(Drop { position, velocity, drink, liquid: share, ticks_left })
    }

    if i % 8 == 0 { @puffs.push(Puff { position, velocity }) }
  }
}

// Moves on by one tick, and returns the stains that were made in it.
pub fn Spray.advance(edit self) -> List<Stain> {
  // A drop only leaves the air as a stain of the same size.
  claim @liquid() == old @liquid() and @stuck == old @stuck + liquid_in(result)

  for edit puff in @puffs {
    puff.velocity = puff.velocity * 0.95 - point(0.0, 2.0)
    puff.position += puff.velocity * tick_seconds
    puff.ticks_left -= 1
  }

  @puffs.retain(puff => puff.ticks_left > 0)

  var stains = List<Stain>()
  for drop in replace(edit @drops, []) {
    velocity = drop.velocity + point(0.0, gravity * tick_seconds)
    position = drop.position + velocity * tick_seconds
    if kitchen.is_solid(position) or drop.ticks_left == 0 {
      stains.push(@stick(drop, position))
    } else {
      @drops.push(Drop { ..drop, position, velocity, ticks_left: drop.ticks_left - 1 })
    }
  }

  stains
}

fn Spray.stick(edit self, drop: Drop, position: Point) -> Stain {
  @stuck += drop.liquid
  radius = F64(drop.liquid).sqrt().min_ignoring_nan(42.0) * (0.12 + 0.5 * @dice.float().powi(3))
  drip = if @dice.chance(0.14) { radius * @between(2.0, 9.0) } else { 0.0 }
  ground =
    kitchen.fixtures.first_where(solid => solid.contains(position) and drop.position.y < solid.top)
  Stain {
    position: match ground {
      some(solid) =>
        point((position.x + @between(-34.0, 34.0)).clamp(solid.left, solid.right), solid.top)
      none => position
    },
    drink: drop.drink,
    liquid: drop.liquid,
    radius,
    heading: drop.velocity.y.atan2(drop.velocity.x),
    drip,
    is_puddle: ground is not none,
  }
}

fn Spray.between(edit self, low: F64, high: F64) -> F64 { low + (high - low) * @dice.float() }
