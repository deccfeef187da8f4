// What's in the bottle. It's counted in whole units, so that rounding can't make or lose any.
must only panic explicitly

import ./drinks { Drink, Gas }

// A unit of liquid is a microliter, so this is a half-liter bottle that's filled to four fifths.
pub const capacity = 500_000
pub const full_liquid = 400_000

// A fresh bottle has a little free gas, which is enough to dribble but not to fly.
const fresh_free_gas = 30_000

// The units that pass the nozzle in a tick, for each unit of the jet's speed.
const liquid_flow = 6
const gas_flow = 24

// Gas is so light that this many units of it push as hard as one unit of liquid.
const gas_lightness = 40

pub type Liquid = Int where 0 <= it <= full_liquid
pub type Phase = liquid | gas

// How hard the bottle is shaken during one tick.
pub type Effort = Int where 0 <= it <= 100

// What leaves the nozzle in one tick. The liquid carries its share of the dissolved gas with it.
pub data Jet { liquid: Liquid = 0, dissolved: Gas = 0, free: Gas = 0, speed: u8 = 0 }

pub fn Jet.total(self) -> Int { @liquid + @dissolved + @free }

// The push is the weight of what comes out, times its speed.
pub fn Jet.thrust(self) -> Int { @liquid * @speed + @free * @speed / gas_lightness }

pub type Contents {
  pub readonly drink: Drink,
  pub readonly liquid: Liquid,
  pub readonly dissolved: Gas,
  pub readonly free: Gas,
}
  // The bottle never holds more gas than was poured into it.
  claim @dissolved + @free <= @drink.gas
  // Gas can only be dissolved in something.
  claim @liquid > 0 or @dissolved == 0
  // The pressure is never past the drink's limit, which is where the gauges end.
  claim @free * 1000 <= @drink.top_pressure * (500_000 - @liquid)

pub fn Contents.fresh(drink: Drink) -> Contents {
  claim result.drink == drink and result.liquid == full_liquid
  claim result.dissolved + result.free == drink.gas

  Contents {
    drink,
    liquid: full_liquid,
    dissolved: drink.gas - fresh_free_gas,
    free: fresh_free_gas,
  }
}

pub fn Contents.total(self) -> Int { @liquid + @dissolved + @free }

// Whether nothing has left the bottle since it was filled.
pub fn Contents.is_full(self) -> Bool {
  claim result == (@liquid == 400_000 and @dissolved + @free == @drink.gas)

  @total() == full_liquid + @drink.gas
}

fn Contents.headspace(self) -> Int { capacity - @liquid }

// The pressure is in millibars. It falls as the drink goes, since the gas has more room.
pub fn Contents.pressure(self) -> Int {
  // One unit of free gas for each unit of room is one bar.
  claim result == @free * 1000 / (500_000 - @liquid)
  claim 0 <= result <= @drink.top_pressure

  @free * 1000 / @headspace()
}

// The most pressure that shaking could still bring the bottle to.
pub fn Contents.reachable_pressure(self) -> Int {
  min((@free + @dissolved) * 1000 / @headspace(), @drink.top_pressure)
}

pub fn Contents.shake(edit self, effort: Effort) {
  // Shaking only frees gas that was still dissolved.
  claim @free - old @free == old @dissolved - @dissolved
  claim @free >= old @free
  claim @liquid == old @liquid and @drink == old @drink

  // It frees some whenever there's gas to free and room for it, and never bursts the bottle.
  claim if effort == 0 { identical(self, old self) }
  claim if effort > 0 and old @dissolved > 0 and old @pressure() < @drink.top_pressure - 1 {
    @free > old @free
  }

  claim @pressure() <= max(old @pressure(), @drink.top_pressure)

  // The drink's liveliness sets how much, until the gas or the room runs out.
  spec lively = effort * old @drink.liveliness
  claim @free - old @free <= lively
  claim @free - old @free == lively or @dissolved == 0 or @pressure() >= @drink.top_pressure - 1

  @free_up_to(effort * @drink.liveliness)
}

// The pressure rises by exactly one bar, unless the gas runs out or one more unit would pass the
// drink's limit. All of that gas was dissolved, and no drink is used.
pub spec fn obeys_the_mint(was: Contents, now: Contents) -> Bool {
  is_at_the_limit = (now.free + 1) * 1000 > now.drink.top_pressure * (500_000 - now.liquid)
  now.drink == was.drink
    and now.liquid == was.liquid
    and now.free - was.free == was.dissolved - now.dissolved
    and was.pressure() <= now.pressure() <= was.pressure() + 1000
    and (now.pressure() == was.pressure() + 1000 or now.dissolved == 0 or is_at_the_limit)
}

// A mint frees one unit of gas for each unit of room, which is one bar.
pub fn Contents.add_mint(edit self) {
  claim obeys_the_mint(old self, self)

  @free_up_to(@headspace())
}

// Frees this much of the dissolved gas, unless that or the room for it runs out first.
fn Contents.free_up_to(edit self, wanted: Size) {
  room = max(@drink.top_pressure * @headspace() / 1000 - @free, 0)
  freed = min(wanted, min(@dissolved, room))
  @dissolved -= freed
  @free += freed
}

pub spec fn full_thrust(pressure: Int) -> Int {
  require pressure >= 0

  6 * pressure.isqrt() * pressure.isqrt()
}

// The least pressure that gives a jet of liquid this thrust. A jet's speed is the whole part of the
// pressure's square root, so its thrust grows in steps.
pub fn pressure_for(thrust: F64) -> F64 { (thrust / F64(liquid_flow)).sqrt().ceil().powi(2) }

// Lifts the cap for one tick, while `phase` lies against the nozzle.
pub fn Contents.vent(edit self, phase: Phase) -> Jet {
  // The bottle loses exactly what comes out.
  claim @liquid + result.liquid == old @liquid
  claim @dissolved + result.dissolved == old @dissolved
  claim @free + result.free == old @free
  claim @drink == old @drink

  // What lies against the nozzle comes out if there's any pressure, and nothing else does.
  claim if phase == :liquid { result.free == 0 }
  claim if phase == :gas { result.liquid == 0 and result.dissolved == 0 }
  claim if phase == :liquid {
    (result.liquid > 0) == (old @pressure() > 0 and old @liquid > 0)
  }

  claim if phase == :gas { (result.free > 0) == (old @pressure() > 0) }

  // The drink carries off its own share of the dissolved gas, and no more.
  claim if result.liquid > 0 {
    result.dissolved == old @dissolved * result.liquid / old @liquid
  }

  // What comes out sets the thrust. Gas has at most a tenth of the push of a full jet of liquid.
  claim if result.total() > 0 { result.speed == old @pressure().isqrt() }
  claim if phase == :liquid and @liquid > 0 { result.thrust() == full_thrust(old @pressure()) }
  claim if phase == :gas { result.thrust() * 10 <= full_thrust(old @pressure()) }

  // No thrust is free, and opening the cap never builds pressure.
  claim if result.thrust() > 0 { @total() < old @total() }
  claim @pressure() <= old @pressure()

  speed = u8(@pressure().isqrt())
  match phase {
    :liquid => @pour_out(min(Int(speed) * liquid_flow, @liquid), speed)
    :gas => {
      free = min(Int(speed) * gas_flow, @free)
      @free -= free
      Jet { free, speed }
    }
  }
}

fn Contents.pour_out(edit self, liquid: Liquid, speed: u8) -> Jet {
  require liquid <= @liquid

  if liquid == 0 { return Jet {} }
  dissolved = @dissolved * liquid / @liquid
  @liquid -= liquid
  @dissolved -= dissolved
  Jet { liquid, dissolved, speed }
}

// Loses everything at once, as a bottle does when it bursts.
pub fn Contents.spill(edit self) {
  claim @total() == 0 and @drink == old @drink

  self = Contents { drink: @drink, liquid: 0, dissolved: 0, free: 0 }
}
