// A route that a player has laid out: where its coasters lie, and how the air moves.
import ./air { Air, Draft }
import ./drinks { Drink }
import ./geometry { Point }
import ./kitchen
import ./routes { Coaster }
import ./spots { Spot, is_open, open_spots }

// Two coasters on one top are at least this far apart, middle to middle.
const spacing = 200

// A coaster goes no further than this from where it was aimed.
const reach = 200.0

pub data Placing { drink: Drink, spot: Spot }

// Lemonade is the first drink, and the placings are in the drinks' order. So two layouts are equal
// if they're laid out alike, however each was arrived at.
pub type Layout {
  pub readonly placings: List<Placing>,
  pub readonly air: Air,
  // A flight reads these at every tick, so they're only worked out once.
  pub readonly coasters: List<Coaster>,
}
  claim is_lawful(@placings)
  claim identical(@coasters, @placings.map(coaster_at))

// No two tops are level with each other, so coasters that have the same y are on the same top.
claim every one: kitchen.Top {
  every other: kitchen.Top { one == other or one.bounds.top != other.bounds.top }
}

pub spec fn are_spaced(one: Spot, other: Spot) -> Bool {
  one.y != other.y or one.x - other.x >= 200 or other.x - one.x >= 200
}

// There's a lemonade to start on, and each coaster has an allowed place and a drink of its own.
pub spec fn is_lawful(placings: [Placing]) -> Bool {
  placings.size >= 1
    and placings[0].drink == :lemonade
    and (every placing in placings { is_open(placing.spot) })
    and every later in 0..placings.size {
      every earlier in 0..later {
        Int(placings[earlier].drink) < Int(placings[later].drink)
          and are_spaced(placings[earlier].spot, placings[later].spot)
      }
    }
}

fn coaster_at(placing: Placing) -> Coaster {
  Coaster { ground: placing.spot.ground(), drink: placing.drink, place: placing.spot.place_name() }
}

fn crowds(one: Spot, other: Spot) -> Bool { one.y == other.y and (one.x - other.x).abs() < spacing }

fn laid_out(take placings: List<Placing>, air: Air) -> Layout {
  proved require is_lawful(placings)

  Layout { coasters: placings.map(coaster_at), placings, air }
}

pub fn Layout.new() -> Layout {
  laid_out([Placing { drink: :lemonade, spot: Spot { x: 430, y: 1000 } }], :still)
}

// The placings can come in any order. It's none unless they could have been laid out.
pub fn Layout.of(placings: [Placing], air: Air) -> Layout? {
  claim if result is some(layout) {
    is_permutation(layout.placings, placings) and layout.air == air
  }

  claim if is_lawful(placings) {
    result is some(layout) and identical(layout.placings, placings)
  }

  sorted = placings.sorted_by(placing => Int(placing.drink))
  if sorted.first()?.drink != :lemonade { return none }
  for i, placing in sorted {
    if not placing.spot.has_room() { return none }
    for other in sorted[..i] {
      if other.drink == placing.drink or crowds(other.spot, placing.spot) { return none }
    }
  }

  laid_out(sorted, air)
}

pub fn Layout.spot_of(self, drink: Drink) -> Spot? {
  @placings.first_where(placing => placing.drink == drink)?.spot
}

// A drink's own coaster is never in its way, since that's the one that would move.
spec fn Layout.allows(self, drink: Drink, spot: Spot) -> Bool {
  is_open(spot)
    and every other in @placings { other.drink == drink or are_spaced(other.spot, spot) }
}

pub fn Layout.allowed_spots(self, drink: Drink) -> List<Spot> {
  claim every spot: Spot { result.has(spot) == @allows(drink, spot) }

  open_spots().filter(spot => {
    @placings.all(other => other.drink == drink or not crowds(other.spot, spot))
  })
}

fn distance_squared(spot: Spot, aim: Point) -> F64 {
  (across, down) = (F64(spot.x) - aim.x, F64(spot.y) - aim.y)
  across * across + down * down
}

// Where the drink's coaster would go: to the nearest allowed place, and of equals to the leftmost
// and then the highest. It's none if there's none in reach.
pub fn Layout.spot_near(self, drink: Drink, aim: Point) -> Spot? {
  claim if result is some(spot) {
    @allows(drink, spot) and distance_squared(spot, aim) <= 40_000.0
  }

  claim every other: Spot {
    if @allows(drink, other) and distance_squared(other, aim) <= 40_000.0 {
      result is some(spot)
        and (distance_squared(spot, aim), spot.x, spot.y)
          <= (distance_squared(other, aim), other.x, other.y)
    }
  }

  in_reach = @allowed_spots(drink).filter(spot => distance_squared(spot, aim) <= reach * reach)
  in_reach.min_by(spot => (distance_squared(spot, aim), spot.x, spot.y))
}

// Sets out the drink's coaster, or moves it. Returns false if there's no room.
pub fn Layout.place(edit self, drink: Drink, aim: Point) -> Bool {
  spec found = (old self).spot_near(drink, aim)
  claim result == (found is not none)
  claim if not result { identical(self, old self) }
  claim if found is some(spot) { @placings.has(Placing { drink, spot }) }
  claim keeps_all_but(drink, old self, self)

  spot = @spot_near(drink, aim) else return false
  before = @placings.filter(other => Int(other.drink) < Int(drink))
  after = @placings.filter(other => Int(other.drink) > Int(drink))
  self = laid_out(before + [Placing { drink, spot }] + after, @air)
  true
}

// The lemonade stays, since the bottle starts there.
pub fn Layout.remove(edit self, drink: Drink) {
  claim if drink == :lemonade { identical(self, old self) } else { @spot_of(drink) is none }
  claim keeps_all_but(drink, old self, self)

  if drink == :lemonade { return }
  self = laid_out(@placings.filter(other => other.drink != drink), @air)
}

spec fn keeps_all_but(drink: Drink, before: Layout, after: Layout) -> Bool {
  before.air == after.air and every other: Placing {
    other.drink == drink or before.placings.has(other) == after.placings.has(other)
  }
}

pub fn Layout.switch(edit self, draft: Draft, is_on: Bool) {
  claim every it: Draft {
    @air.has(it) == if it == draft { is_on } else { old @air.has(it) }
  }

  claim @placings == old @placings

  @air = @air.switched(draft, is_on)
}
