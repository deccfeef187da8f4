// A flight together with the mess that it makes.
import ./bottle { Controls, obeys_the_nozzle }
import ./flight { Flight, Report, accounts_for_contents, is_poured, lifts_the_cap }
import ./past { has_stayed }
import ./routes { Route }
import ./spray { Spray, Stain, liquid_in }

// `stains` are in the order that they were made, and `age` counts every tick.
pub type World {
  pub readonly flight: Flight,
  pub readonly spray: Spray = Spray(),
  pub readonly stains: List<Stain> = [],
  pub readonly age: Int = 0,
  // Whether the cap is drawn lifted.
  pub readonly is_cap_open: Bool = false,
  // The age at which gas last came out.
  pub readonly last_sigh: Int? = none,
}
  // The world keeps every stain of the flight, since a canvas can be wiped at any time.
  claim liquid_in(@stains) == @spray.stuck
  // The page has only these methods, and only a tick or the mint can touch the bottle.
  claim every pub method except [advance, drop_mint] {
    identical(@flight.bottle, old @flight.bottle)
  }
  // Only a tick can count a landing or make a mess.
  claim every pub method except [advance] {
    @flight.visited == old @flight.visited
      and identical(@spray, old @spray)
      and identical(@stains, old @stains)
  }
  // Nothing else uses the mint, and nothing brings it back.
  claim every pub method except [drop_mint] { @flight.has_mint == old @flight.has_mint }

pub fn World.new(route: Route) -> World {
  require route.can_be_flown()
  claim identical(result.flight, Flight.new(route))

  World { flight: Flight.new(route) }
}

spec fn one_tick_on(flight: Flight, controls: Controls) -> (Flight, Report) {
  var next = flight
  report = next.advance(controls)
  (next, report)
}

pub fn World.advance(edit self, controls: Controls) -> Report {
  // This is just one tick of the flight, so all that's claimed of that holds here.
  claim identical((@flight, result), one_tick_on(old @flight, controls))

  // These are the spec's three rules. The first goes by the cap that the player sees.
  claim obeys_the_nozzle(old @flight.bottle, @is_cap_open, result.jet)
  claim @is_cap_open == lifts_the_cap(old @flight, controls)
  claim accounts_for_contents(old @flight, result, @flight)
  claim if is_poured(result) or @flight.visited != old @flight.visited {
    has_stayed(@flight.past, @flight.home_coaster(), 48)
  }

  // All the drink that's sprayed or burst out is in the air or on the kitchen, and no more is.
  claim @spray.liquid()
    == old @spray.liquid()
      + result.jet.liquid
      + if result.event is some(:burst(liquid)) { liquid } else { 0 }

  // A stain that has been made stays as it is.
  claim @stains.size >= old @stains.size
  claim every i, stain in old @stains { identical(@stains[i], stain) }

  drink = @flight.bottle.contents.drink
  @is_cap_open = controls.is_cap_open and @flight.stage is :ready | :flying
  report = @flight.advance(controls)
  @spray.emit(report.jet, @flight.bottle.body, drink)
  if report.event is some(:burst(liquid)) {
    @spray.burst(@flight.bottle.body.position, drink, liquid)
  }

  @stains.append(@spray.advance())
  @age += 1
  if report.jet.free > 0 { @last_sigh = @age }
  report
}

spec fn with_mint_dropped(flight: Flight) -> Flight {
  var next = flight
  next.drop_mint()
  next
}

pub fn World.drop_mint(edit self) {
  // This is just the flight's mint, so all that's claimed of that holds here.
  claim identical(self, World { ..old self, flight: with_mint_dropped(old @flight) })

  @flight.drop_mint()
}

pub fn World.give_up(edit self) {
  claim @flight.spills == old @flight.spills + if old @flight.stage == :flying { 1 } else { 0 }

  @flight.abandon(:gave_up)
}
