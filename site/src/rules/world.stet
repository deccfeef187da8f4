// A flight together with the mess that it makes.
import ./bottle { Controls }
import ./flight { Flight, Report }
import ./routes { Route }
import ./spray { Spray, Stain }

// `wet_stains` are the ones that haven't been painted yet, and `age` counts every tick.
pub data World {
  flight: Flight,
  spray: Spray = Spray(),
  wet_stains: List<Stain> = [],
  age: Int = 0,
  is_cap_open: Bool = false,
  // The age at which gas last came out.
  last_sigh: Int? = none,
}

pub fn World.new(route: Route) -> World { World { flight: Flight.new(route) } }

pub fn World.advance(edit self, controls: Controls) -> Report {
  drink = @flight.bottle.contents.drink
  report = @flight.advance(controls)
  @spray.emit(report.jet, @flight.bottle.body, drink)
  if report.event is some(:burst(liquid)) {
    @spray.burst(@flight.bottle.body.position, drink, liquid)
  }

  @wet_stains.append(@spray.advance())
  @age += 1
  @is_cap_open = controls.is_cap_open
  if report.jet.free > 0 { @last_sigh = @age }
  report
}

// Hands over the stains that have been made since the last call.
pub fn World.take_stains(edit self) -> List<Stain> { replace(edit @wet_stains, []) }
