// An autopilot, which has only the player's three keys. It flies the title screen, and the tests
// use it to show that each route can be finished.
import ./body { Body, gravity, standing_height }
import ./bottle { Controls, Turn }
import ./flight { Flight }
import ./geometry { Point, point }
import ./routes { Route }

// It changes keys no more than twenty times a second.
pub const reaction_ticks = 6

const launch_pressure = 4500
const cruising_speed = 190.0
const steepest_tilt = 0.55

// The places to fly through on the way to each coaster, which keep it clear of the furniture.
table waypoints(route: Route, coaster: Int) -> List<Point> {
  :breakfast | 1 => [point(470.0, 700.0)]
  :breakfast | 2 => [point(620.0, 600.0)]
  :breakfast | 3 => [point(450.0, 540.0), point(800.0, 450.0), point(1100.0, 380.0), point(1090.0, 120.0)]
  :teatime   | 1 => [point(800.0, 590.0), point(1060.0, 620.0), point(1130.0, 760.0), point(1450.0, 860.0)]
  :teatime   | 2 => [point(1830.0, 860.0), point(1995.0, 820.0), point(2000.0, 500.0)]
  :teatime   | 3 => [point(2000.0, 480.0), point(1960.0, 270.0)]
  :teatime   | 4 => [point(1960.0, 290.0), point(1980.0, 530.0), point(1760.0, 550.0)]
  :midnight  | 1 => [point(2030.0, 150.0), point(1985.0, 330.0), point(1990.0, 540.0), point(1760.0, 560.0)]
  :midnight  | 2 => [point(1490.0, 630.0), point(1520.0, 900.0), point(1540.0, 1170.0)]
  :midnight  | 3 => [point(1540.0, 1190.0), point(1500.0, 820.0), point(1100.0, 700.0), point(1030.0, 580.0), point(800.0, 590.0)]
  :midnight  | 4 => [point(780.0, 480.0), point(1080.0, 400.0), point(1080.0, 120.0)]
  :midnight  | 5 => [point(1080.0, 140.0), point(1070.0, 400.0), point(470.0, 400.0), point(450.0, 250.0)]
  else           => []
}

// `hop` is the coaster that it's making for, and `passed` counts the waypoints that are behind it.
pub type Pilot {
  hop: Int = 1,
  passed: Int = 0,
  is_launched: Bool = false,
  controls: Controls = Controls {},
}

pub fn Pilot.new() -> Pilot { Pilot {} }

// The keys to hold for the next tick. The coasters are taken in the route's own order.
pub fn Pilot.steer(edit self, flight: Flight) -> Controls {
  if @hop != flight.visited.size or flight.stage is :spilled(_, _) {
    self = Pilot { hop: flight.visited.size }
  }

  if flight.ticks % reaction_ticks == 0 { @controls = @decide(flight) }
  @controls
}

fn Pilot.decide(edit self, flight: Flight) -> Controls {
  coaster = flight.route.coasters().get(@hop) else return Controls {}
  (body, contents) = (flight.bottle.body, flight.bottle.contents)
  if not @is_launched {
    @is_launched = contents.pressure() >= min(contents.drink.top_pressure - 50, launch_pressure)
    return Controls { turn: waggle(flight) }
  }

  if body.is_supported() and flight.coaster_below() == @hop { return Controls {} }
  waypoint = waypoints(flight.route, @hop).get(@passed)
    else return keys_for(flight, approach(body, coaster.ground))
  if (waypoint - body.position).length() < 70.0 { @passed += 1 }
  keys_for(flight, limited((waypoint - body.position) * 1.6))
}

fn waggle(flight: Flight) -> Turn {
  if flight.ticks / 18 % 2 == 0 { :left } else { :right }
}

// The keys that bring the bottle toward a velocity. If the pressure is low, it waggles on the way.
fn keys_for(flight: Flight, wanted: Point) -> Controls {
  (bottle, body) = (flight.bottle, flight.bottle.body)
  wind = flight.route.wind_at(body.position)
  sideways = (wanted.x - body.velocity.x) * 2.0 + body.velocity.x * 0.5 - wind.x
  is_low = F64(bottle.contents.pressure()) < bottle.hover_pressure() * 1.7
  wobble = if is_low { waggle(flight).sign * 0.3 } else { 0.0 }
  tilt = (sideways / gravity).clamp(-steepest_tilt, steepest_tilt) + wobble
  Controls { turn: turn_toward(body, tilt), is_cap_open: body.velocity.y > wanted.y }
}

// The velocity that brings the bottle over a coaster, and lets it down once it's lined up.
fn approach(body: Body, ground: Point) -> Point {
  across = ground.x - body.position.x
  clearance = min(across.abs() * 0.9 - 35.0, 45.0)
  down = ground.y - standing_height - clearance - body.position.y
  limited(point(across * 1.2, down * 1.6))
}

fn limited(velocity: Point) -> Point {
  velocity.normalize_or_zero() * min(velocity.length(), cruising_speed)
}

// The bottle goes on turning for a moment after a key is let go, so this lets go early.
fn turn_toward(body: Body, tilt: F64) -> Turn {
  error = tilt - body.tilt - body.spin * 0.125
  if error > 0.07 { :right } else if error < -0.07 { :left } else { :neither }
}
