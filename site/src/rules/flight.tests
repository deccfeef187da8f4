import ./air { Draft }
import ./drinks { Drink }
import ./geometry { Point, point }
import ./layout { layout_of, like_breakfast }
import ./pilot { Pilot }
import ./routes { built_in }
import ./spots { open_spots }

const above_the_sill = point(740.0, 720.0)

// A flight whose bottle has been let go at `position`, with a little of its drink used.
pub fn dropped(position: Point, tilt: F64 = 0.0, speed: F64 = 0.0) -> Flight {
  var flight = Flight.new(:breakfast)
  _ = flight.advance(Controls { is_cap_open: true })
  flight.bottle.body = Body { position, tilt, velocity: point(0.0, speed) }
  flight
}

pub fn throw_down(edit flight: Flight, position: Point) {
  flight.bottle.body = Body { position, velocity: point(0.0, 400.0) }
}

pub fn knock_over(edit flight: Flight) {
  flight.bottle.body = Body { position: flight.bottle.body.position, tilt: 1.6 }
}

pub fn drain(edit flight: Flight) { flight.bottle.contents.spill() }

pub fn events_of(edit flight: Flight, ticks: Int, controls: Controls = Controls {}) -> List<Event> {
  var events = List<Event>()
  for _ in 0..ticks {
    if flight.advance(controls).event is some(event) { events.push(event) }
  }

  events
}

test "the clock waits for the first key" {
  var flight = Flight.new(:breakfast)
  expect events_of(edit flight, 600) == [] and flight.ticks == 0
  _ = events_of(edit flight, 30, Controls { turn: :left })
  expect events_of(edit flight, 600) == [] and flight.ticks == 630
}

test "resting upright on a coaster lands once, and pours its drink" {
  var flight = dropped(above_the_sill)
  expect events_of(edit flight, 60) == []
  expect events_of(edit flight, 600) == [:landed]
  expect flight.visited == [0, 1] and (flight.landings(), flight.landings_needed()) == (1, 3)
  expect flight.bottle.contents == Contents.fresh(:cream_soda)
}

test "lying on a coaster isn't a landing, until the bottle is picked up" {
  var flight = dropped(point(770.0, 750.0), tilt: 1.6)
  expect events_of(edit flight, 900) == [] and flight.coaster_below() == 1
  expect events_of(edit flight, 200, Controls { turn: :left }) == []
  expect events_of(edit flight, 200) == [:landed]
}

type Degrees = Int where -180 <= it <= 180

test "however it has fallen on any coaster, the bottle can be stood up again" (degrees: Degrees) {
  for route in built_in {
    for coaster in route.coasters() {
      var flight = dropped(coaster.ground - point(0.0, 76.0), tilt: F64(degrees).to_radians())
      _ = events_of(edit flight, 360)
      for _ in 0..600 {
        tilt = flight.bottle.body.tilt
        if tilt.abs() < 0.1 { break }
        _ = flight.advance(Controls { turn: if tilt > 0.0 { :left } else { :right } })
      }

      expect flight.bottle.body.tilt.abs() < 0.1 and flight.spills == 0
    }
  }
}

test "leaning on a coaster, or dribbling on it, isn't a landing" {
  var flight = dropped(above_the_sill)
  controls = each(Controls { turn: :right }, Controls { is_cap_open: true })
  _ = events_of(edit flight, 50)
  expect events_of(edit flight, 600, controls) == [] and flight.coaster_below() == 1
}

test "standing beside a coaster, or on the counter beneath one, isn't a landing" {
  var flight = dropped(each(point(810.0, 720.0), point(740.0, 920.0)))
  expect events_of(edit flight, 900) == [] and flight.bottle.body.is_at_rest()
}

// The tick of the first landing, and the last before it that didn't end upright on the sill's
// coaster.
fn landing_and_last_stir(edit flight: Flight, controls_at: fn(Int) -> Controls) -> (Int, Int) {
  var last_stir = 0
  for tick in 1..600 {
    controls = controls_at(tick)
    if flight.advance(controls).event == :landed { return (tick, last_stir) }
    body = flight.bottle.body
    is_placed = body.tilt.abs() <= 0.1 and (body.position.x - 740.0).abs() <= 62.0
    if controls.is_cap_open or not is_placed or not body.is_at_rest() { last_stir = tick }
  }

  panic("it never landed")
}

test "a bottle that creeps onto a coaster's edge has to rest for the whole 48 ticks on it" {
  var flight = dropped(point(768.711330997113, 726.9699984383692), tilt: -0.46812911157817705)
  flight.bottle.body.velocity.x = -31.26413082766498
  (landing, last_stir) = landing_and_last_stir(edit flight, _ => Controls {})
  expect landing - last_stir == 48 and flight.resting_ticks > 48
}

test "one tick of the cap or of a tilt key starts the wait for a landing again" {
  stir = each(Controls { is_cap_open: true }, Controls { turn: :left })
  var flight = dropped(above_the_sill)
  while flight.stay?.ticks != 47 { expect flight.advance(Controls {}).event is none }
  (landing, last_stir) =
    landing_and_last_stir(edit flight, tick => if tick == 1 { stir } else { Controls {} })
  expect last_stir >= 1 and landing - last_stir == 48
}

test "coming back to a coaster refills the bottle, but doesn't count again" {
  var flight = dropped(point(430.0, 920.0))
  expect events_of(edit flight, 600) == [:refilled]
  expect flight.landings() == 0 and flight.bottle.contents.is_full()
}

test "resting on the coaster doesn't take away the pressure that was shaken up there" {
  var flight = Flight.new(:breakfast)
  for _ in 0..10 {
    _ = events_of(edit flight, 18, Controls { turn: :left })
    _ = events_of(edit flight, 18, Controls { turn: :right })
  }

  expect events_of(edit flight, 600) == [] and flight.bottle.contents.pressure() == 4000
}

test "a hard landing bursts the bottle, and a new one is set out on the last coaster" {
  var flight = dropped(above_the_sill)
  _ = events_of(edit flight, 300)
  throw_down(edit flight, point(185.0, 600.0))
  expect events_of(edit flight, 30) == [:burst(400_000)] and flight.bottle.contents.total() == 0
  expect events_of(edit flight, 600) == [:replaced]
  expect (flight.spills, flight.landings()) == (1, 1)
  expect flight.bottle.body.position.x.is_near(740.0, 1.0)
  expect flight.bottle.contents == Contents.fresh(:cream_soda)
}

test "a landing just under the bursting speed is survived" {
  var flight = dropped(above_the_sill, speed: 285.0)
  expect events_of(edit flight, 600) == [:landed]
}

test "a wall or a ceiling bursts the bottle at the same speed as the floor does" {
  (position, toward) = each(
    (point(44.0, 500.0), point(-1.0, 0.0)),
    (point(2046.0, 820.0), point(1.0, 0.0)),
    (point(450.0, 59.0), point(0.0, -1.0)),
    (point(1540.0, 1226.0), point(0.0, 1.0)),
  )

  speed = each(290.0, 315.0)
  var flight = dropped(position)
  flight.bottle.body.velocity = toward * speed
  _ = events_of(edit flight, 4)
  expect flight.spills == if speed > 300.0 { 1 } else { 0 }
  expect flight.bottle.body.velocity.dot(toward) < 150.0
}

test "a bottle that brushes the counter's side as it falls still bursts on the floor" {
  var flight = dropped(point(1462.0, 1200.0), speed: 400.0)
  expect events_of(edit flight, 30) is [:burst(_)] and flight.spills == 1
  expect flight.bottle.body.position.y > 1220.0
}

test "an upright skid stops on its tacky feet, and can land, at twice the bursting speed" {
  var flight = dropped(point(720.0, 737.0), speed: 50.0)
  flight.bottle.body.velocity.x = 600.0
  expect events_of(edit flight, 600) == [:landed] and flight.spills == 0
}

test "a dry bottle is given up after it has lain still, unless it's on a coaster" {
  var stranded = dropped(point(1000.0, 920.0)), saved = dropped(above_the_sill)
  drain(edit stranded)
  drain(edit saved)
  expect events_of(edit stranded, 900) == [:ran_flat, :replaced] and stranded.spills == 1
  expect events_of(edit saved, 900) == [:landed] and saved.spills == 0
}

test "a dry bottle is given up 300 ticks after it was last stirred" {
  var flight = dropped(point(1000.0, 920.0))
  drain(edit flight)
  expect events_of(edit flight, 250) == []
  _ = flight.advance(Controls { is_cap_open: true })
  expect events_of(edit flight, 299) == [] and events_of(edit flight, 1) == [:ran_flat]
}

test "giving up twice is one spill, and giving up before the start is none" {
  var flight = dropped(above_the_sill), unstarted = Flight.new(:breakfast)
  flight.abandon(:gave_up)
  flight.abandon(:gave_up)
  unstarted.abandon(:gave_up)
  expect (flight.spills, unstarted.spills) == (1, 0)
  expect events_of(edit flight, 600) == [:replaced] and flight.landings() == 0
}

test "the coasters can be visited in any order, and the last one stops the clock" {
  var flight = dropped(above_the_sill)
  for position in [point(835.0, 160.0), above_the_sill, point(185.0, 600.0)] {
    flight.bottle.body = Body { position }
    expect events_of(edit flight, 300) == [:landed]
  }

  ticks = flight.ticks
  expect flight.stage == :finished and flight.visited == [0, 3, 1, 2]
  expect events_of(edit flight, 100, Controls { turn: :left }) == [] and flight.ticks == ticks
}

test "the route's draft blows the bottle off course" {
  route = each(Route.breakfast, Route.midnight)
  var flight = Flight.new(route)
  _ = flight.advance(Controls { turn: :left })
  flight.bottle = Bottle {
    ..Bottle.fresh(:lemonade, point(0.0, 0.0)),
    body: Body { position: point(750.0, 450.0) },
  }

  _ = events_of(edit flight, 120)

  // A push of 90 for a second would carry it 45, if there were no drag.
  drift = flight.bottle.body.position.x - 750.0
  if route == :midnight { expect 35.0 < drift < 45.0 } else { expect drift == 0.0 }
}

test "the keys that finish Breakfast finish the same coasters, laid out, on the same tick" {
  var breakfast = Flight.new(:breakfast)
  var mine = Flight.new(:mine(like_breakfast()))
  var pilot = Pilot()
  while breakfast.stage != :finished {
    controls = pilot.steer(breakfast)
    expect mine.advance(controls) == breakfast.advance(controls) and mine.bottle == breakfast.bottle
  }

  expect mine.stage == :finished and mine.ticks == breakfast.ticks and mine.ticks / 12 == 266
}

test "after a spill on a layout, a full lemonade is set out on its coaster" {
  var flight = Flight.new(:mine(layout_of([(:lemonade, 1500, 1290), (:limeade, 1700, 1290)])))
  _ = events_of(edit flight, 60, Controls { turn: :left, is_cap_open: true })
  flight.abandon(:gave_up)
  expect events_of(edit flight, 170) == [:replaced]
  expect flight.bottle == Bottle.fresh(:lemonade, point(1500.0, 1290.0))
}

test "a layout's steam lifts the bottle just as Teatime's does" {
  var layout = layout_of([(:lemonade, 1500, 1290), (:limeade, 1700, 1290)])
  still = Route.mine(layout)
  layout.switch(:steam, true)
  heights = [Route.teatime, :mine(layout), still].map(route => {
    var flight = Flight.new(route)
    _ = flight.advance(Controls { turn: :left })
    flight.bottle.body = Body { position: point(1275.0, 680.0) }
    _ = events_of(edit flight, 100)
    flight.bottle.body.position.y
  })

  expect heights[1] == heights[0] and heights[1] < heights[2] - 40.0
}

test "a bottle can start, be waggled and land at every allowed place, whatever the air" {
  set_time_limit(120s)
  for spot in open_spots() {
    far = if spot.y == 1290 { (Drink.limeade, 900, 1000) } else { (Drink.limeade, 1500, 1290) }
    var layout = layout_of([(:lemonade, spot.x, spot.y), far])
    for draft in Draft.all { layout.switch(draft, true) }
    var flight = Flight.new(:mine(layout))
    for i in 0..8 {
      expect events_of(edit flight, 18, Controls { turn: if i % 2 == 0 { :left } else { :right } })
        == []
    }

    _ = events_of(edit flight, 6, Controls { is_cap_open: true })
    expect events_of(edit flight, 300) == [:refilled]
  }
}
