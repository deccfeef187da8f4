// The mint, in whole flights.
import ./bottle { Controls, Turn }
import ./contents { Contents }
import ./flight { Flight, drain, dropped, events_of, throw_down }
import ./geometry { point }
import ./layout { like_breakfast }
import ./pilot { Pilot }
import ./readouts
import ./routes { Route, built_in }
import ./scores { Records, Score }

fn piloted(route: Route, ticks: Int) -> Flight {
  var flight = Flight.new(route), pilot = Pilot()
  for _ in 0..ticks { _ = flight.advance(pilot.steer(flight)) }
  flight
}

// The millibars, the drink and the fizz that's left.
fn gauges(flight: Flight) -> (Int, Text, Text) {
  contents = flight.bottle.contents
  fizz = readouts.percent(contents.dissolved, Contents.fresh(contents.drink).dissolved)
  (contents.pressure(), readouts.milliliters(contents.liquid), fizz)
}

test "in the air, the mint adds exactly a bar, and the bottle goes on as it would have" {
  var plain = piloted(:teatime, 1200)
  expect gauges(plain) == (2899, "262 ml", "36%") and not plain.bottle.body.is_supported()
  var minted = copy plain
  minted.drop_mint()
  expect gauges(minted).0 == 3899 and not minted.has_mint
  expect minted.advance(Controls {}) == plain.advance(Controls {})
  expect 3850 <= gauges(minted).0 < 3950 and gauges(minted).1 == "262 ml"
  expect minted.bottle.body == plain.bottle.body and minted.bottle.slosh == plain.bottle.slosh
}

test "the mint stops at the end of the gauge" {
  var flight = piloted(:breakfast, 600)
  expect gauges(flight) == (3389, "327 ml", "53%")
  flight.drop_mint()
  _ = flight.advance(Controls {})
  expect gauges(flight) == (4000, "327 ml", "46%")
}

test "neither a new bottle nor a refill brings the mint back" {
  var flight = piloted(:breakfast, 755)
  flight.drop_mint()
  expect events_of(edit flight, 120) == [] and gauges(flight) == (1300, "400 ml", "95%")
  flight.abandon(:gave_up)
  expect events_of(edit flight, 170) == [:replaced]
  flight.drop_mint()
  expect gauges(flight).0 == 300 and not flight.has_mint

  _ = events_of(edit flight, 6, Controls { is_cap_open: true })
  expect events_of(edit flight, 120) == [:refilled]
  flight.drop_mint()
  expect gauges(flight).0 == 300 and not flight.has_mint
}

test "the mint works any way up" {
  var flight = dropped(point(1000.0, 600.0), tilt: each(0.0, 1.6, -1.6, 3.1))
  before = gauges(flight).0
  flight.drop_mint()
  expect gauges(flight).0 == before + 1000
}

test "the mint is used even if the gauge was full, or the bottle empty" {
  var flight = Flight.new(:breakfast), pilot = Pilot()
  while gauges(flight).0 < 4000 { _ = flight.advance(pilot.steer(flight)) }
  if each(false, true) { drain(edit flight) }
  before = copy flight.bottle
  flight.drop_mint()
  expect flight.bottle == before and not flight.has_mint
}

test "before the start, after a burst and after the finish, the mint is kept" {
  var burst = dropped(point(740.0, 720.0))
  throw_down(edit burst, point(185.0, 600.0))
  expect events_of(edit burst, 30) is [:burst(_)]
  var plain = each(Flight.new(:breakfast), burst, piloted(:breakfast, 3202))
  var pressed = copy plain
  pressed.drop_mint()
  for _ in 0..300 {
    expect pressed.advance(Controls { turn: :left }) == plain.advance(Controls { turn: :left })
  }

  expect pressed.has_mint and pressed.bottle == plain.bottle
}

test "a flight that used the mint earns every lemon, and its record" {
  var flight = piloted(:breakfast, 3201), records = Records {}
  flight.drop_mint()
  expect events_of(edit flight, 1) == [:landed] and not flight.has_mint
  _ = records.add(Score.of(flight) else panic("the flight is finished"))
  expect records.best_for(:breakfast) is some(best) and (best.ticks, best.lemons) == (3202, 3)
}

test "with no mint dropped, the autopilot lands on the ticks that it always did" {
  (route, finish) = each((Route.breakfast, 3202), (Route.teatime, 4416), (Route.midnight, 6987))
  var flight = Flight.new(route), pilot = Pilot(), landings = List<Int>()
  for _ in 0..finish {
    if flight.advance(pilot.steer(flight)).event == :landed { landings.push(flight.ticks) }
    expect flight.has_mint
  }

  expect flight.stage == :finished and landings.last() == finish
  if route == :breakfast { expect landings == [755, 1761, 3202] }
}

type Ticks = Int where 1 <= it <= 200
type Move = hold(Turn, Bool, Ticks) | drop_mint | give_up

test "whatever is pressed on any route, only the first drop in flight does anything" (
  moves: List<Move>,
) {
  set_time_limit(120s)
  route = each(built_in + [Route.mine(like_breakfast()), Route.shared(like_breakfast())])
  var flight = Flight.new(route), is_used = false
  for move in moves {
    match move {
      :hold(turn, is_cap_open, ticks) =>
        _ = events_of(edit flight, ticks, Controls { turn, is_cap_open })
      :give_up => flight.abandon(:gave_up)
      :drop_mint => {
        before = copy flight.bottle
        flight.drop_mint()
        if is_used or flight.stage != :flying {
          expect flight.bottle == before
        } else {
          wanted = min(before.contents.pressure() + 1000, before.contents.reachable_pressure())
          expect wanted - 1 <= gauges(flight).0 <= wanted
          is_used = true
        }
      }
    }

    expect flight.has_mint == not is_used
  }
}
