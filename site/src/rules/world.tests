import ./bottle { Turn }
import ./drinks { Drink }
import ./flight { dropped, events_of, throw_down }
import ./geometry { point }
import ./kitchen
import ./layout { Edit, flyable }
import ./pilot { Pilot }
import ./routes { built_in }

type Meal = Int where 0 <= it <= 2
type Ticks = Int where 1 <= it <= 90

pub fn world_of(flight: Flight, is_cap_open: Bool = false) -> World {
  World { flight, is_cap_open }
}

fn primed(route: Route) -> World {
  var world = World.new(route)
  for tick in 0..300 {
    _ = world.advance(Controls { turn: if tick / 15 % 2 == 0 { :left } else { :right } })
  }

  world
}

test "whatever keys are mashed, the drink that leaves the bottle is the drink on the kitchen" (
  meal: Meal?,
  edits: List<Edit>,
  presses: List<(Turn, Bool, Ticks)>,
) {
  set_time_limit(120s)
  route = if meal is some(index) { built_in[index] } else { Route.mine(flyable(edits)) }
  var world = primed(route), lost = 0, painted = 0
  for (turn, is_cap_open, ticks) in presses {
    for _ in 0..ticks {
      (before, old_stains) = (world.flight.bottle.contents.liquid, world.stains.size)
      report = world.advance(Controls { turn, is_cap_open })
      is_refill = report.event is some(:landed | :refilled | :replaced)
      if not is_refill { lost += before - world.flight.bottle.contents.liquid }
      painted += world.stains[old_stains..].sum(stain => stain.liquid)
      expect painted + world.spray.drops.sum(drop => drop.liquid) == lost
      expect not kitchen.is_solid(world.flight.bottle.body.position)
    }
  }

  expect world.spray.stuck == painted
}

test "holding the cap open until the pressure gives out bursts the bottle, and all its drink is on the kitchen" {
  var world = primed(:breakfast)
  while world.flight.spills == 0 and world.age < 2000 {
    _ = world.advance(Controls { is_cap_open: true })
  }

  for _ in 0..100 { _ = world.advance(Controls {}) }
  expect world.flight.spills == 1 and world.spray.stuck == 400_000
}

test "a bottle that's been given up lets nothing out, so its cap isn't drawn lifted" {
  var world = primed(:breakfast)
  expect world.advance(Controls { is_cap_open: true }).jet.liquid > 0 and world.is_cap_open
  world.give_up()
  expect world.advance(Controls { is_cap_open: true }).jet.total() == 0 and not world.is_cap_open
}

test "a whole route leaves as much of each drink on the kitchen as was sprayed of it" {
  var world = World.new(:breakfast), pilot = Pilot(), sprayed = Map<Drink, Int>()
  while world.flight.stage != :finished {
    drink = world.flight.bottle.contents.drink
    sprayed.get_or_insert(drink, 0) += world.advance(pilot.steer(world.flight)).jet.liquid
  }

  for _ in 0..50 { _ = world.advance(Controls {}) }
  expect sprayed.keys() == [:lemonade, :cream_soda, :cherryade] and world.spray.drops.is_empty()
  for drink, liquid in sprayed {
    expect liquid > 50_000
    expect world.stains.filter(stain => stain.drink == drink).sum(stain => stain.liquid) == liquid
  }
}

test "a burst stains the kitchen round the crash, with the drink that the bottle held" {
  var flight = dropped(point(740.0, 720.0))
  expect events_of(edit flight, 300) == [:landed]
  crash = point(1560.0, 1220.0)
  throw_down(edit flight, crash)
  var world = world_of(flight)
  for _ in 0..100 { _ = world.advance(Controls {}) }
  expect world.stains.sum(stain => stain.liquid) == 400_000
  for stain in world.stains {
    expect stain.drink == :cream_soda and (stain.position - crash).length() < 320.0
  }
}
