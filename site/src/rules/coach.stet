// The one line of advice that's most use to the player now.
import ./drinks { Drink }
import ./flight { Mishap }
import ./past { has_been_down }
import ./world { World }

// At the pressure that just hovers, the bottle can't climb, so the coach asks for some more.
const pressure_margin = 1.3

// A sigh can be over in a blink, so its explanation stays up for long enough to read.
const reading_ticks = 150

// A bottle that has been down for this long may be wedged.
const stuck_ticks = 360

pub fn advice(world: World, is_touch: Bool = false) -> Text {
  spec is_long_down = world.flight.stage == :flying and has_been_down(world.flight.past, 360)
  spec has_just_sighed = world.last_sigh is some(then) and world.age - then < 150

  // A bottle that has lain fallen for 3 seconds is offered a new one, until it's up or spilled.
  claim if is_long_down and not has_just_sighed { result.ends_with(" a new bottle.") }

  // No other is called stuck.
  claim if result.starts_with("Stuck?") { is_long_down }

  flight = world.flight
  match flight.stage {
    :ready => "Waggle ← and → to shake up some pressure."
    :flying => in_flight(world, is_touch)
    :spilled(mishap, _) =>
      "{lament(mishap)} A new bottle is coming to {flight.home_coaster().place}."
    :finished => ""
  }
}

fn in_flight(world: World, is_touch: Bool) -> Text {
  (flight, bottle, body) = (world.flight, world.flight.bottle, world.flight.bottle.body)
  is_weak = F64(bottle.contents.pressure()) < bottle.hover_pressure() * pressure_margin
  is_on_coaster = body.is_supported() and flight.coaster_below() is not none
  righting_key = if body.tilt > 0.0 { "←" } else { "→" }
  if flight.coaster_pouring() is not none {
    if world.is_cap_open { "Shut the cap to be refilled." } else { "Hold still…" }
  } else if bottle.is_spent() and not is_on_coaster {
    "There's nothing left to fly on. {if is_touch { "Pause for" } else { "R brings" }} a new bottle."
  } else if world.last_sigh is some(then) and world.age - then < reading_ticks {
    "Only gas! The drink has to lie against the nozzle."
  } else if flight.fallen_ticks is some(ticks) and ticks >= stuck_ticks {
    way_out = if is_touch { "pause" } else { "press R" }
    "Stuck? Hold {righting_key} to stand up, or {way_out} for a new bottle."
  } else if body.is_supported() and body.is_toppled() {
    "Only upright counts. Hold {righting_key} to stand up."
  } else if is_weak and bottle.contents.is_full() and is_on_coaster {
    "{character(bottle.contents.drink)} Waggle ← and → for pressure."
  } else if is_weak and bottle.contents.pressure() < bottle.contents.reachable_pressure() {
    "The pressure is low. Waggle!"
  } else if body.is_supported() {
    "{if is_touch { "Now lift the cap" } else { "Lift the cap with Space" }}. Short bursts are best."
  } else if flight.landings() == 0 {
    "Come down gently on a bubbling coaster."
  } else {
    ""
  }
}

table lament(mishap: Mishap) -> Str {
  :burst    => "Splat! That was too fast."
  :ran_flat => "Gone flat."
  :gave_up  => "Down the sink."
}

table character(drink: Drink) -> Str {
  :lemonade       => "Lemonade is honest and steady."
  :cherryade      => "Cherryade froths at a touch."
  :ginger_beer    => "Ginger beer kicks hard."
  :cream_soda     => "Cream soda is calm, and slow to fizz."
  :limeade        => "Limeade is nearly flat, so don't dawdle."
  :blue_raspberry => "Blue raspberry never stops sloshing."
}
