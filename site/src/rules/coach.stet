// The one line of advice that's most use to the player now.
import ./drinks { Drink }
import ./flight { Flight, Mishap }

// At the pressure that just hovers, the bottle can't climb, so the coach asks for some more.
const pressure_margin = 1.3

pub fn advice(flight: Flight, is_cap_open: Bool, is_touch: Bool = false) -> Text {
  match flight.stage {
    :ready => "Waggle ← and → to shake up some pressure."
    :flying => in_flight(flight, is_cap_open, is_touch)
    :spilled(mishap, _) =>
      "{lament(mishap)} A new bottle is coming to {flight.home_coaster().place}."
    :finished => ""
  }
}

fn in_flight(flight: Flight, is_cap_open: Bool, is_touch: Bool) -> Text {
  (bottle, body) = (flight.bottle, flight.bottle.body)
  is_weak = F64(bottle.contents.pressure()) < bottle.hover_pressure() * pressure_margin
  is_on_coaster = body.is_supported() and flight.coaster_below() is not none
  if flight.coaster_pouring() is not none {
    if is_cap_open { "Shut the cap to be refilled." } else { "Hold still…" }
  } else if bottle.is_spent() and not is_on_coaster {
    "There's nothing left to fly on. {if is_touch { "Pause for" } else { "R brings" }} a new bottle."
  } else if is_cap_open and bottle.phase_at_nozzle() == :gas {
    "Only gas! The drink has to lie against the nozzle."
  } else if body.is_supported() and body.is_toppled() {
    "Only upright counts. Hold {if body.tilt > 0.0 { "←" } else { "→" }} to stand up."
  } else if is_weak and bottle.contents.is_full() and is_on_coaster {
    "{character(bottle.contents.drink)} Waggle ← and → for pressure."
  } else if is_weak and bottle.contents.pressure() < bottle.contents.reachable_pressure() {
    "The pressure is low. Waggle!"
  } else if body.is_supported() {
    "{if is_touch { "Now lift the cap" } else { "Lift the cap with Space" }}. Short bursts are best."
  } else if flight.landings() == 0 {
    "Come down gently on a bubbling coaster."
  } else {
    ""
  }
}

table lament(mishap: Mishap) -> Str {
  :burst    => "Splat! That was too fast."
  :ran_flat => "Gone flat."
  :gave_up  => "Down the sink."
}

table character(drink: Drink) -> Str {
  :lemonade       => "Lemonade is honest and steady."
  :cherryade      => "Cherryade froths at a touch."
  :ginger_beer    => "Ginger beer kicks hard."
  :cream_soda     => "Cream soda is calm, and slow to fizz."
  :limeade        => "Limeade is nearly flat, so don't dawdle."
  :blue_raspberry => "Blue raspberry never stops sloshing."
}
