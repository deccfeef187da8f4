// Flying by keys.
import test_tabs { BrowserTab, wait }
import ../rules/bottle { Controls }
import ../rules/flight { Flight }
import ../rules/pilot { Pilot, reaction_ticks }
import ../rules/world { World }

pub fn hold(tab: BrowserTab, key: Str, time: Duration) {
  tab.key_down(key)
  wait(time)
  tab.key_up(key)
}

pub fn waggle(tab: BrowserTab, times: Int) {
  for _ in 0..times {
    hold(tab, "left", 150ms)
    hold(tab, "right", 150ms)
  }
}

// Hops a little way up from the first coaster, and comes down fallen to the right.
pub fn topple(tab: BrowserTab) {
  waggle(tab, 8)
  wait(1s)
  tab.key_down("space")
  wait(200ms)
  tab.key_down("right")
  wait(150ms)
  tab.key_up("space")
  wait(500ms)
  tab.key_up("right")
}

// Presses and lets go of whichever keys differ.
pub fn change_keys(tab: BrowserTab, from: Controls, to: Controls) {
  for (key, was_down, is_down) in [
    ("left", from.turn == :left, to.turn == :left),
    ("right", from.turn == :right, to.turn == :right),
    ("up", from.is_cap_open, to.is_cap_open),
  ] {
    if is_down and not was_down { tab.key_down(key) }
    if was_down and not is_down { tab.key_up(key) }
  }
}

// Flies the page by its keys, as the autopilot flies a world of its own, and returns that world.
// The two have to start out the same.
pub fn fly_to_the_end(tab: BrowserTab, take world: World) -> World {
  fly_until(tab, world, flight => flight.stage == :finished)
}

// The same, up to the first frame that ends with `is_done`. Then it lets go of the keys.
pub fn fly_until(tab: BrowserTab, take world: World, is_done: fn(Flight) -> Bool) -> World {
  var pilot = Pilot(), held = Controls {}, frames = 0
  while not is_done(world.flight) {
    controls = pilot.steer(world.flight)
    if controls != held {
      wait(50ms * replace(edit frames, 0))
      change_keys(tab, held, controls)
      held = controls
    }

    for _ in 0..reaction_ticks { _ = world.advance(controls) }
    frames += 1
  }

  wait(50ms * frames)
  change_keys(tab, held, Controls {})
  world
}
