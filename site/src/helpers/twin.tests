// A game on the page, with a world of the test's own that's given the same keys. The twin says
// what's true, and where to look for it on the canvas.
import test_tabs { BrowserTab, wait }
import ../rules/bottle { Bottle, Controls }
import ../rules/camera { Camera }
import ../rules/geometry { Point, point }
import ../rules/readouts
import ../rules/world { World }
import ./colors { Color, color_in }
import ./flying { change_keys }
import ./readings { reading }
import ./tabs { open_at_life_size }

pub type Twin {
  pub readonly tab: BrowserTab,
  pub readonly world: World,
  camera: Camera,
  held: Controls = Controls {},
}

// This starts the clock, and waits until the camera has come close.
pub fn Twin.new() -> Twin {
  world = World.new(:breakfast)
  camera = Camera { focus: world.flight.bottle.body.position, closeness: 0.0 }
  var twin = Twin { tab: open_at_life_size(), world, camera }
  twin.hold(Controls { turn: :left }, 1)
  twin.hold(Controls {}, 40)
  twin
}

pub fn Twin.bottle(self) -> read Bottle { @world.flight.bottle }

// Holds the keys for so many frames, each of six ticks.
pub fn Twin.hold(edit self, controls: Controls, frames: Int) {
  change_keys(@tab, @held, controls)
  @held = controls
  wait(50ms * frames)
  for _ in 0..frames {
    for _ in 0..6 { _ = @world.advance(controls) }
    @camera.ease_toward(Camera.following(@world.flight), 0.05)
  }
}

pub fn Twin.is_in_step(self) -> Bool {
  reading(@tab, "Time") == readouts.clock(@world.flight.ticks)
    and reading(@tab, "Pressure") == readouts.bars(@bottle().contents.pressure())
    and reading(@tab, "Lemonade") == readouts.milliliters(@bottle().contents.liquid)
}

// The color at a place in the kitchen.
pub fn Twin.color_at(self, place: Point) -> Color {
  color_in(@tab, @camera.framing(point(1400.0, 760.0)), place)
}

// The color at a part of the bottle, which turns with it.
pub fn Twin.color_on_bottle(self, part: Point) -> Color { @color_at(@bottle().body.place_of(part)) }
