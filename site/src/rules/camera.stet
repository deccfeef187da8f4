// Which part of the kitchen is on the screen.
import ./flight { Flight }
import ./geometry { Point, point }
import ./kitchen

// A close-up shows about this much of the kitchen, unless that would make the bottle too small.
const close_area = 1400.0 * 760.0
const smallest_close_scale = 0.6

// From afar, there's this much room round the kitchen for a frame.
const margin = 50.0

// `closeness` is 0 when the whole kitchen shows, and 1 in a close-up of `focus`.
pub data Camera { focus: Point, closeness: F64 }

// A place in the kitchen is drawn at `place * scale + offset`.
pub data Framing { scale: F64, offset: Point, screen: Point }

pub const whole_kitchen = Camera { focus: point(0.0, 0.0), closeness: 0.0 }

// The camera looks a little ahead of the bottle. Before and after a flight it shows the whole room.
pub fn Camera.following(flight: Flight) -> Camera {
  body = flight.bottle.body
  is_close = flight.stage is not (:ready | :finished)
  Camera { focus: body.position + body.velocity * 0.5, closeness: if is_close { 1.0 } else { 0.0 } }
}

pub fn Camera.ease_toward(edit self, wanted: Camera, seconds: F64) {
  @focus = @focus.mix(wanted.focus, 1.0 - (-4.0 * seconds).exp())
  @closeness += (wanted.closeness - @closeness) * (1.0 - (-2.5 * seconds).exp())
}

pub fn Camera.framing(self, screen: Point) -> Framing {
  (across, down) = (screen.x / kitchen.width, screen.y / kitchen.height)
  far = min(screen.x / (kitchen.width + 2.0 * margin), screen.y / (kitchen.height + 2.0 * margin))
  close =
    max(max(across, down), max((screen.x * screen.y / close_area).sqrt(), smallest_close_scale))
  scale = far + (close - far) * @closeness
  offset = point(
    offset_along(screen.x, kitchen.width * scale, @focus.x * scale),
    offset_along(screen.y, kitchen.height * scale, @focus.y * scale),
  )

  Framing { scale, offset, screen }
}

// Centers the focus, but never looks past a wall if there's enough kitchen to fill the screen.
fn offset_along(screen: F64, picture: F64, focus: F64) -> F64 {
  if picture <= screen { return (screen - picture) / 2.0 }
  (screen / 2.0 - focus).clamp(screen - picture, 0.0)
}

pub fn Framing.on_screen(self, place: Point) -> Point { place * @scale + @offset }
pub fn Framing.in_kitchen(self, pixel: Point) -> Point { (pixel - @offset) / @scale }
