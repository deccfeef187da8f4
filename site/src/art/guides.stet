// What the editor draws in the kitchen.
import browser
import ../rules/spots { Spot, grid }
import ./sketch { Pen, ink, line }

const green = "#3ddc84"

pub data Guides { allowed: List<Spot> = [] }

// Neighboring spots are joined into strips. `pixel` is how many units one of the screen's pixels
// covers, so that they can be seen on a phone too.
pub fn Guides.draw_allowed(self, pen: Pen, pixel: F64) {
  var strips = ""
  for i, spot in @allowed {
    is_joined = i > 0 and @allowed[i - 1] == Spot { x: spot.x - grid, y: spot.y }
    strips.add(if is_joined { "H{spot.x}" } else { "M{spot.x} {spot.y}h0" })
  }

  width = max(18.0, 5.0 * pixel)
  line(pen, strips, ink, width + max(6.0, 2.0 * pixel))
  line(pen, strips, green, width)
}
