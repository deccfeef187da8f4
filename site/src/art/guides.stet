// What the editor draws in the kitchen.
import browser
import ../rules/geometry { Point }
import ../rules/spots { Spot, grid }
import ./sketch { Pen, ink, line, paper }

const green = "#3ddc84"

pub data Guides { allowed: List<Spot> = [], cross: Point? = none }

// Neighboring spots are joined into strips. `pixel` is how many units one of the screen's pixels
// covers, so that they can be seen on a phone too.
pub fn Guides.draw_allowed(self, pen: Pen, pixel: F64) {
  var strips = ""
  for i, spot in @allowed {
    is_joined = i > 0 and @allowed[i - 1] == Spot { x: spot.x - grid, y: spot.y }
    strips.add(if is_joined { "H{spot.x}" } else { "M{spot.x} {spot.y}h0" })
  }

  width = max(18.0, 5.0 * pixel)
  line(pen, strips, ink, width + max(6.0, 2.0 * pixel))
  line(pen, strips, green, width)
}

pub fn Guides.draw_cross(self, pen: Pen, pixel: F64) {
  middle = @cross else return
  arm = 12.0 * pixel
  shape = "M{middle.x - arm} {middle.y}h{2.0 * arm}M{middle.x} {middle.y - arm}v{2.0 * arm}"
  line(pen, shape, paper, 7.0 * pixel)
  line(pen, shape, ink, 3.0 * pixel)
}
