// The bottle, with its straw legs, its cap and the drink inside.
import browser
import ../rules/body { foot_spread, standing_height }
import ../rules/bottle { Bottle }
import ../rules/geometry { point, turned }
import ../rules/shape
import ./colors { color_of, shade_of }
import ./sketch { Pen, at, box, circle, dot, fill, ink, inked, line, paper, scatter }

const glass = "M" + shape.outline.map(corner => "{corner.x} {corner.y}").join("L") + "z"
const red = "#e8453c"

pub fn draw(pen: Pen, bottle: Bottle, is_cap_open: Bool, seconds: F64) {
  at(pen, bottle.body.position, () => {
    pen.rotate(bottle.body.tilt)
    legs(pen)
    fill(pen, glass, "#f4fdffb8")
    if bottle.contents.liquid > 0 { liquid(pen, bottle, seconds) }
    line(pen, "M-17 -44v16M-17 -2v12", "#ffffffb0", 4.0)
    line(pen, glass, ink, 3.0)
    eyes(pen, bottle)
    cap(pen, is_cap_open)
  })
}

fn legs(pen: Pen) {
  foot = standing_height - 4.0
  straws = "M-22 10L-31 32L{-foot_spread} {foot}M22 10L31 32L{foot_spread} {foot}"
  line(pen, straws, ink, 9.0)
  line(pen, straws, paper, 5.0)
  pen.set_line_dash([2.0, 11.0])
  line(pen, straws, red, 5.0)
  pen.set_line_dash(List<F64>())
}

// The pen is turned so that the liquid's surface is level, and cut off at the glass.
fn liquid(pen: Pen, bottle: Bottle, seconds: F64) {
  contents = bottle.contents
  surface = shape.surface_depth(contents.liquid, bottle.slant())
  pen.save()
  pen.clip(Path2D(glass))
  pen.rotate(bottle.slant())
  fill(pen, box(-70.0, surface, 140.0, 140.0), color_of(contents.drink))
  line(pen, "M-70 {surface + 1.0}h140", shade_of(contents.drink), 2.0)

  // There's a bubble for each 60,000 units of dissolved gas, so a flat drink looks flat.
  for i in 0..contents.dissolved / 60_000 {
    rise = (scatter(i) + seconds * (0.3 + scatter(i + 40) * 0.5)).floor_mod(1.0)
    place = point(scatter(i + 80) * 76.0 - 38.0, 55.0 - rise * 110.0)
    if place.y > surface + 2.0 { dot(pen, place, 1.0 + scatter(i + 9) * 1.4, "#ffffffb0") }
  }

  foam = if contents.dissolved > 0 { F64(bottle.slosh.effort()) / 100.0 } else { 0.0 }
  for i in 0..16 {
    size = foam * (5.0 + 2.5 * (seconds * 14.0 + F64(i * i)).sin())
    dot(pen, point(F64(i) * 8.0 - 60.0, surface - size / 2.0), size, paper)
  }

  pen.restore()
}

// They're googly eyes, so they swing with the drink. They also show which way up the bottle is.
fn eyes(pen: Pen, bottle: Bottle) {
  glance = turned(point(0.0, 3.0), bottle.slant() + bottle.slosh.angle)
  for x in [-9.0, 9.0] {
    dot(pen, point(x, -16.0), 9.0, ink)
    dot(pen, point(x, -16.0), 7.2, "#fff")
    dot(pen, point(x, -16.0) + glance, 3.6, ink)
  }
}

fn cap(pen: Pen, is_open: Bool) {
  at(pen, shape.nozzle + point(-10.0, 0.0), () => {
    if is_open { pen.rotate(1.7) }
    fill(pen, box(0.0, 0.0, 20.0, 9.0, radius: 2.0), red)
    line(pen, box(0.0, 0.0, 20.0, 9.0, radius: 2.0), ink, 2.5)
  })
}
