// The coasters, and the signs that lead to the ones still to visit.
import browser
import math { pi }
import ../rules/camera { Framing }
import ../rules/flight { Flight }
import ../rules/geometry { Point, point, rect }
import ../rules/routes { Coaster, Route, coaster_radius }
import ./colors { color_of, shade_of }
import ./sketch {
  Pen, at, box, circle, dot, fill, ink, inked, label, outline, oval, paper, scatter,
}

pub fn draw(pen: Pen, route: Route, visited: [Int], seconds: F64) {
  for index, coaster in route.coasters() {
    at(pen, coaster.ground, () => {
      is_visited = visited.has(index)
      if not is_visited { bubbles(pen, coaster, seconds) }
      mat(pen, coaster)
      if is_visited { tick_mark(pen) } else { name_tag(pen, coaster) }
    })
  }
}

fn mat(pen: Pen, coaster: Coaster) {
  inked(pen, oval(0.0, -1.0, coaster_radius + 4.0, 10.0), paper)
  fill(pen, oval(0.0, -2.0, coaster_radius - 5.0, 5.5), color_of(coaster.drink))
}

// A livelier drink sends its bubbles up faster.
fn bubbles(pen: Pen, coaster: Coaster, seconds: F64) {
  speed = 0.15 + F64(coaster.drink.liveliness) / 120.0
  for i in 0..14 {
    rise = (scatter(i) + seconds * speed).floor_mod(1.0)
    place = point((scatter(i + 20) - 0.5) * 100.0 + (rise * 9.0).sin() * 3.0, -8.0 - rise * 110.0)
    pen.global_alpha = 1.0 - rise * rise
    dot(pen, place, 4.5 + scatter(i + 40) * 4.0, shade_of(coaster.drink))
    dot(pen, place, 2.5 + scatter(i + 40) * 4.0, color_of(coaster.drink))
  }

  pen.global_alpha = 1
}

fn name_tag(pen: Pen, coaster: Coaster) {
  width = F64(coaster.drink.title.size) * 11.5 + 30.0
  inked(pen, box(-width / 2.0, 15.0, width, 32.0, radius: 16.0), paper)
  label(pen, coaster.drink.title, 0.0, 32.0, 19, ink)
}

fn tick_mark(pen: Pen) {
  inked(pen, circle(0.0, 28.0, 14.0), "#7fe0b0")
  outline(pen, "M-6 28l4 5l8 -10")
}

// Points from the edge of the screen to each coaster that's out of sight and still to visit.
pub fn draw_pointers(pen: Pen, flight: Flight, framing: Framing) {
  screen = rect(0.0, 0.0, framing.screen.x, framing.screen.y)

  // The wide margin at the top leaves room for the coach's advice.
  inside = rect(34.0, 92.0, max(screen.right - 34.0, 34.0), max(screen.bottom - 34.0, 92.0))
  for index, coaster in flight.route.coasters() {
    target = framing.on_screen(coaster.ground)
    if flight.visited.has(index) or screen.contains(target) { continue }
    place = inside.nearest_to(target)
    at(pen, place, () => pointer(pen, coaster, target - place))
  }
}

fn pointer(pen: Pen, coaster: Coaster, toward: Point) {
  pen.rotate(toward.y.atan2(toward.x) + pi / 2.0)
  inked(pen, "M0 -26L12 -9A15 15 0 1 1 -12 -9z", color_of(coaster.drink))
  dot(pen, point(0.0, 0.0), 5.0, paper)
}
