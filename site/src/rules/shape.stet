// The inside of the bottle, and where the liquid lies in it. The picture is drawn from this same
// outline, so what the player sees against the nozzle is what comes out.
//
// Points are measured from the bottle's middle as it stands on its legs, with its cap at the
// bottom.
import ./contents { Liquid, Phase, capacity }
import ./geometry { Point, point, turned }

pub const nozzle = point(0.0, 40.0)

// The right side, from the dimple in the base down to the neck.
const right_side: List<Point> = [
  point(6.0, -50.0),
  point(11.0, -55.0),
  point(19.0, -55.0),
  point(24.0, -50.0),
  point(25.0, -42.0),
  point(25.0, -24.0),
  point(23.0, -14.0),
  point(25.0, -4.0),
  point(25.0, 13.0),
  point(23.0, 21.0),
  point(17.0, 28.0),
  point(8.0, 33.0),
  point(7.0, 40.0),
]

pub const outline: List<Point> = right_side + right_side.reversed().map(p => point(-p.x, p.y))

const whole_area = area(outline)

// The way that the liquid is pulled, as the bottle sees it. At a slant of 0 that's toward the cap.
pub fn downhill(slant: F64) -> Point { turned(point(0.0, 1.0), slant) }

// The nozzle is under liquid if there's more of it than fits in the part that's lower down.
pub fn phase_at_nozzle(liquid: Liquid, slant: F64) -> Phase {
  down = downhill(slant)
  if liquid > 0 and F64(liquid) > volume_below(down, nozzle.dot(down)) { :liquid } else { :gas }
}

// How far downhill from the bottle's middle the liquid's surface is.
pub fn surface_depth(liquid: Liquid, slant: F64) -> F64 {
  down = downhill(slant)
  var high = -70.0, low = 70.0
  for _ in 0..16 {
    middle = (high + low) / 2.0
    if volume_below(down, middle) > F64(liquid) { high = middle } else { low = middle }
  }

  low
}

fn volume_below(down: Point, depth: F64) -> F64 {
  area(part_below(down, depth)) / whole_area * F64(capacity)
}

// Cuts the outline along a level line, and keeps the lower part.
fn part_below(down: Point, depth: F64) -> List<Point> {
  var part = List<Point>()
  for i, from in outline {
    to = outline[(i + 1) % outline.size]
    (from_below, to_below) = (from.dot(down) - depth, to.dot(down) - depth)
    if from_below >= 0.0 { part.push(from) }
    if (from_below >= 0.0) != (to_below >= 0.0) {
      part.push(from.mix(to, from_below / (from_below - to_below)))
    }
  }

  part
}

fn area(corners: [Point]) -> F64 {
  var twice = 0.0
  for i, corner in corners { twice += corner.cross(corners[(i + 1) % corners.size]) }
  twice.abs() / 2.0
}
