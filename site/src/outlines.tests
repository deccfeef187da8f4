// A player steers by what they see, so what's solid has to agree with the canvas's dark outlines.
import test_tabs { BrowserTab, wait }
import ./helpers/colors { Color, color_in }
import ./helpers/tabs { open_game_with_canvas }
import ./rules/body { resting_places }
import ./rules/camera { Framing }
import ./rules/geometry { Point, Rect, point, rect }
import ./rules/kitchen { Prop }

with test_tabs

const frame = (255, 250, 240)
const leeway = 12.0

// An outline is 3.5 units wide, so a walk in steps of this size can't cross one.
const stride = 2.0

// The worst place may lie between the steps, so those are held to less than the whole leeway.
const leeway_at_a_step = leeway - 1.5 * stride

// On a canvas of 2500 by 1450, the whole kitchen shows with one pixel for each unit.
const unit_for_pixel = Framing {
  scale: 1.0,
  offset: point(50.0, 50.0),
  screen: point(2500.0, 1450.0),
}

fn open_whole_kitchen() -> BrowserTab {
  tab = open_game_with_canvas(2500, 1450)
  wait(100ms)
  tab
}

fn is_dark(color: Color) -> Bool { color.0 + color.1 + color.2 < 330 }

// The side walls and the ceiling are drawn as the picture's frame, and not with an outline.
fn is_near_an_edge(tab: BrowserTab, place: Point) -> Bool {
  for distance in 0..=12 by 2 {
    for direction in [point(0.0, 1.0), point(0.0, -1.0), point(1.0, 0.0), point(-1.0, 0.0)] {
      color = color_in(tab, unit_for_pixel, place + direction * F64(distance))
      if is_dark(color) or color == frame { return true }
    }
  }

  false
}

// Walks in from a corner of the area, and returns the air and the outlines that stopped the walk.
fn survey(tab: BrowserTab, area: Rect) -> (List<Point>, List<Point>) {
  var air = List<Point>(), outline = List<Point>()
  var seen = Set<(Int, Int)>(), waiting: List<(Int, Int)> = [(0, 0)]
  while waiting.pop() is some((column, row)) {
    place = point(area.left + F64(column) * stride, area.top + F64(row) * stride)
    if not area.contains(place) or seen.has((column, row)) { continue }
    seen.add((column, row))
    if is_dark(color_in(tab, unit_for_pixel, place)) {
      outline.push(place)
    } else {
      air.push(place)
      waiting.extend([(column - 1, row), (column + 1, row), (column, row - 1), (column, row + 1)])
    }
  }

  (air, outline)
}

// This stays inside the walls, and above the outline of whatever the prop stands on.
fn surroundings(prop: Prop) -> Rect {
  bounds = prop.bounds
  rect(
    max(bounds.left - 15.5, 0.5),
    bounds.top - 15.5,
    min(bounds.right + 15.5, kitchen.width - 0.5),
    bounds.bottom - 3.0,
  )
}

test "each piece of clutter is solid where it's drawn, to within 12 units" {
  set_time_limit(5m)
  tab = open_whole_kitchen()
  clutter = kitchen.solids.filter(solid => not kitchen.fixtures.has(solid))
  expect clutter.all(solid => Prop.all.any(prop => holds(prop.bounds, solid)))

  var solid_air = List<Prop>(), hollow = List<Prop>()
  for prop in Prop.all {
    (air, outline) = survey(tab, surroundings(prop))
    expect outline.size > 80
    if air.any(place => kitchen.is_solid(place) and not is_close(place, outline)) {
      solid_air.push(prop)
    }

    if outline.any(place => not is_close(place, clutter.map(solid => solid.nearest_to(place)))) {
      hollow.push(prop)
    }
  }

  expect (solid_air, hollow) == ([], [])
}

fn holds(outer: Rect, inner: Rect) -> Bool {
  outer.contains(point(inner.left, inner.top)) and outer.contains(point(inner.right, inner.bottom))
}

fn is_close(place: Point, others: [Point]) -> Bool {
  others.any(other => (other - place).length() <= leeway_at_a_step)
}

test "every edge of the furniture and of the room is drawn" {
  set_time_limit(120s)
  tab = open_whole_kitchen()
  room = rect(0.0, 0.0, kitchen.width, kitchen.floor)
  for solid in kitchen.fixtures {
    for i in 0..=40 {
      (x, y) =
        (solid.left + solid.width() * F64(i) / 40.0, solid.top + solid.height() * F64(i) / 40.0)
      edges = [
        point(x, solid.top),
        point(x, solid.bottom),
        point(solid.left, y),
        point(solid.right, y),
      ]
      expect edges.filter(place => room.contains(place) and not is_near_an_edge(tab, place)) == []
    }
  }
}

test "a bottle that's let go over the cat or the teapot comes to rest on something that's drawn" {
  set_time_limit(120s)
  tab = open_whole_kitchen()
  touched = resting_places(each(point(2345.0, 430.0), point(1835.0, 570.0)))
  expect not touched.is_empty() and touched.all(place => is_near_an_edge(tab, place))
}
