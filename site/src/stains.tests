// A player steers by the dark outlines, so no stain may hide one.
import test_tabs { BrowserTab, becomes_true, css, wait }
import ./helpers/colors { Color, color_in, saved_color }
import ./helpers/flying { fly_to_the_end, fly_until }
import ./helpers/png_reader { Picture }
import ./helpers/readings { reading }
import ./helpers/tabs { open_game }
import ./rules/bottle { Controls }
import ./rules/camera { Camera, Framing }
import ./rules/geometry { Point, point }
import ./rules/kitchen { Prop }
import ./rules/world { World }

with test_tabs

// These are measured from each prop's top left corner, as its drawing is.
const pot_side: List<Point> = [point(130.0, 40.0), point(130.0, 50.0), point(130.0, 65.0)]
const teapot_lid: List<Point> = [point(31.0, 16.0), point(47.0, 1.0), point(63.5, 16.0)]
const teapot_handle: List<Point> = [point(82.0, 26.5), point(88.5, 37.0), point(82.0, 53.0)]
const teapot_spout: List<Point> = [point(5.0, 20.0), point(13.0, 31.0), point(9.0, 47.0)]

fn start_midnight() -> BrowserTab {
  tab = open_game(route: "Midnight snack")

  // A small window is quicker to paint.
  tab.resize(320, 240)
  tab
}

// Pauses the flight in a large window, and returns the close-up that the camera comes to rest on.
fn look_closely(tab: BrowserTab, world: World) -> Framing {
  tab.press("escape")
  wait(5s)
  tab.resize(1600, 900)
  wait(100ms)
  canvas = tab.bounding_box(css("canvas"))
  Camera.following(world.flight).framing(point(canvas.width, canvas.height))
}

fn place_on(prop: Prop, part: Point) -> Point { point(prop.bounds.left, prop.bounds.top) + part }

fn is_ink(color: Color) -> Bool { color.0 + color.1 + color.2 < 200 }
fn is_lemonade(color: Color) -> Bool { color.0 > 180 and color.2 < 90 }

test "the pot and the teapot keep their outlines on a first flight of Midnight snack" {
  set_time_limit(10m)
  tab = start_midnight()
  world = fly_until(tab, World.new(:midnight), flight => flight.ticks == 1950)
  close_up = look_closely(tab, world)
  expect reading(tab, "Time") == "0:16.2"
  expect pot_side.filter(part => not is_ink(color_in(tab, close_up, place_on(:pot, part)))) == []
  expect teapot_lid.filter(part => not is_ink(color_in(tab, close_up, place_on(:teapot, part))))
    == []
}

test "after three tries at one hop, the teapot has its outline, and lemonade on its face" {
  set_time_limit(10m)
  tab = start_midnight()
  var world = World.new(:midnight)
  for attempt in 0..3 {
    if attempt > 0 { world = take_new_bottle(tab, world) }
    end = world.flight.ticks + 900
    world = fly_until(tab, world, flight => flight.ticks == end)
  }

  close_up = look_closely(tab, world)
  outline = teapot_lid + teapot_handle + teapot_spout
  expect outline.filter(part => not is_ink(color_in(tab, close_up, place_on(:teapot, part)))) == []
  for face_or_wall in [point(47.0, 20.0), point(70.0, -5.0)] {
    expect is_lemonade(color_in(tab, close_up, place_on(:teapot, face_or_wall)))
  }
}

fn take_new_bottle(tab: BrowserTab, take world: World) -> World {
  tab.press("r")
  world.give_up()
  wait(2s)
  for _ in 0..240 { _ = world.advance(Controls {}) }
  world
}

test "the saved picture of Midnight snack has those outlines too" {
  set_time_limit(20m)
  tab = start_midnight()
  _ = fly_to_the_end(tab, World.new(:midnight))
  wait(2s)
  tab.click("Save picture")
  expect becomes_true(5s, () => tab.downloads().size == 1)
  picture = Picture.read(tab.downloads()[0].body)
  outline = pot_side.map(part => place_on(:pot, part))
    + (teapot_lid + teapot_handle + teapot_spout).map(part => place_on(:teapot, part))
  expect outline.filter(place => not is_ink(saved_color(picture, place.x, place.y))) == []
}
