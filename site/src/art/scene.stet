// One frame: the mural, and everything that moves in front of it.
import browser
import ../rules/bottle { Bottle }
import ../rules/camera { Camera, Framing, whole_kitchen }
import ../rules/geometry { Point, point }
import ../rules/kitchen
import ../rules/routes { Route }
import ../rules/ticks { tick_seconds }
import ../rules/world { World }
import ./coasters
import ./drafts
import ./furniture
import ./guides { Guides }
import ./halo
import ./mess
import ./props
import ./sketch { Pen, box, ink, line, paper, pen_of }
import ./rocket

// A denser screen than this would cost more than anyone could see.
const most_pixel_ratio = 2.0

pub fn draw(canvas: HTMLCanvasElement, mural: HTMLCanvasElement, world: World, camera: Camera) {
  (pen, framing) = backdrop(canvas, mural, camera) else return
  draw_world(pen, world)
  halo.draw(pen, world.flight)
  pen.restore()
  coasters.draw_pointers(pen, world.flight, framing)
}

// The whole kitchen with a route set out in it, and a bottle waiting on the first coaster.
pub fn draw_waiting(
  canvas: HTMLCanvasElement,
  mural: HTMLCanvasElement,
  route: Route,
  guides: Guides,
  seconds: F64,
) {
  (pen, framing) = backdrop(canvas, mural, whole_kitchen) else return
  start = route.coasters()[0]
  bottle = Bottle.fresh(start.drink, start.ground)
  props.draw_cat_eyes(pen, bottle.body.position)
  drafts.draw(pen, route, seconds)
  guides.draw_allowed(pen, 1.0 / framing.scale)
  coasters.draw(pen, route, [0], seconds)
  rocket.draw(pen, bottle, false, seconds)
  guides.draw_cross(pen, 1.0 / framing.scale)
  pen.restore()
}

// Draws the mural, if the canvas has any room. The pen measures in the kitchen's units until it's
// restored.
fn backdrop(
  canvas: HTMLCanvasElement,
  mural: HTMLCanvasElement,
  camera: Camera,
) -> (Pen, Framing)? {
  screen = point(F64(canvas.client_width), F64(canvas.client_height))
  if screen.x < 1.0 or screen.y < 1.0 { return none }
  pen = cleared(canvas, screen)
  framing = camera.framing(screen)
  pen.save()
  pen.translate(framing.offset.x, framing.offset.y)
  pen.scale(framing.scale, framing.scale)
  picture_frame(pen)
  pen.draw_image(mural, 0, 0, kitchen.width, kitchen.height)
  (pen, framing)
}

// Fits the canvas to its box, and returns a pen that measures in the page's pixels.
fn cleared(canvas: HTMLCanvasElement, screen: Point) -> Pen {
  ratio = min(window.device_pixel_ratio, most_pixel_ratio)
  (width, height) = ((screen.x * ratio).to_int_clamped(), (screen.y * ratio).to_int_clamped())
  if (canvas.width, canvas.height) != (width, height) {
    canvas.width = width
    canvas.height = height
  }

  pen = pen_of(canvas)
  pen.set_transform(ratio, 0, 0, ratio, 0, 0)
  pen.fill_style = ink
  pen.fill_rect(0, 0, screen.x, screen.y)
  pen
}

fn picture_frame(pen: Pen) {
  line(pen, box(0.0, 0.0, kitchen.width, kitchen.height), paper, 36.0)
}

pub fn draw_world(pen: Pen, world: World) {
  seconds = F64(world.age) * tick_seconds
  outline_solids(pen)
  props.draw_cat_eyes(pen, world.flight.bottle.body.position)
  drafts.draw(pen, world.flight.route, seconds)
  coasters.draw(pen, world.flight.route, world.flight.visited, seconds)
  mess.draw_spray(pen, world.spray)
  rocket.draw(pen, world.flight.bottle, world.is_cap_open, seconds)
}

// These go over the stains, so that no amount of mess can hide the edge of anything solid.
fn outline_solids(pen: Pen) {
  pen.save()
  pen.clip(Path2D(box(0.0, 0.0, kitchen.width, kitchen.height)))
  furniture.draw_outlines(pen)
  props.draw_outlines(pen)
  pen.restore()
}
