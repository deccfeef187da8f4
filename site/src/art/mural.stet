// The kitchen as one large picture, which is drawn once for each flight. Stains are painted
// straight onto it, so a messy kitchen costs no more to show than a clean one.
import browser
import ../rules/kitchen
import ../rules/routes { Route }
import ../rules/spray { Stain }
import ./furniture
import ./mess
import ./sketch { pen_of }
import ./props
import ./room

// The picture has this many pixels for each unit of the kitchen.
const sharpness = 1.5

pub fn new_canvas() -> HTMLCanvasElement { document.create_element("canvas") }

pub fn draw_clean(canvas: HTMLCanvasElement, route: Route) {
  canvas.width = kitchen.width * sharpness
  canvas.height = kitchen.height * sharpness
  pen = pen_of(canvas)
  pen.scale(sharpness, sharpness)
  room.draw(pen, route)
  room.window_frame(pen)
  furniture.draw(pen)
  props.draw(pen)
  room.light(pen, route)
  room.garden(pen, route)
}

pub fn add_stains(canvas: HTMLCanvasElement, stains: [Stain]) {
  pen = pen_of(canvas)
  for stain in stains { mess.draw_stain(pen, stain) }
}
