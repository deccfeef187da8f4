// A picture of the whole sticky kitchen, with a caption, for the player to keep.
import browser
import ../rules/kitchen { height, width }
import ../rules/world { World }
import ./scene
import ./sketch { box, fill, ink, label, paper, pen_of }

const border = 40.0
const caption_height = 130.0

pub fn draw(mural: HTMLCanvasElement, world: World, caption: Str) -> HTMLCanvasElement {
  canvas = document.create_element("canvas")
  canvas.width = width + 2.0 * border
  canvas.height = border + height + caption_height
  pen = pen_of(canvas)
  fill(pen, box(0.0, 0.0, F64(canvas.width), F64(canvas.height)), paper)
  pen.translate(border, border)
  pen.draw_image(mural, 0, 0, width, height)
  scene.draw_world(pen, world)
  label(pen, caption, width / 2.0, height + caption_height / 2.0, 46, ink)
  canvas
}
