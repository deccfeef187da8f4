import browser
import ./art/mural
import ./art/pen { pen_of }

fn show_kitchen(canvas: HTMLCanvasElement) {
  picture = mural.new_canvas()
  mural.draw_clean(picture, :breakfast)
  pen_of(canvas).draw_image(picture, 0, 0, 1200, 675)
}

view Page() {
  <main>
    <canvas
      width="1200"
      height="675"
      role="img"
      aria-label="The kitchen"
      on.mount={show_kitchen(element)}
    ></canvas>
  </main>
}
