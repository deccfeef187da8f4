// The game that's being played, and the loop that moves and draws it.
import browser
import ./art/mural
import ./art/scene
import ./input
import ./rules/camera { Camera }
import ./rules/geometry { point }
import ./rules/routes { Route }
import ./rules/ticks { tick_seconds }
import ./rules/world { World }

// A hidden tab gets no frames, so a longer gap between two than this counts as this.
const longest_frame_seconds = 0.1

pub var world = World.new(:breakfast)
var camera = Camera { focus: point(430.0, 900.0), closeness: 0.0 }

// Time that has passed, but is less than a whole tick.
var spare_seconds = 0.0

pub fn run(canvas: HTMLCanvasElement) {
  picture = mural.new_canvas()
  var last_frame = await Window.next_frame()
  mural.draw_clean(picture, @world.flight.route)
  loop {
    now = await Window.next_frame()
    pass_time(min((now - last_frame) / 1000.0, longest_frame_seconds))
    last_frame = now
    mural.add_stains(picture, @world.take_stains())
    scene.draw(canvas, picture, @world, @camera)
  }
}

fn pass_time(seconds: F64) {
  @spare_seconds += seconds
  while @spare_seconds >= tick_seconds {
    @spare_seconds -= tick_seconds
    _ = @world.advance(input.keys.controls())
  }

  @camera.ease_toward(wanted_camera(), seconds)
}

// The camera looks a little ahead of the bottle. Before and after a flight it shows the whole room.
fn wanted_camera() -> Camera {
  body = @world.flight.bottle.body
  is_close = @world.flight.stage is not (:ready | :finished)
  Camera { focus: body.position + body.velocity * 0.5, closeness: if is_close { 1.0 } else { 0.0 } }
}
