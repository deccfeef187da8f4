// The loop that turns the time between frames into ticks, and draws the kitchen.
import browser
import ./art/guides { Guides }
import ./art/scene
import ./choice
import ./editing
import ./game
import ./painting
import ./rules/camera { Camera }
import ./rules/ticks { tick_seconds, ticks_per_second }
import ./rules/world { World }

// A hidden tab gets no frames, so a longer gap between two than this counts as this.
const longest_frame_ms = 100.0

var camera = Camera { focus: World.new(:breakfast).flight.bottle.body.position, closeness: 1.0 }

// Time that has passed but is less than a whole tick, in thousandths of a tick.
var spare_time = 0

// With no flight to keep the time, this moves the bubbles and the drafts.
var waiting_ticks = 0

pub fn start_over() {
  @spare_time = 0
  painting.start_over()
}

pub fn pull_back_camera() { @camera.closeness = 0.0 }

pub fn run(canvas: HTMLCanvasElement) {
  // No frame drops the mint, so the autopilot can't, and a press is never saved up for later.
  claim never uses World.drop_mint

  painting.start_over_after_resets()
  var last_frame = await Window.next_frame()
  draw(canvas, 0.0)
  loop {
    now = await Window.next_frame()
    ms = min(now - last_frame, longest_frame_ms)
    last_frame = now
    pass_time(ms)
    draw(canvas, ms)
  }
}

fn pass_time(ms: F64) {
  @spare_time += (ms * F64(ticks_per_second)).round().to_int_clamped()
  while @spare_time >= 1000 {
    @spare_time -= 1000
    is_backdrop = game.screen is :menu | :editor
    if is_backdrop and Window.matches_media("(prefers-reduced-motion: reduce)") { continue }
    if game.world is none { @waiting_ticks += 1 } else { game.advance() }
  }
}

// `ms` is the time since the last frame, for the camera to catch up by.
fn draw(canvas: HTMLCanvasElement, ms: F64) {
  world = game.world else return draw_waiting(canvas)
  @camera.ease_toward(Camera.following(world.flight), ms / 1000.0)
  scene.draw(canvas, painting.update(world.flight.route, world.stains), world, @camera)
}

fn draw_waiting(canvas: HTMLCanvasElement) {
  picture = painting.update(choice.route, [])
  guides = if game.screen == :editor { editing.guides } else { Guides {} }
  scene.draw_waiting(canvas, picture, choice.route, guides, F64(@waiting_ticks) * tick_seconds)
}
