// The game that's being played, and the loop that moves and draws it.
import browser
import ./art/guides { Guides }
import ./art/mural
import ./art/scene
import ./art/souvenir
import ./audio
import ./editing
import ./input
import ./my_route
import ./records
import ./rules/bottle { Controls }
import ./rules/camera { Camera }
import ./rules/pilot { Pilot }
import ./rules/readouts
import ./rules/routes { Route }
import ./rules/scores { Score }
import ./rules/ticks { tick_seconds, ticks_per_second }
import ./rules/world { World }

// A hidden tab gets no frames, so a longer gap between two than this counts as this.
const longest_frame_ms = 100.0

// How long the autopilot admires its mess before it starts again.
const encore_ticks = 5 * ticks_per_second

// Behind the menu, the autopilot flies the route that's chosen, if that's a built-in one.
pub type Screen = menu | editor | playing | paused | results(score: Score, is_record: Bool)

pub var screen = Screen.menu
pub var world = World.new(:breakfast)

// My route follows its edits, from any tab, until a flight begins.
pub live route = if @screen is :menu | :editor and @choice is :mine(_) {
  Route.mine(my_route.layout)
} else {
  @choice
}

pub live can_give_up = @world.flight.stage == :flying

var choice = Route.breakfast

// Nobody flies a layout behind the menu, so it's shown with its bottle waiting, and not `world`.
live is_waiting = @screen is :menu | :editor and @choice.layout() is not none
var waiting_ticks = 0

var pilot = Pilot()
var camera = Camera { focus: World.new(:breakfast).flight.bottle.body.position, closeness: 1.0 }
var picture = mural.new_canvas()

// How many of the world's stains are on the picture, or none if it has to be drawn from the start.
var painted_stains: Int? = none

// Time that has passed but is less than a whole tick, in thousandths of a tick.
var spare_time = 0

pub fn show_menu(chosen: Route) { begin(chosen, :menu) }

pub fn show_editor() {
  begin(:mine(my_route.layout), :editor)
  editing.begin()
}

pub fn play(chosen: Route) {
  begin(chosen, :playing)
  @camera.closeness = 0.0
  audio.wake()
  Window.focus("kitchen")
}

fn begin(chosen: Route, next_screen: Screen) {
  @screen = next_screen
  @choice = chosen
  if @is_waiting { @camera.closeness = 0.0 } else { @world = World.new(chosen) }
  @pilot = Pilot()
  @painted_stains = none
  @spare_time = 0
  let_go()
}

pub fn pause() {
  if @screen == :playing { @screen = :paused }
  let_go()
}

fn let_go() {
  input.release_all()
  audio.hush()
}

pub fn resume() {
  if @screen == :paused { @screen = :playing }
}

// This also ends a pause.
pub fn give_up() {
  if not @can_give_up { return }
  @world.give_up()
  resume()
}

pub fn drop_mint() {
  // A paused flight keeps its mint, and so does the autopilot's.
  claim if old @screen != :playing { World.drop_mint never called }

  if @screen == :playing { @world.drop_mint() }
}

// Nobody is flying once the page is left or hidden, or another window has the keyboard, and a key
// that's let go meanwhile is never reported. Any of these events can come without the others.
task pause_on_leaving {
  loop {
    await Window.wait_for(["blur", "pagehide", "visibilitychange"])
    pause()
  }
}

pub fn run(canvas: HTMLCanvasElement) {
  // No frame drops the mint, so the autopilot can't, and a press is never saved up for later.
  claim never uses World.drop_mint

  // A reset of the graphics driver leaves a canvas blank.
  @picture.on_contextrestored(_ => @painted_stains = none)

  var last_frame = await Window.next_frame()
  loop {
    paint_picture()
    if @is_waiting {
      shown = if @screen == :editor { editing.guides } else { Guides {} }
      scene.draw_waiting(canvas, @picture, @route, shown, F64(@waiting_ticks) * tick_seconds)
    } else {
      scene.draw(canvas, @picture, @world, @camera)
    }

    now = await Window.next_frame()
    pass_time(min(now - last_frame, longest_frame_ms))
    last_frame = now
  }
}

fn paint_picture() {
  if @painted_stains is none { mural.draw_clean(@picture, @route) }
  if @is_waiting {
    @painted_stains = 0
    return
  }

  mural.add_stains(@picture, @world.stains[(@painted_stains else 0)..])
  @painted_stains = @world.stains.size
}

fn pass_time(ms: F64) {
  @spare_time += (ms * F64(ticks_per_second)).round().to_int_clamped()
  while @spare_time >= 1000 {
    @spare_time -= 1000
    match @screen {
      :menu | :editor => demonstrate()
      :playing => fly()
      :results(_, _) => _ = @world.advance(Controls {})
      :paused => {}
    }
  }

  if not @is_waiting {
    @camera.ease_toward(Camera.following(@world.flight), ms / 1000.0)
  }
}

fn fly() {
  report = @world.advance(input.keys.controls())
  audio.follow(report, @world.flight.bottle)
  if Score.of(@world.flight) is some(score) { finish(score) }
}

fn finish(score: Score) {
  @screen = :results(score, records.add(score))
  let_go()
}

pub action save_picture() {
  skip if running

  name = "lemonade-lander-{@route.short_name()}.png"
  png = await souvenir.draw(@picture, @world, readouts.caption(@world)).blob("image/png")
    else panic("the browser couldn't make the picture")
  Files.download(File([png], name, type: "image/png"))
}

fn demonstrate() {
  if Window.matches_media("(prefers-reduced-motion: reduce)") { return }
  if @is_waiting {
    @waiting_ticks += 1
    return
  }

  _ = @world.advance(@pilot.steer(@world.flight))
  if @world.age > @world.flight.ticks + encore_ticks { show_menu(@route) }
}
