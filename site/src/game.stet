// The screen that's showing, and the flight that goes with it.
import ./audio
import ./choice
import ./editing
import ./frames
import ./input
import ./my_route
import ./records
import ./rules/bottle { Controls }
import ./rules/pilot { Pilot }
import ./rules/routes { Route }
import ./rules/scores { Score }
import ./rules/ticks { ticks_per_second }
import ./rules/world { World }

// How long the autopilot admires its mess before it starts again.
const encore_ticks = 5 * ticks_per_second

pub type Screen = menu | editor | playing | paused | results(score: Score, is_record: Bool)

pub var screen = Screen.menu

// The player's flight, or behind the menu the autopilot's. The autopilot flies only the built-in
// routes, so there's none while the menu or the editor shows a layout.
pub var world: World? = World.new(:breakfast)

pub live can_give_up = @world is some(it) and it.flight.stage == :flying

var pilot = Pilot()

pub fn show_menu(route: Route) {
  choice.choose(route)
  begin(:menu, if route.layout() is none { World.new(route) } else { none })
}

pub fn show_editor() {
  choice.choose(:mine(my_route.layout))
  begin(:editor, none)
  editing.begin()
}

pub fn play(route: Route) {
  begin(:playing, World.new(route))
  audio.wake()
  Window.focus("kitchen")
}

fn begin(next_screen: Screen, take next_world: World?) {
  // The autopilot takes over the camera as it is, and all else begins with the whole kitchen.
  if next_screen != :menu or next_world is none { frames.pull_back_camera() }
  @screen = next_screen
  @world = next_world
  @pilot = Pilot()
  frames.start_over()
  let_go()
}

pub fn pause() {
  if @screen == :playing { @screen = :paused }
  let_go()
}

pub fn resume() {
  if @screen == :paused { @screen = :playing }
}

fn let_go() {
  input.release_all()
  audio.hush()
}

// Nobody is flying once the page is left or hidden, or another window has the keyboard, and a key
// that's let go meanwhile is never reported. Any of these events can come without the others.
task pause_on_leaving {
  loop {
    await Window.wait_for(["blur", "pagehide", "visibilitychange"])
    pause()
  }
}

// This also ends a pause.
pub fn give_up() {
  if @can_give_up and edit @world is some(world) {
    world.give_up()
    resume()
  }
}

pub fn drop_mint() {
  // A paused flight keeps its mint, and so does the autopilot's.
  claim if old @screen != :playing { World.drop_mint never called }

  if @screen == :playing and edit @world is some(world) { world.drop_mint() }
}

// Moves the flight on by one tick.
pub fn advance() {
  if @screen == :paused { return }
  edit flown = @world else return
  match @screen {
    :playing => {
      report = flown.advance(input.keys.controls())
      audio.follow(report, flown.flight.bottle)
      if Score.of(flown.flight) is some(score) { finish(score) }
    }
    :menu => {
      _ = flown.advance(@pilot.steer(flown.flight))
      if flown.age > flown.flight.ticks + encore_ticks { show_menu(choice.route) }
    }
    // Behind the results, the last drops come down.
    else => _ = flown.advance(Controls {})
  }
}

fn finish(score: Score) {
  @screen = :results(score, records.add(score))
  let_go()
}
