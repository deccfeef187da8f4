import widgets/dialog
import widgets/shortcuts
import ../commands
import ../game
import ../input
import ./menu { HowToFly }

// Escape or Space may still be held down from the flight, and its repeats mustn't end the pause.
fn ignore_held_key(event: KeyEvent) {
  if event.repeat and event.code is "Escape" | "Space" { event.prevent_default() }
}

pub view Pause() {
  <dialog.Dialog
    class="pause"
    aria-label="Paused"
    on.close={game.resume()}
    on.keydown={ignore_held_key(event)}
  >
    <h2>"Paused"</h2>
    <HowToFly/>
    if not input.is_touch_screen { <shortcuts.Sheet commands={commands.in_flight}/> }
    <button class="go" autofocus on.click={game.resume()}>"Carry on"</button>
    <div class="choices">
      <button
        disabled={game.world.flight.stage != :flying}
        on.click={
          game.give_up()
          game.resume()
        }
      >
        "New bottle"
      </button>
      <button on.click={game.play(game.route)}>"Start again"</button>
      <button on.click={game.show_menu(game.route)}>"Menu"</button>
    </div>
  </dialog.Dialog>
}
