import widgets/dialog
import widgets/shortcuts
import ../commands
import ../game
import ../input
import ./menu { HowToFly }

pub view Pause() {
  <dialog.Dialog class="pause" aria-label="Paused" on.close={game.resume()}>
    <h2>"Paused"</h2>
    <HowToFly/>
    if not input.is_touch_screen { <shortcuts.Sheet commands={commands.in_flight}/> }
    <button class="go" autofocus on.click={game.resume()}>"Carry on"</button>
    <div class="choices">
      <button
        disabled={game.world.flight.stage != :flying}
        on.click={
          game.give_up()
          game.resume()
        }
      >
        "New bottle"
      </button>
      <button on.click={game.play(game.route)}>"Start again"</button>
      <button on.click={game.show_menu(game.route)}>"Menu"</button>
    </div>
  </dialog.Dialog>
}
