import widgets/dialog
import widgets/shortcuts
import ../game
import ../input
import ../keyboard
import ../rules/routes { Route }
import ./menu { HowToFly }

pub view Pause(route: Route) {
  <dialog.Dialog
    class="pause"
    aria-label="Paused"
    on.close={game.resume()}
    on.keydown={keyboard.ignore_held_key(event)}
    on.mount={keyboard.listen_in_pause()}
  >
    <h2>"Paused"</h2>
    <HowToFly/>
    if not input.is_touch_screen { <shortcuts.Sheet commands={keyboard.commands}/> }
    <button class="go" autofocus on.click={game.resume()}>"Carry on"</button>
    <div class="choices">
      <button disabled={not game.can_give_up} on.click={game.give_up()}>"New bottle"</button>
      <button on.click={game.play(route)}>"Start again"</button>
      <button on.click={game.show_menu(route)}>"Menu"</button>
    </div>
  </dialog.Dialog>
}
