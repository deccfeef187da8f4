import browser
import widgets/dialog
import widgets/shortcuts
import ../commands
import ../game
import ../input
import ./menu { HowToFly }

// Escape or Space may still be held down from the flight, and its repeats mustn't end the pause.
fn ignore_held_key(event: KeyEvent) {
  if event.repeat and event.code is "Escape" | "Space" { event.prevent_default() }
}

// The page's handler hears no keys while a dialog is open, and nor does the dialog's once Tab has
// taken the focus out of it. The browser still acts on these keys, so Escape closes the dialog.
fn listen_for_commands() {
  document.on_keydown(pressed => commands.press_key(key_event_of(pressed)), capture: true)
}

fn key_event_of(pressed: KeyboardEvent) -> KeyEvent {
  KeyEvent {
    key: pressed.key,
    code: pressed.code,
    shift: pressed.shift_key,
    ctrl: pressed.ctrl_key,
    alt: pressed.alt_key,
    meta: pressed.meta_key,
    repeat: pressed.repeat,
  }
}

pub view Pause() {
  <dialog.Dialog
    class="pause"
    aria-label="Paused"
    on.close={game.resume()}
    on.keydown={ignore_held_key(event)}
    on.mount={listen_for_commands()}
  >
    <h2>"Paused"</h2>
    <HowToFly/>
    if not input.is_touch_screen { <shortcuts.Sheet commands={commands.in_flight}/> }
    <button class="go" autofocus on.click={game.resume()}>"Carry on"</button>
    <div class="choices">
      <button disabled={not game.can_give_up} on.click={game.give_up()}>"New bottle"</button>
      <button on.click={game.play(game.route)}>"Start again"</button>
      <button on.click={game.show_menu(game.route)}>"Menu"</button>
    </div>
  </dialog.Dialog>
}
