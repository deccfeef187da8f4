// Where each key goes: to a command, to the bottle, to the mint or to the editor's cross.
import browser
import widgets/shortcuts { Command }
import ./audio
import ./editing
import ./game
import ./input
import ./rules/keys { control_for, is_mint_key }

pub type Action = pause | give_up | toggle_sound

// These go by the letter that a key types. They work in a flight and in a pause.
pub const commands: List<Command<Action>> = [
  Command { id: :pause, label: "Pause", keys: "escape" },
  Command { id: :give_up, label: "Take a new bottle, for one spill", keys: "r" },
  Command { id: :toggle_sound, label: "Sound on or off", keys: "m" },
]

var listener = shortcuts.Listener()

// This hears every key, unless the game is paused.
pub fn press(event: KeyEvent) {
  // Colemak has R where S would be. Commands come first, so that a new bottle doesn't cost the
  // mint.
  if game.screen == :playing { run_command(event) }

  // With Ctrl, Alt or ⌘ a key is the browser's, as Alt+← goes back and Ctrl+S saves the page.
  if event.ctrl or event.alt or event.meta { return }
  match game.screen {
    :playing => work_bottle(event)
    :editor => editing.steer(event)
    else => {}
  }
}

pub fn release(event: KeyEvent) { input.release(event.code) }

fn run_command(event: KeyEvent) {
  if event.repeat { return }
  command = @listener.press(event, commands) else return
  match command {
    :pause => game.pause()
    :give_up => game.give_up()
    :toggle_sound => audio.toggle()
  }
}

// These go by the key's place and work with Shift held, so they aren't commands.
fn work_bottle(event: KeyEvent) {
  if control_for(event.code) is some(control) {
    event.prevent_default()
    input.press(event.code, control)
  } else if is_mint_key(event.code) {
    event.prevent_default()
    if not event.repeat { game.drop_mint() }
  }
}

// The page's handler hears no keys while a dialog is open, and nor does the dialog's once Tab has
// taken the focus out of it. So the pause listens to the whole document, for as long as it's open.
pub fn listen_in_pause() {
  document.on_keydown(pressed => run_command(key_event_of(pressed)), capture: true)
}

// A command can't prevent this copy's default, so Escape still closes the dialog.
fn key_event_of(pressed: KeyboardEvent) -> KeyEvent {
  KeyEvent {
    key: pressed.key,
    code: pressed.code,
    shift: pressed.shift_key,
    ctrl: pressed.ctrl_key,
    alt: pressed.alt_key,
    meta: pressed.meta_key,
    repeat: pressed.repeat,
  }
}

// Escape or Space may still be held down from the flight, and its repeats mustn't end the pause.
pub fn ignore_held_key(event: KeyEvent) {
  if event.repeat and event.code is "Escape" | "Space" { event.prevent_default() }
}
