// The keys that don't fly the bottle.
import widgets/shortcuts { Command }
import ./audio
import ./game
import ./rules/keys { is_mint_key }

pub type Action = pause | give_up | toggle_sound

pub const in_flight: List<Command<Action>> = [
  Command { id: :pause, label: "Pause", keys: "escape" },
  Command { id: :give_up, label: "Take a new bottle, for one spill", keys: "r" },
  Command { id: :toggle_sound, label: "Sound on or off", keys: "m" },
]

var listener = shortcuts.Listener()

pub fn press_key(event: KeyEvent) {
  if event.repeat { return }
  chosen = @listener.press(event, in_flight) else return
  match chosen {
    :pause => game.pause()
    :give_up => game.give_up()
    :toggle_sound => audio.toggle()
  }
}

// This goes by the key's place and works with Shift, as the flying keys do, so it's not a shortcut.
pub fn press_mint_key(event: KeyEvent) {
  if not is_mint_key(event.code) or event.ctrl or event.meta or event.alt { return }
  event.prevent_default()
  if not event.repeat { game.drop_mint() }
}
