// The keys that don't fly the bottle.
import widgets/shortcuts { Command }
import ./audio
import ./game

pub type Action = pause | give_up | toggle_sound

pub const in_flight: List<Command<Action>> = [
  Command { id: :pause, label: "Pause", keys: "escape" },
  Command { id: :give_up, label: "Take a new bottle, for one spill", keys: "r" },
  Command { id: :toggle_sound, label: "Sound on or off", keys: "m" },
]

var listener = shortcuts.Listener()

pub fn press_key(event: KeyEvent) {
  if event.repeat { return }
  chosen = @listener.press(event, in_flight) else return
  match chosen {
    :pause => game.pause()
    :give_up => game.give_up()
    :toggle_sound => audio.toggle()
  }
}
