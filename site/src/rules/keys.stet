// Which of the three controls are held down, by keys or by fingers.
import ./bottle { Controls }

pub type Control = left | right | cap

// These are the keys' places on the keyboard, so W, A and D suit any layout.
pub table control_for(code: Str) -> Control? {
  "ArrowLeft" or "KeyA"          => :left
  "ArrowRight" or "KeyD"         => :right
  "Space" or "ArrowUp" or "KeyW" => :cap
  else                           => none
}

// The mint isn't a control, since it's dropped by a press and holding it means nothing.
pub fn is_mint_key(code: Str) -> Bool { code is "ArrowDown" | "KeyS" }

// `holder` names the key or the finger, so that letting go of one doesn't let go of another.
data Hold { holder: Text, control: Control }

// The holds are in the order that they began.
pub type Keys { holds: List<Hold> = [] }

pub fn Keys.new() -> Keys { Keys {} }

pub fn Keys.press(edit self, holder: Str, control: Control) {
  if not @holds.any(hold => hold.holder == holder) { @holds.push(Hold { holder, control }) }
}

pub fn Keys.release(edit self, holder: Str) { @holds.retain(hold => hold.holder != holder) }

pub fn Keys.is_held(self, control: Control) -> Bool { @holds.any(hold => hold.control == control) }

// Fast fingers overlap the two tilt keys. The newer one wins, or waggling would cancel itself out.
pub fn Keys.controls(self) -> Controls {
  newest_tilt = @holds.last_where(hold => hold.control != :cap)
  Controls {
    turn: match newest_tilt?.control {
      some(:left) => :left
      some(:right) => :right
      else => :neither
    },
    is_cap_open: @is_held(:cap),
  }
}
