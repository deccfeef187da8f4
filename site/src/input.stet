// The keys and fingers that are down now.
import ./rules/keys { Control, Keys }

pub var keys = Keys()
pub var is_touch_screen = Window.matches_media("(pointer: coarse)")

pub fn press(holder: Str, control: Control) { @keys.press(holder, control) }
pub fn release(holder: Str) { @keys.release(holder) }
pub fn release_all() { @keys = Keys() }
