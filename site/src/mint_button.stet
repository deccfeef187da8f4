// The pause can lie over the Mint button, so a touch just after it may be the rest of a double tap.
import browser
import ./game

const wait_ms = 500.0

// When the last pause ended, on the clock that stamps events.
var pause_end_ms: F64? = none

task time_pauses {
  loop {
    await until game.screen == :paused
    await until game.screen != :paused
    @pause_end_ms = window.performance.now()
  }
}

// This goes by when the touch began, since a busy page may hear of it much later.
pub fn press(touch: PointerEvent) {
  if @pause_end_ms is some(end) and touch.time_stamp < end + wait_ms { return }
  game.drop_mint()
}
