// Playing by touch.
import test_tabs { BoundingBox, BrowserTab, css, wait }

pub fn rock(tab: BrowserTab, button: Str) {
  tab.finger_down(button, 20.0, 20.0)
  wait(150ms)
  tab.finger_up()
}

// Puts a finger on a point of the screen, whatever is there now.
pub fn touch_at(tab: BrowserTab, x: F64, y: F64, finger: Int = 1) {
  on_top = css(if tab.count(css("dialog")) == 0 { "main" } else { "dialog" })
  corner = tab.bounding_box(on_top)
  tab.finger_down(on_top, x - corner.x, y - corner.y, finger: finger)
}

// Taps the middle of a box, whatever is there now.
pub fn stab(tab: BrowserTab, box: BoundingBox) {
  touch_at(tab, box.x + box.width / 2.0, box.y + box.height / 2.0)
  tab.finger_up()
}
