// What the page tests share.
import test_tabs { BrowserTab, css, open_tab, wait }

// At this rate a frame is six ticks.
pub fn open_menu() -> BrowserTab {
  tab = open_tab("/")
  tab.set_frame_rate(20)
  wait(100ms)
  tab
}

pub fn open_game() -> BrowserTab {
  tab = open_menu()
  tab.click("Fly!")
  wait(100ms)
  tab
}

pub fn hold(tab: BrowserTab, key: Str, time: Duration) {
  tab.key_down(key)
  wait(time)
  tab.key_up(key)
}

pub fn waggle(tab: BrowserTab, times: Int) {
  for _ in 0..times {
    hold(tab, "left", 150ms)
    hold(tab, "right", 150ms)
  }
}

// The dashboard's reading under a name.
pub fn reading(tab: BrowserTab, name: Str) -> Text {
  position = tab.texts(css(".dashboard dt")).find(name) else panic("nothing is called {name}")
  tab.texts(css(".dashboard dd:not(.track)"))[position]
}

// The color at a place in the kitchen, while the whole of it is showing.
pub fn kitchen_color(tab: BrowserTab, x: F64, y: F64) -> (Int, Int, Int) {
  canvas = tab.bounding_box(css("canvas"))
  scale = min(canvas.width / 2400.0, canvas.height / 1350.0)
  across = canvas.width / 2.0 + (x - 1200.0) * scale
  color = tab.color_at(css("canvas"), across, canvas.height / 2.0 + (y - 675.0) * scale)
  (color.r, color.g, color.b)
}
