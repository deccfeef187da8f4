// The ways that a page test opens the game.
import test_tabs { BrowserTab, css, open_blank_tab, wait }

pub const records_key = "lemonade-lander"
pub const route_key = "lemonade-lander-route"
pub const sound_key = "lemonade-lander-sound"

// At this rate a frame is six ticks.
fn load(tab: BrowserTab, address: Str) {
  tab.visit(address)
  tab.set_frame_rate(20)
  wait(100ms)
}

pub fn open_menu() -> BrowserTab {
  tab = open_blank_tab()
  load(tab, "/")
  tab
}

// The menu at `address`, in a browser that has kept this as My route.
pub fn open_keeping(code: Str, address: Str = "/", browser: Str = "tab") -> BrowserTab {
  tab = open_blank_tab(browser: browser)
  tab.store(:local, route_key, "\"{code}\"")
  load(tab, address)
  tab
}

pub fn open_menu_on_phone(width: Int, height: Int, address: Str = "/") -> BrowserTab {
  tab = open_blank_tab()
  tab.add_touch_screen()
  tab.resize(width, height)
  load(tab, address)
  expect not tab.overflows_horizontally(css("html"))
  tab
}

// The saved records, with just a time of 0:26.6 for this layout.
pub fn record_for(code: Str) -> Text { `{"routes":{"` + code + `":{"ticks":3200,"lemons":3}}}` }

pub fn open_game(route: Str = "Breakfast") -> BrowserTab {
  tab = open_menu()
  if route != "Breakfast" { tab.click(route) }
  tab.click("Fly!")
  wait(100ms)
  tab
}

pub fn open_game_on_phone(width: Int = 360, height: Int = 720, address: Str = "/") -> BrowserTab {
  tab = open_menu_on_phone(width, height, address: address)
  tab.tap("Fly!")
  wait(100ms)
  tab
}

// A flight of Breakfast, in a window that leaves the canvas just this size.
pub fn open_game_with_canvas(width: Int, height: Int) -> BrowserTab {
  tab = open_game()
  bar = tab.bounding_box(css(".bar")).height.round().to_int_clamped()
  tab.resize(width, height + bar)
  expect (tab.bounding_box(css("canvas")).height - F64(height)).abs() <= 0.5
  tab
}

// On a canvas of 1400 by 760, a close-up has one pixel for each unit, and the bottle is at y = 380.
pub fn open_at_life_size() -> BrowserTab { open_game_with_canvas(1400, 760) }
