import test_tabs { BrowserTab, css, wait }
import ./helpers/colors { kitchen_color, shows_coaster, whole_view }
import ./helpers/editor { click_kitchen, listed, set_out }
import ./helpers/readings { chosen_route, reading }
import ./helpers/tabs { open_keeping, open_menu, open_menu_on_phone, route_key }
import ./rules/geometry { point }

with test_tabs

const no_room = "No room for a coaster there."

fn open_editor() -> BrowserTab {
  tab = open_menu()
  tab.click("Edit")
  tab
}

fn par(tab: BrowserTab) -> Text { tab.texts(css(".par"))[0] }

test "clicks place coasters at the nearest allowed places, and they survive a reload" {
  set_time_limit(120s)
  tab = open_editor()
  expect listed(tab) == ["Lemonade (430, 1000)"] and tab.is_disabled("Fly!")
  expect set_out(tab, :cherryade, 50.0, 640.0) == "Cherryade is on the jam shelf, at (145, 680)."
  expect set_out(tab, :cream_soda, 500.0, 990.0) == "Cream soda is on the counter, at (630, 1000)."
  expect set_out(tab, :limeade, 1275.0, 480.0) == no_room
  expect set_out(tab, :lemonade, 410.0, 1000.0) == "Lemonade is on the counter, at (410, 1000)."
  expect set_out(tab, :lemonade, 470.0, 1000.0) == "Lemonade is on the counter, at (430, 1000)."
  expect tab.is_visible("Remove Cherryade") and tab.count(css(".remove")) == 2

  tab.reload()
  tab.click("My route")
  wait(100ms)
  expect shows_coaster(tab, :lemonade, 430, 1000) and shows_coaster(tab, :cherryade, 145, 680)
  expect shows_coaster(tab, :cream_soda, 630, 1000)
  tab.click("Edit")
  expect listed(tab) == ["Lemonade (430, 1000)", "Cherryade (145, 680)", "Cream soda (630, 1000)"]
  tab.click("Done")
  tab.click("Fly!")
  expect reading(tab, "Coasters") == "0 of 2"
}

test "a click is exact enough to settle a tie, or the very limit of its reach" {
  set_time_limit(120s)
  tab = open_keeping("lemonade.430.1000-cherryade.145.680-cream_soda.630.1000-still")
  tab.click("Edit")
  expect set_out(tab, :ginger_beer, 1840.0, 1165.0).ends_with("the table, at (1840, 1040).")
  expect set_out(tab, :ginger_beer, 1840.0, 1166.0).ends_with("the floor, at (1840, 1290).")
  expect set_out(tab, :limeade, 900.0, 1201.0) == no_room
  expect set_out(tab, :limeade, 900.0, 1200.0).ends_with("at (900, 1000).")
  expect set_out(tab, :blue_raspberry, 1737.5, 400.0).ends_with("at (1735, 400).")
  expect par(tab) == "Par is 78 seconds."
  tab.click("Done")
  expect chosen_route(tab) == ["My route", "Par is 78 seconds."]
}

test "the par follows each change, and removing the second coaster disables Fly! again" {
  set_time_limit(120s)
  tab = open_editor()
  _ = set_out(tab, :cherryade, 1030.0, 1000.0)
  expect par(tab) == "Par is 15 seconds." and tab.is_enabled("Fly!")
  _ = set_out(tab, :cherryade, 1035.0, 1000.0)
  expect par(tab) == "Par is 16 seconds."
  tab.click("Remove Cherryade")
  expect listed(tab) == ["Lemonade (430, 1000)"] and tab.is_focused("Cherryade")
  expect par(tab) == "No par yet." and tab.is_disabled("Fly!")
}

fn is_marked(tab: BrowserTab, x: F64, y: F64) -> Bool { kitchen_color(tab, x, y) == (61, 220, 132) }

test "the places that are allowed for the chosen drink are marked, in the editor alone" {
  set_time_limit(120s)
  tab = open_editor()
  wait(100ms)
  for (x, y) in [(635.0, 1000.0), (1135.0, 1000.0), (150.0, 680.0), (1840.0, 1290.0)] {
    expect is_marked(tab, x, y)
  }

  for (x, y) in [
    (610.0, 1000.0), (300.0, 1000.0), (1160.0, 1000.0), (125.0, 680.0), (1180.0, 510.0),
  ] {
    expect not is_marked(tab, x, y)
  }

  // The lemonade's own coaster isn't in its way.
  tab.click("Lemonade")
  wait(100ms)
  expect is_marked(tab, 610.0, 1000.0) and is_marked(tab, 300.0, 1000.0)

  tab.click("Done")
  wait(100ms)
  click_kitchen(tab, 900.0, 1000.0)
  expect not is_marked(tab, 900.0, 1000.0) and tab.stored(:local, route_key) is none
}

test "the switches are off at first, and each is kept" {
  set_time_limit(120s)
  tab = open_editor()
  expect not tab.is_checked("Steam") and not tab.is_checked("Breeze")
  (name, code) = each(("Steam", "lemonade.430.1000-steam"), ("Breeze", "lemonade.430.1000-breeze"))
  tab.click(name)
  expect tab.stored(:local, route_key) == "\"{code}\""
  tab.reload()
  tab.click("Edit")
  expect (tab.is_checked("Steam"), tab.is_checked("Breeze")) == (name == "Steam", name == "Breeze")
}

test "two tabs edit one layout, and one that missed a change neither loses it nor crowds it" {
  set_time_limit(120s)
  (one, other) = (open_editor(), open_editor())
  _ = set_out(one, :cherryade, 800.0, 1000.0)
  expect set_out(other, :limeade, 850.0, 1000.0).ends_with("at (1000, 1000).")
  expect listed(one) == ["Lemonade (430, 1000)", "Cherryade (800, 1000)", "Limeade (1000, 1000)"]

  one.store(:local, route_key, `"lemonade.430.1000-cream_soda.1700.1290-steam"`, is_heard: false)
  _ = set_out(one, :limeade, 1750.0, 1290.0)
  expect listed(one) == ["Lemonade (430, 1000)", "Cream soda (1700, 1290)", "Limeade (1900, 1290)"]
  expect one.is_checked("Steam")
}

test "with no room left in the browser's storage, a route can still be laid out and flown" {
  set_time_limit(120s)
  tab = open_editor()
  tab.set_storage_full(true)
  _ = set_out(tab, :cherryade, 800.0, 1000.0)
  _ = set_out(tab, :limeade, 1700.0, 1290.0)
  tab.click("Fly!")
  expect reading(tab, "Coasters") == "0 of 2"
}

test "on a phone, either way up, taps lay out a route and the kitchen keeps still" {
  set_time_limit(120s)
  (width, height) = each((360, 720), (320, 568), (667, 375))
  tab = open_menu_on_phone(width, height)
  tab.tap("Edit")
  kitchen = tab.bounding_box(css("canvas"))
  tab.tap("Blue raspberry")
  pixel = whole_view(tab).on_screen(point(60.0, 640.0))
  tab.finger_down(css("canvas"), pixel.x, pixel.y)
  tab.finger_up()
  expect listed(tab) == ["Lemonade (430, 1000)", "Blue raspberry (145, 680)"]
  expect tab.bounding_box(css("canvas")) == kitchen
  expect not tab.overflows_horizontally(css("html, .panel, .drink button"))
  tab.tap("Fly!")
  expect reading(tab, "Coasters") == "0 of 1"
}

// Presses Tab until the target has the focus, and then a key.
fn tab_to(tab: BrowserTab, target: Str, key: Str) {
  for _ in 0..30 {
    if tab.is_focused(target) { return tab.press(key) }
    tab.press("tab")
  }

  panic("Tab never reaches {target}")
}

fn press_each(tab: BrowserTab, keys: Str) {
  for key in keys.split(' ') { tab.press(key) }
}

test "a route can be laid out and flown by keys alone" {
  set_time_limit(120s)
  tab = open_menu()
  tab_to(tab, "Edit", "enter")
  expect tab.is_focused("Cherryade")
  press_each(tab, "right right shift+left enter")
  expect listed(tab) == ["Lemonade (430, 1000)", "Cherryade (895, 1000)"]

  tab_to(tab, "Limeade", "space")
  press_each(tab, "up up up up left left left down shift+up")
  expect tab.texts(css(".notice")) == ["The cross is at (745, 845)."]
  wait(100ms)
  expect kitchen_color(tab, 745.0, 865.0) == (44, 42, 61)
  tab.press("space")
  expect listed(tab) == ["Lemonade (430, 1000)", "Cherryade (895, 1000)", "Limeade (745, 800)"]

  // The cross stops at the ceiling, which is too far from any shelf.
  for _ in 0..20 { tab.press("up") }
  expect tab.texts(css(".notice")) == ["The cross is at (745, 0)."]
  tab.press("shift+enter")
  expect tab.texts(css(".notice")) == [no_room]

  tab_to(tab, "Remove Cherryade", "enter")
  tab_to(tab, "Breeze", "space")
  expect tab.stored(:local, route_key) == `"lemonade.430.1000-limeade.745.800-breeze"`
  tab_to(tab, "Fly!", "enter")
  press_each(tab, "left enter space")
  expect reading(tab, "Coasters") == "0 of 1"
  expect tab.stored(:local, route_key) == `"lemonade.430.1000-limeade.745.800-breeze"`
}

test "an arrow with Ctrl or Alt doesn't aim, and each visit begins with the same drink and aim" {
  set_time_limit(120s)
  tab = open_editor()
  press_each(tab, "ctrl+right alt+up meta+down")
  expect tab.texts(css(".notice")) == ["Choose a drink, then click or tap a green strip."]
  tab.press("right")
  expect tab.texts(css(".notice")) == ["The cross is at (850, 1000)."]

  for button in ["Limeade", "Done", "Edit"] { tab.click(button) }
  expect tab.texts(css(".drink [aria-pressed=true] b")) == ["Cherryade"]
  tab.press("left")
  expect tab.texts(css(".notice")) == ["The cross is at (750, 1000)."]
}

test "leaving the editor gives the focus to Fly!, or to Edit if there's nothing to fly" {
  set_time_limit(120s)
  tab = open_editor()
  tab.press_in("Done", "enter")
  expect tab.is_focused("Edit")
  press_each(tab, "enter down enter")
  tab.press_in("Done", "enter")
  expect tab.is_focused("Fly!")
}

test "clicking and typing at random in the editor breaks nothing" {
  set_time_limit(3m)
  tab = open_editor()
  tab.set_frame_rate(4)
  tab.run_random_steps(40)
}
