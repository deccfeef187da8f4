import test_tabs { BrowserTab, css, wait }
import ./helpers/flying { fly_until, hold }
import ./helpers/readings { mint_readings, reading }
import ./helpers/tabs { open_game, open_menu }
import ./rules/world { World }

with test_tabs

const unminted: List<Text> = ["0.3 bar", "100%", "Ready"]
const minted: List<Text> = ["1.3 bar", "94%", "Used"]

// Starts the clock, and waits for the refill.
fn dribble(tab: BrowserTab) {
  hold(tab, "space", 50ms)
  wait(1s)
}

fn started() -> BrowserTab {
  tab = open_game()
  dribble(tab)
  tab
}

test "the mint waits for the first flying key, and then raises the pressure by a bar, once" {
  set_time_limit(120s)
  key = each("down", "s")
  tab = open_game()
  tab.press(key)
  wait(500ms)
  expect mint_readings(tab) == unminted and reading(tab, "Time") == "0:00.0"
  dribble(tab)
  expect mint_readings(tab) == unminted and reading(tab, "Lemonade") == "400 ml"
  tab.press(key)
  expect mint_readings(tab) == minted
  for again in ["down", "s"] {
    tab.press(again)
    wait(500ms)
    expect mint_readings(tab) == minted and reading(tab, "Lemonade") == "400 ml"
  }
}

test "in the air, the mint takes the gauge to its end" {
  set_time_limit(3m)
  tab = open_game()
  tab.resize(320, 480)
  _ = fly_until(tab, World.new(:breakfast), flight => flight.ticks == 600)
  expect mint_readings(tab) == ["3.3 bar", "53%", "Ready"]
  tab.press("down")
  wait(50ms)
  expect mint_readings(tab) == ["4.0 bar", "46%", "Used"] and reading(tab, "Lemonade") == "327 ml"
}

test "a new bottle doesn't bring the mint back, and Start again does" {
  set_time_limit(3m)
  tab = open_game()
  tab.resize(320, 480)
  _ = fly_until(tab, World.new(:breakfast), flight => flight.landings() == 1)
  tab.press("down")
  expect mint_readings(tab) == ["1.3 bar", "95%", "Used"] and reading(tab, "Cream soda") == "400 ml"
  tab.press("r")
  wait(2s)
  tab.press("down")
  wait(100ms)
  expect mint_readings(tab) == ["0.3 bar", "100%", "Used"]
  tab.click("Pause")
  tab.click("Start again")
  expect mint_readings(tab) == unminted
}

// Lets a key that's down repeat for so many quarters of a second.
fn keep_holding(tab: BrowserTab, key: Str, quarters: Int) {
  for _ in 0..quarters {
    wait(250ms)
    tab.key_repeat(key)
  }
}

test "a press in a pause or after a spill does nothing, then or later, even if it's held" {
  set_time_limit(120s)
  key = each("down", "s")
  tab = started()
  tab.press("escape")
  tab.press(key)
  tab.key_down(key)
  tab.click("Carry on")
  keep_holding(tab, key, 2)
  tab.key_up(key)
  expect mint_readings(tab) == unminted

  tab.press("r")
  tab.key_down(key)
  keep_holding(tab, key, 10)
  tab.key_up(key)
  expect mint_readings(tab) == unminted and reading(tab, "Spills") == "1"
  tab.press(key)
  expect mint_readings(tab) == minted
}

test "the mint works while other keys are held, and lets go of none" {
  set_time_limit(120s)
  tab = started()
  for key in ["left", "space", "shift"] { tab.key_down(key) }
  tab.press(each("down", "s"))
  expect mint_readings(tab) == minted
  wait(200ms)
  expect reading(tab, "Lemonade") != "400 ml"
}

test "the browser's own shortcuts don't spend the mint" {
  set_time_limit(120s)
  tab = started()
  for keys in ["ctrl+s", "meta+s", "alt+s", "alt+down"] { tab.press(keys) }
  expect mint_readings(tab) == unminted
}

test "the menu and the pause give the mint's keys" {
  tab = open_menu()
  expect tab.texts(css(".how kbd")) == ["←", "→", "Space", "↓", "S"]
  expect tab.texts(css(".how p"))[2] == "Drop the mint for 1 bar, once."
  tab.click("Fly!")
  tab.click("Pause")
  expect tab.texts(css("dialog .how kbd")) == ["←", "→", "Space", "↓", "S"]
}
