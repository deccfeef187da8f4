// The keys in a flight. The mint's are in mint.tests, and a pause's in pause_keys.tests.
import test_tabs { wait }
import ./helpers/flying { hold }
import ./helpers/readings { reading }
import ./helpers/tabs { open_game }

with test_tabs

test "R takes a new bottle for one spill, however often it's pressed" {
  tab = open_game()
  tab.press("r")
  expect reading(tab, "Spills") == "0"
  hold(tab, "left", 100ms)
  tab.press("r")
  wait(500ms)
  tab.press("r")
  expect tab.is_visible("Down the sink. A new bottle is coming to the counter.")
  wait(1500ms)
  expect reading(tab, "Spills") == "1"
}

test "the sound is turned off by its button or by M, and that's remembered" {
  tab = open_game()
  tab.click("Sound")
  hold(tab, "space", 100ms)
  expect tab.attribute("Sound", "aria-pressed") == "false"
  tab.reload()
  tab.click("Fly!")
  expect tab.attribute("Sound", "aria-pressed") == "false"
  tab.press("m")
  expect tab.attribute("Sound", "aria-pressed") == "true"
}

test "a flying key is left to the browser with Ctrl, Alt or ⌘, but not with Shift" {
  set_time_limit(120s)
  tab = open_game()
  for chord in ["ctrl+left", "alt+d", "meta+space"] { tab.press(chord) }
  for (modifier, key) in [("ctrl", "space"), ("alt", "d"), ("meta", "left")] {
    tab.key_down(modifier)
    hold(tab, key, 500ms)
    tab.key_up(modifier)
  }

  expect [reading(tab, "Time"), reading(tab, "Lemonade")] == ["0:00.0", "400 ml"]
  tab.key_down("shift")
  hold(tab, "left", 500ms)
  expect reading(tab, "Time") == "0:00.5"
}
