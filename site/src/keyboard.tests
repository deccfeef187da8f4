// The keys in a flight. The mint's are in mint.tests, and a pause's in pause_keys.tests.
import test_tabs { wait }
import ./helpers/flying { hold }
import ./helpers/readings { reading }
import ./helpers/tabs { open_game }

with test_tabs

test "R takes a new bottle for one spill, however often it's pressed" {
  tab = open_game()
  tab.press("r")
  expect reading(tab, "Spills") == "0"
  hold(tab, "left", 100ms)
  tab.press("r")
  wait(500ms)
  tab.press("r")
  expect tab.is_visible("Down the sink. A new bottle is coming to the counter.")
  wait(1500ms)
  expect reading(tab, "Spills") == "1"
}

test "the sound is turned off by its button or by M, and that's remembered" {
  tab = open_game()
  tab.click("Sound")
  hold(tab, "space", 100ms)
  expect tab.attribute("Sound", "aria-pressed") == "false"
  tab.reload()
  tab.click("Fly!")
  expect tab.attribute("Sound", "aria-pressed") == "false"
  tab.press("m")
  expect tab.attribute("Sound", "aria-pressed") == "true"
}
