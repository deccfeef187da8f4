// Starting and ending a pause. pause_keys.tests and pause_touch.tests go on from here.
import test_tabs { css, role, wait }
import ./helpers/flying { hold }
import ./helpers/readings { reading }
import ./helpers/tabs { open_game }

with test_tabs

test "a pause stops the clock, and a key that was let go during it isn't stuck" {
  tab = open_game()
  tab.key_down("up")
  wait(1s)
  tab.press("escape")
  expect tab.is_visible(role(:dialog, "Paused"))
  drink = reading(tab, "Lemonade")
  wait(2s)
  tab.key_up("up")
  expect reading(tab, "Time") == "0:01.0"
  tab.press("escape")
  wait(300ms)
  expect [reading(tab, "Lemonade"), reading(tab, "Time")] == [drink, "0:01.3"]
}

test "after a pause by the button, Space lifts the cap and doesn't press the button again" {
  tab = open_game()
  tab.click("Pause")
  tab.click("Carry on")
  hold(tab, "space", 300ms)
  expect not tab.is_visible(role(:dialog, "Paused")) and reading(tab, "Lemonade") == "397 ml"
}

test "leaving the tab pauses the flight" {
  tab = open_game()
  hold(tab, "left", 500ms)
  tab.hide()
  wait(1m)
  tab.show()
  wait(1s)
  expect tab.is_visible(role(:dialog, "Paused")) and reading(tab, "Time") == "0:00.5"
}

test "the pause dialog can take a new bottle, start again or go back to the menu" {
  tab = open_game()
  hold(tab, "left", 300ms)
  tab.click("Pause")
  tab.click("New bottle")
  expect reading(tab, "Spills") == "1"
  tab.click("Pause")
  expect tab.is_disabled("New bottle")
  tab.click("Start again")
  expect [reading(tab, "Spills"), reading(tab, "Time")] == ["0", "0:00.0"]
  tab.click("Pause")
  tab.click("Menu")
  expect tab.is_visible("Fly!") and tab.count(css(".dashboard")) == 0
}
