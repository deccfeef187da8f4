import test_tabs { css, role, wait }
import ./helpers/flying { hold, waggle }
import ./helpers/readings { reading }
import ./helpers/tabs { open_game, open_menu }

with test_tabs

test "the chosen route is the one that's flown, from a fresh start and not the autopilot's" {
  tab = open_menu()
  tab.click("Midnight snack")
  expect tab.texts(css(".route[aria-pressed=true] b")) == ["Midnight snack"]
  wait(4s)
  tab.click("Fly!")
  wait(200ms)
  expect tab.texts(css(".dashboard dd:not(.track)"))
    == ["0.3 bar", "400 ml", "100%", "0 of 5", "0", "0:00.0", "Ready"]
}

test "Space starts the game from the menu, without lifting the cap" {
  tab = open_menu()
  tab.press("space")
  wait(500ms)
  expect [reading(tab, "Lemonade"), reading(tab, "Time")] == ["400 ml", "0:00.0"]
}

test "a pause stops the clock, and a key that was let go during it isn't stuck" {
  tab = open_game()
  tab.key_down("up")
  wait(1s)
  tab.press("escape")
  expect tab.is_visible(role(:dialog, "Paused"))
  drink = reading(tab, "Lemonade")
  wait(2s)
  tab.key_up("up")
  expect reading(tab, "Time") == "0:01.0"
  tab.press("escape")
  wait(300ms)
  expect [reading(tab, "Lemonade"), reading(tab, "Time")] == [drink, "0:01.3"]
}

test "after a pause by the button, Space lifts the cap and doesn't press the button again" {
  tab = open_game()
  tab.click("Pause")
  tab.click("Carry on")
  hold(tab, "space", 300ms)
  expect not tab.is_visible(role(:dialog, "Paused")) and reading(tab, "Lemonade") == "397 ml"
}

test "leaving the tab pauses the flight" {
  tab = open_game()
  hold(tab, "left", 500ms)
  tab.hide()
  wait(1m)
  tab.show()
  wait(1s)
  expect tab.is_visible(role(:dialog, "Paused")) and reading(tab, "Time") == "0:00.5"
}

test "Escape that's held down for a moment leaves the flight paused" {
  tab = open_game()
  tab.key_down("escape")
  tab.key_repeat("escape")
  tab.key_up("escape")
  expect tab.is_visible(role(:dialog, "Paused"))
}

test "R takes a new bottle for one spill, however often it's pressed" {
  tab = open_game()
  tab.press("r")
  expect reading(tab, "Spills") == "0"
  hold(tab, "left", 100ms)
  tab.press("r")
  wait(500ms)
  tab.press("r")
  expect tab.is_visible("Down the sink. A new bottle is coming to the counter.")
  wait(1500ms)
  expect reading(tab, "Spills") == "1"
}

test "the pause dialog can take a new bottle, start again or go back to the menu" {
  tab = open_game()
  hold(tab, "left", 300ms)
  tab.click("Pause")
  tab.click("New bottle")
  expect reading(tab, "Spills") == "1"
  tab.click("Pause")
  expect tab.is_disabled("New bottle")
  tab.click("Start again")
  expect [reading(tab, "Spills"), reading(tab, "Time")] == ["0", "0:00.0"]
  tab.click("Pause")
  tab.click("Menu")
  expect tab.is_visible("Fly!") and tab.count(css(".dashboard")) == 0
}

test "the sound is turned off by its button or by M, and that's remembered" {
  tab = open_game()
  tab.click("Sound")
  hold(tab, "space", 100ms)
  expect tab.attribute("Sound", "aria-pressed") == "false"
  tab.reload()
  tab.click("Fly!")
  expect tab.attribute("Sound", "aria-pressed") == "false"
  tab.press("m")
  expect tab.attribute("Sound", "aria-pressed") == "true"
}

test "in a pause, M switches the sound and R takes a new bottle, once there's a flight" {
  tab = open_game()
  waggle(tab, 1)
  tab.press("escape")
  tab.press("m")
  expect tab.attribute("Sound", "aria-pressed") == "false"
  expect tab.is_visible(role(:dialog, "Paused"))

  tab.key_down("m")
  for _ in 0..3 {
    tab.key_repeat("m")
    expect tab.attribute("Sound", "aria-pressed") == "true"
  }

  tab.key_up("m")
  tab.press("r")
  expect not tab.is_visible(role(:dialog, "Paused")) and reading(tab, "Spills") == "1"

  tab.press("escape")
  tab.click("Start again")
  tab.press("escape")
  tab.press("r")
  expect tab.is_visible(role(:dialog, "Paused")) and reading(tab, "Spills") == "0"
}

test "clicking and typing at random breaks nothing" {
  set_time_limit(3m)
  tab = open_menu()
  tab.set_frame_rate(4)
  tab.run_random_steps(40)
}
