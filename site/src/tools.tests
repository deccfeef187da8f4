// Sound and Pause, by touch.
import test_tabs { css, wait }
import ./playing { choices, reading }
import ./touch { open_on_phone }

with test_tabs

test "Sound and Pause each take a tap while another finger holds Cap" {
  set_time_limit(120s)
  (width, height) = each((390, 800), (800, 390))
  tab = open_on_phone(width, height)
  tab.finger_down("Lift the cap", 20.0, 20.0)
  tab.finger_down("Sound", 20.0, 20.0, finger: 2)
  tab.finger_up(finger: 2)
  wait(500ms)
  expect choices(tab) == (0, some("false"), "0") and tab.texts(css(".held")) == ["Cap"]

  tab.finger_down("Pause", 20.0, 20.0, finger: 2)
  expect tab.texts(css(".held")) == ["Cap"]
  tab.finger_up(finger: 2)
  tab.finger_up()
  wait(500ms)
  expect choices(tab) == (1, some("false"), "0")

  drink = reading(tab, "Lemonade")
  tab.tap("Carry on")
  wait(300ms)
  expect tab.count(css("dialog, .held")) == 0 and reading(tab, "Lemonade") == drink
}
