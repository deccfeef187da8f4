// The pause lies over the touch buttons, so a tap that's meant for it can come down on Mint.
import test_tabs { BoundingBox, BrowserTab, css, wait }
import ./helpers/fingers { rock, stab }
import ./helpers/readings { reading }
import ./helpers/tabs { open_game_on_phone }

with test_tabs

fn paused_on_phone(width: Int = 800, height: Int = 390) -> BrowserTab {
  tab = open_game_on_phone(width, height)
  rock(tab, "Tilt left")
  tab.tap("Pause")
  tab
}

fn overlap(one: BoundingBox, other: BoundingBox) -> BoundingBox {
  require one.overlaps(other)

  (x, y) = (max(one.x, other.x), max(one.y, other.y))
  width = min(one.x + one.width, other.x + other.width) - x
  height = min(one.y + one.height, other.y + other.height) - y
  BoundingBox { x, y, width, height }
}

test "a double tap on Carry on, where it lies over Mint, keeps the mint" {
  set_time_limit(120s)
  (width, height) = each((800, 390), (667, 375), (844, 390))
  tab = paused_on_phone(width, height)
  place = overlap(tab.bounding_box("Carry on"), tab.bounding_box(css("button.mint")))
  stab(tab, place)
  wait(150ms)
  stab(tab, place)
  expect tab.count(css("dialog")) == 0 and reading(tab, "Mint") == "Ready"
  expect reading(tab, "Pressure").starts_with("0.")
  wait(2s)
  expect reading(tab, "Mint") == "Ready"
  tab.tap("Mint")
  expect reading(tab, "Mint") == "Used"
}

// A new bottle isn't here, since there's no mint to drop until that comes.
type Ending = carry_on | tap_outside | escape | start_again

fn end_pause(tab: BrowserTab, ending: Ending) {
  match ending {
    :carry_on => tab.tap("Carry on")
    :tap_outside => stab(tab, BoundingBox { x: 0.0, y: 0.0, width: 10.0, height: 10.0 })
    :escape => tab.press("escape")
    :start_again => tab.tap("Start again")
  }

  expect tab.count(css("dialog")) == 0
}

test "however a pause ends, a touch drops the mint only if it starts half a second later" {
  set_time_limit(10m)
  (width, height) = each((800, 390), (360, 720))
  (ending, delay) = (each(Ending.all), each(50ms, 400ms, 490ms, 510ms, 600ms))
  tab = paused_on_phone(width, height)

  // The half second doesn't count from the start of the pause, or from the end of an earlier one.
  tab.tap("Carry on")
  tab.press("escape")
  wait(600ms)
  end_pause(tab, ending)

  // A new flight has to have begun.
  tab.key_down("left")
  wait(delay)
  tab.finger_down("Mint", 20.0, 20.0)
  wait(1s)
  tab.finger_up()
  expect reading(tab, "Mint") == if delay < 500ms { "Ready" } else { "Used" }
}

test "the mint's keys and the three flying buttons work as soon as a pause ends" {
  set_time_limit(120s)
  tab = paused_on_phone()
  tab.tap("Carry on")
  wait(50ms)
  for i, button in ["Tilt left", "Tilt right", "Lift the cap"] {
    tab.finger_down(button, 20.0, 20.0, finger: i + 1)
  }

  tab.press(each("down", "s"))
  expect tab.texts(css(".held")) == ["←", "→", "Cap"] and reading(tab, "Mint") == "Used"
  wait(300ms)
  expect reading(tab, "Lemonade") != "400 ml"
}
