// The pause on a touch screen: the Pause button and Sound beside it, and then carrying on.
import test_tabs { BoundingBox, BrowserTab, css, wait }
import ./helpers/fingers { rock, stab, touch_at }
import ./helpers/readings { Status, reading, status }
import ./helpers/tabs { open_game_on_phone }

with test_tabs

test "Sound and Pause each take a tap while another finger holds Cap" {
  set_time_limit(120s)
  (width, height) = each((390, 800), (800, 390))
  tab = open_game_on_phone(width, height)
  tab.finger_down("Lift the cap", 20.0, 20.0)
  tab.finger_down("Sound", 20.0, 20.0, finger: 2)
  tab.finger_up(finger: 2)
  wait(500ms)
  expect status(tab) == Status { is_muted: true } and tab.texts(css(".held")) == ["Cap"]

  tab.finger_down("Pause", 20.0, 20.0, finger: 2)
  expect tab.texts(css(".held")) == ["Cap"]
  tab.finger_up(finger: 2)
  tab.finger_up()
  wait(500ms)
  expect status(tab) == Status { is_paused: true, is_muted: true }

  drink = reading(tab, "Lemonade")
  tab.tap("Carry on")
  wait(300ms)
  expect tab.count(css("dialog, .held")) == 0 and reading(tab, "Lemonade") == drink
}

// Taps this many pixels in from a button's top left corner. It's 41 pixels square.
fn tap_part(tab: BrowserTab, button: Str, across: F64, down: F64) {
  box = tab.bounding_box(button)
  touch_at(tab, box.x + across, box.y + down, finger: 5)
  tab.finger_up(finger: 5)
}

const parts: List<(F64, F64)> = [(20.0, 20.0), (5.0, 5.0), (36.0, 5.0), (5.0, 36.0), (36.0, 36.0)]

table Others | targets: List<Text> {
  no_finger  | []
  on_cap     | [".cap"]
  on_kitchen | ["canvas"]
  everywhere | [".left", ".cap", "canvas", ".dashboard"]
}

// At 568 by 320 the pause comes up under part of its button, and elsewhere its backdrop does.
test "one tap on Sound or Pause works once and does no more, whatever other fingers are down" {
  set_time_limit(10m)
  ((width, height), others) = (each((568, 320), (320, 568), (800, 390)), each(Others.all))
  tab = open_game_on_phone(width, height)
  rock(tab, "Tilt left")
  for i, (across, down) in parts {
    for finger, target in others.targets {
      tab.finger_down(css(target), 20.0, 20.0, finger: finger + 1)
    }

    (is_muted, held) = (i % 2 == 0, tab.texts(css(".held")))
    tap_part(tab, "Sound", across, down)
    wait(100ms)
    expect status(tab) == Status { is_muted } and tab.texts(css(".held")) == held

    time = reading(tab, "Time")
    tap_part(tab, "Pause", across, down)
    for finger in 1..=others.targets.size { tab.finger_up(finger: finger) }
    wait(500ms)
    expect status(tab) == Status { is_paused: true, is_muted } and reading(tab, "Time") == time
    tab.press("escape")
    expect tab.count(css("dialog, .held")) == 0 and reading(tab, "Mint") == "Ready"
  }
}

test "a finger that slides off Sound or Pause, or is interrupted, presses neither" {
  set_time_limit(120s)
  button = each("Sound", "Pause")
  tab = open_game_on_phone()
  tab.finger_down("Lift the cap", 20.0, 20.0)
  tab.finger_down(button, 20.0, 20.0, finger: 2)
  tab.finger_move(css("canvas"), 100.0, 100.0, finger: 2)
  tab.finger_up(finger: 2)
  tab.finger_down(button, 20.0, 20.0, finger: 2)
  tab.cancel_touch()
  expect status(tab) == Status {}
}

test "a double tap on Pause doesn't press Menu, which comes up under a corner of it" {
  set_time_limit(120s)
  tab = open_game_on_phone(568, 320)
  rock(tab, "Tilt left")
  if each(false, true) { tab.finger_down("Lift the cap", 20.0, 20.0) }
  corner = tab.bounding_box("Pause")
  for _ in 0..2 {
    touch_at(tab, corner.x + 4.0, corner.y + 36.0, finger: 2)
    tab.finger_up(finger: 2)
    wait(150ms)
  }

  expect tab.bounding_box("Menu").overlaps(corner) and status(tab) == Status { is_paused: true }
}

fn paused_on_phone(width: Int = 800, height: Int = 390) -> BrowserTab {
  tab = open_game_on_phone(width, height)
  rock(tab, "Tilt left")
  tab.tap("Pause")
  tab
}

fn overlap(one: BoundingBox, other: BoundingBox) -> BoundingBox {
  require one.overlaps(other)

  (x, y) = (max(one.x, other.x), max(one.y, other.y))
  width = min(one.x + one.width, other.x + other.width) - x
  height = min(one.y + one.height, other.y + other.height) - y
  BoundingBox { x, y, width, height }
}

// The pause lies over the touch buttons, so a tap that's meant for it can come down on Mint.
test "a double tap on Carry on, where it lies over Mint, keeps the mint" {
  set_time_limit(120s)
  (width, height) = each((800, 390), (667, 375), (844, 390))
  tab = paused_on_phone(width, height)
  place = overlap(tab.bounding_box("Carry on"), tab.bounding_box(css("button.mint")))
  stab(tab, place)
  wait(150ms)
  stab(tab, place)
  expect tab.count(css("dialog")) == 0 and reading(tab, "Mint") == "Ready"
  expect reading(tab, "Pressure").starts_with("0.")
  wait(2s)
  expect reading(tab, "Mint") == "Ready"
  tab.tap("Mint")
  expect reading(tab, "Mint") == "Used"
}

// A new bottle isn't here, since there's no mint to drop until that comes.
type Ending = carry_on | tap_outside | escape | start_again

fn end_pause(tab: BrowserTab, ending: Ending) {
  match ending {
    :carry_on => tab.tap("Carry on")
    :tap_outside => stab(tab, BoundingBox { x: 0.0, y: 0.0, width: 10.0, height: 10.0 })
    :escape => tab.press("escape")
    :start_again => tab.tap("Start again")
  }

  expect tab.count(css("dialog")) == 0
}

test "however a pause ends, a touch drops the mint only if it starts half a second later" {
  set_time_limit(10m)
  (width, height) = each((800, 390), (360, 720))
  (ending, delay) = (each(Ending.all), each(50ms, 400ms, 490ms, 510ms, 600ms))
  tab = paused_on_phone(width, height)

  // The half second doesn't count from the start of the pause, or from the end of an earlier one.
  tab.tap("Carry on")
  tab.press("escape")
  wait(600ms)
  end_pause(tab, ending)

  // A new flight has to have begun.
  tab.key_down("left")
  wait(delay)
  tab.finger_down("Mint", 20.0, 20.0)
  wait(1s)
  tab.finger_up()
  expect reading(tab, "Mint") == if delay < 500ms { "Ready" } else { "Used" }
}

test "the mint's keys and the three flying buttons work as soon as a pause ends" {
  set_time_limit(120s)
  tab = paused_on_phone()
  tab.tap("Carry on")
  wait(50ms)
  for i, button in ["Tilt left", "Tilt right", "Lift the cap"] {
    tab.finger_down(button, 20.0, 20.0, finger: i + 1)
  }

  tab.press(each("down", "s"))
  expect tab.texts(css(".held")) == ["←", "→", "Cap"] and reading(tab, "Mint") == "Used"
  wait(300ms)
  expect reading(tab, "Lemonade") != "400 ml"
}
