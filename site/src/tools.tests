// Sound and Pause, by touch.
import test_tabs { BrowserTab, css, wait }
import ./helpers/fingers { rock, touch_at }
import ./helpers/readings { Status, reading, status }
import ./helpers/tabs { open_game_on_phone }

with test_tabs

test "Sound and Pause each take a tap while another finger holds Cap" {
  set_time_limit(120s)
  (width, height) = each((390, 800), (800, 390))
  tab = open_game_on_phone(width, height)
  tab.finger_down("Lift the cap", 20.0, 20.0)
  tab.finger_down("Sound", 20.0, 20.0, finger: 2)
  tab.finger_up(finger: 2)
  wait(500ms)
  expect status(tab) == Status { is_muted: true } and tab.texts(css(".held")) == ["Cap"]

  tab.finger_down("Pause", 20.0, 20.0, finger: 2)
  expect tab.texts(css(".held")) == ["Cap"]
  tab.finger_up(finger: 2)
  tab.finger_up()
  wait(500ms)
  expect status(tab) == Status { is_paused: true, is_muted: true }

  drink = reading(tab, "Lemonade")
  tab.tap("Carry on")
  wait(300ms)
  expect tab.count(css("dialog, .held")) == 0 and reading(tab, "Lemonade") == drink
}

// Taps this many pixels in from a button's top left corner. It's 41 pixels square.
fn tap_part(tab: BrowserTab, button: Str, across: F64, down: F64) {
  box = tab.bounding_box(button)
  touch_at(tab, box.x + across, box.y + down, finger: 5)
  tab.finger_up(finger: 5)
}

const parts: List<(F64, F64)> = [(20.0, 20.0), (5.0, 5.0), (36.0, 5.0), (5.0, 36.0), (36.0, 36.0)]

table Others | targets: List<Text> {
  no_finger  | []
  on_cap     | [".cap"]
  on_kitchen | ["canvas"]
  everywhere | [".left", ".cap", "canvas", ".dashboard"]
}

// At 568 by 320 the pause comes up under part of its button, and elsewhere its backdrop does.
test "one tap on Sound or Pause works once and does no more, whatever other fingers are down" {
  set_time_limit(10m)
  ((width, height), others) = (each((568, 320), (320, 568), (800, 390)), each(Others.all))
  tab = open_game_on_phone(width, height)
  rock(tab, "Tilt left")
  for i, (across, down) in parts {
    for finger, target in others.targets {
      tab.finger_down(css(target), 20.0, 20.0, finger: finger + 1)
    }

    (is_muted, held) = (i % 2 == 0, tab.texts(css(".held")))
    tap_part(tab, "Sound", across, down)
    wait(100ms)
    expect status(tab) == Status { is_muted } and tab.texts(css(".held")) == held

    time = reading(tab, "Time")
    tap_part(tab, "Pause", across, down)
    for finger in 1..=others.targets.size { tab.finger_up(finger: finger) }
    wait(500ms)
    expect status(tab) == Status { is_paused: true, is_muted } and reading(tab, "Time") == time
    tab.press("escape")
    expect tab.count(css("dialog, .held")) == 0 and reading(tab, "Mint") == "Ready"
  }
}

test "a finger that slides off Sound or Pause, or is interrupted, presses neither" {
  set_time_limit(120s)
  button = each("Sound", "Pause")
  tab = open_game_on_phone()
  tab.finger_down("Lift the cap", 20.0, 20.0)
  tab.finger_down(button, 20.0, 20.0, finger: 2)
  tab.finger_move(css("canvas"), 100.0, 100.0, finger: 2)
  tab.finger_up(finger: 2)
  tab.finger_down(button, 20.0, 20.0, finger: 2)
  tab.cancel_touch()
  expect status(tab) == Status {}
}

test "a double tap on Pause doesn't press Menu, which comes up under a corner of it" {
  set_time_limit(120s)
  tab = open_game_on_phone(568, 320)
  rock(tab, "Tilt left")
  if each(false, true) { tab.finger_down("Lift the cap", 20.0, 20.0) }
  corner = tab.bounding_box("Pause")
  for _ in 0..2 {
    touch_at(tab, corner.x + 4.0, corner.y + 36.0, finger: 2)
    tab.finger_up(finger: 2)
    wait(150ms)
  }

  expect tab.bounding_box("Menu").overlaps(corner) and status(tab) == Status { is_paused: true }
}
