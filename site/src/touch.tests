// Flying by the four touch buttons.
import test_tabs { BrowserTab, css, role, wait }
import ./helpers/fingers { rock, stab }
import ./helpers/flying { fly_to_the_end, hold, topple }
import ./helpers/readings { mint_readings, reading }
import ./helpers/tabs { open_game_on_phone }
import ./rules/bottle { Controls }
import ./rules/world { World }

with test_tabs

test "one thumb waggles while the other holds the cap" {
  set_time_limit(120s)
  tab = open_game_on_phone()
  for _ in 0..6 {
    rock(tab, "Tilt left")
    rock(tab, "Tilt right")
  }

  expect tab.is_visible("Now lift the cap. Short bursts are best.")
  tab.finger_down("Lift the cap", 20.0, 20.0, finger: 2)
  rock(tab, "Tilt left")
  expect tab.texts(css(".held")) == ["Cap"] and reading(tab, "Lemonade") != "400 ml"
  expect not tab.overflows_horizontally(css(".bar"))
}

test "a touch that slides off its button, or is interrupted, doesn't stay held" {
  tab = open_game_on_phone()
  tab.finger_down("Lift the cap", 20.0, 20.0)
  expect tab.count(css(".held")) == 1
  tab.finger_move(css("canvas"), 100.0, 100.0)
  tab.finger_up()
  expect tab.count(css(".held")) == 0
  tab.finger_down("Tilt left", 20.0, 20.0)
  tab.cancel_touch()
  expect tab.count(css(".held")) == 0
}

test "a stuck player with no R key is sent to the pause for a new bottle" {
  set_time_limit(120s)
  tab = open_game_on_phone()
  topple(tab)
  wait(5s)
  expect tab.texts(css(".coach")) == ["Stuck? Hold ← to stand up, or pause for a new bottle."]
  tab.tap("Pause")
  tab.tap("New bottle")
  wait(2s)
  expect reading(tab, "Spills") == "1" and not tab.has_text(css(".coach"), "Stuck?")
}

// Starts the clock, and waits for the refill.
fn dribble(tab: BrowserTab) {
  tab.finger_down("Lift the cap", 20.0, 20.0)
  wait(50ms)
  tab.finger_up()
  wait(1s)
}

test "Mint waits for the first flying button, and then raises the pressure by a bar, once" {
  set_time_limit(120s)
  (width, height) = each((390, 800), (800, 390))
  tab = open_game_on_phone(width, height)
  tab.tap("Mint")
  wait(500ms)
  expect mint_readings(tab) == ["0.3 bar", "100%", "Ready"] and reading(tab, "Time") == "0:00.0"
  dribble(tab)
  expect mint_readings(tab) == ["0.3 bar", "100%", "Ready"]
  for _ in 0..3 {
    tab.tap("Mint")
    wait(200ms)
    expect mint_readings(tab) == ["1.3 bar", "94%", "Used"] and reading(tab, "Lemonade") == "400 ml"
  }
}

test "Mint works while another finger holds Cap" {
  set_time_limit(120s)
  (width, height) = each((390, 800), (800, 390))
  tab = open_game_on_phone(width, height)
  tab.finger_down("Lift the cap", 20.0, 20.0)
  wait(50ms)
  tab.finger_down("Mint", 20.0, 20.0, finger: 2)
  expect [reading(tab, "Pressure"), reading(tab, "Mint")] == ["1.2 bar", "Used"]
  tab.finger_up(finger: 2)
  expect tab.texts(css(".held")) == ["Cap"]
}

test "a finger that's on Mint before the new bottle comes doesn't drop it, even as it lifts" {
  set_time_limit(120s)
  tab = open_game_on_phone()
  dribble(tab)
  tab.tap("Pause")
  tab.tap("New bottle")
  tab.finger_down("Mint", 20.0, 20.0)
  wait(2500ms)
  tab.finger_up()
  expect mint_readings(tab) == ["0.3 bar", "100%", "Ready"]
  tab.tap("Mint")
  expect mint_readings(tab) == ["1.3 bar", "94%", "Used"]
}

fn finish_with_a_spill(tab: BrowserTab) {
  var world = World.new(:breakfast)
  hold(tab, "left", 50ms)
  for _ in 0..6 { _ = world.advance(Controls { turn: :left }) }
  tab.press("r")
  world.give_up()
  _ = fly_to_the_end(tab, world)
}

// A whole route is slow to fly, so this one flight checks two things.
test "the results show which lemon a spill cost, and a thumb that's still flying doesn't wipe them" {
  set_time_limit(10m)
  tab = open_game_on_phone()
  cap = tab.bounding_box("Lift the cap")

  // A small window is quicker to paint.
  tab.resize(240, 360)
  finish_with_a_spill(tab)
  tab.resize(360, 720)

  // The layout decides which button is under a thumb, so none of them may take a tap yet.
  for _ in 0..2 {
    wait(350ms)
    for box in tab.bounding_boxes(css("button")) + [cap] {
      stab(tab, box)
      expect tab.is_visible("Breakfast is served!") and tab.downloads().is_empty()
    }
  }

  expect tab.texts(css("li:has(.earned)")) == ["Every coaster", "Under 40 seconds"]
  expect tab.texts(css("li:not(:has(.earned))")) == ["1 spill"]

  // A first finish has no earlier time to beat.
  expect tab.texts(css(".time > *")).size == 1

  wait(500ms)
  stab(tab, tab.bounding_box("Next: Teatime"))
  expect reading(tab, "Coasters") == "0 of 4"
  tab.reload()
  expect tab.is_visible(role(:img, "2 of 3 lemons"))
}
