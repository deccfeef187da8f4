// A flight by keys, as the dashboard and the advice tell it.
import test_tabs { becomes_true, css, wait }
import ./helpers/flying { hold, topple, waggle }
import ./helpers/readings { reading }
import ./helpers/tabs { open_game }

with test_tabs

test "a flight begins with a full bottle, and the clock waits for the first key" {
  tab = open_game()
  wait(1s)
  expect tab.texts(css(".dashboard dt"))
    == ["Pressure", "Lemonade", "Fizz left", "Coasters", "Spills", "Time", "Mint"]
  expect tab.texts(css(".dashboard dd:not(.track)"))
    == ["0.3 bar", "400 ml", "100%", "0 of 3", "0", "0:00.0", "Ready"]
  hold(tab, "left", 2050ms)
  expect reading(tab, "Time") == "0:02.0"
}

test "waggling turns fizz into pressure, and spends no drink" {
  set_time_limit(120s)
  tab = open_game()
  expect tab.count(css(".gauge.weak")) == 1
  waggle(tab, 8)

  // Four bars in 100 ml leave 1,200,000 of the 1,570,000 units that were dissolved.
  expect [reading(tab, "Pressure"), reading(tab, "Fizz left")] == ["4.0 bar", "77%"]
  expect reading(tab, "Lemonade") == "400 ml" and tab.count(css(".gauge.weak")) == 0
}

test "lifting the cap spends both pressure and drink, until it's let go" {
  set_time_limit(120s)
  tab = open_game()
  waggle(tab, 8)
  wait(1s)
  hold(tab, each("space", "up", "w"), 500ms)
  wait(500ms)

  // Sixty ticks at about 360 microliters leave 378 ml, and 400,000 units in 122 ml are 3.2 bars.
  expect [reading(tab, "Lemonade"), reading(tab, "Pressure")] == ["379 ml", "3.2 bar"]
}

test "the first flight in README.md goes as it says" {
  set_time_limit(120s)
  tab = open_game()
  waggle(tab, 8)
  expect reading(tab, "Pressure") == "4.0 bar"
  wait(1s)
  hold(tab, "space", 500ms)
  expect tab.is_visible("Come down gently on a bubbling coaster.")
  wait(4s)
  expect ["Lemonade", "Pressure", "Spills"].map(name => reading(tab, name))
    == ["400 ml", "0.3 bar", "0"]
}

test "the coach leads a beginner from waggling to a splat, and on to a new bottle" {
  set_time_limit(120s)
  tab = open_game()
  expect tab.is_visible("Waggle ← and → to shake up some pressure.")
  waggle(tab, 8)
  wait(1s)
  expect tab.is_visible("Lift the cap with Space. Short bursts are best.")
  hold(tab, "space", 1s)
  expect tab.is_visible("Come down gently on a bubbling coaster.")
  hold(tab, "space", 1s)
  splat = "Splat! That was too fast. A new bottle is coming to the counter."
  expect becomes_true(6s, () => tab.is_visible(splat))
  expect [reading(tab, "Lemonade"), reading(tab, "Spills")] == ["0 ml", "1"]
  wait(2s)
  expect [reading(tab, "Lemonade"), reading(tab, "Spills")] == ["400 ml", "1"]
}

test "the coach offers a new bottle to a player who stays down, until they stand up" {
  set_time_limit(120s)
  tab = open_game()
  tab.resize(320, 480)
  topple(tab)
  wait(2s)
  expect tab.texts(css(".coach")) == ["Only upright counts. Hold ← to stand up."]
  wait(3s)
  expect tab.texts(css(".coach")) == ["Stuck? Hold ← to stand up, or press R for a new bottle."]
  hold(tab, "left", 1500ms)
  expect tab.texts(css(".coach")) == ["Lift the cap with Space. Short bursts are best."]
  expect reading(tab, "Spills") == "0"
}

test "a frame counts for a tenth of a second at most" {
  set_time_limit(120s)
  tab = open_game()
  tab.set_frame_rate(5)
  wait(1s)
  hold(tab, "left", 4s)
  expect reading(tab, "Time") == "0:02.0"
}
