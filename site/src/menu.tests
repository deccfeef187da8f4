// The menu, and the autopilot behind it.
import test_tabs { BrowserTab, css, wait }
import ./helpers/colors { Color, color_in, whole_view }
import ./helpers/flying { hold }
import ./helpers/readings { reading }
import ./helpers/tabs { open_menu }
import ./rules/geometry { point }

with test_tabs

test "the chosen route is the one that's flown, from a fresh start and not the autopilot's" {
  tab = open_menu()
  tab.click("Midnight snack")
  expect tab.texts(css(".route[aria-pressed=true] b")) == ["Midnight snack"]
  wait(4s)
  tab.click("Fly!")
  wait(200ms)
  expect tab.texts(css(".dashboard dd:not(.track)"))
    == ["0.3 bar", "400 ml", "100%", "0 of 5", "0", "0:00.0", "Ready"]
}

test "Space starts the game from the menu, without lifting the cap" {
  tab = open_menu()
  tab.press("space")
  wait(500ms)
  expect [reading(tab, "Lemonade"), reading(tab, "Time")] == ["400 ml", "0:00.0"]
}

test "the autopilot behind the menu sets no record" {
  set_time_limit(120s)
  tab = open_menu()
  tab.set_frame_rate(10)
  wait(33s)
  expect tab.is_visible("Fly!") and tab.count(css(".best")) == 0
}

// The page's words, and the colors of the part of the kitchen where Breakfast is flown.
fn appearance(tab: BrowserTab) -> (Text, List<Color>) {
  view = whole_view(tab)
  colors = List.filled_by(100, i => {
    color_in(tab, view, point(F64(i % 10) * 110.0, F64(i / 10) * 110.0))
  })

  (tab.screen(), colors)
}

test "with reduced motion the autopilot doesn't fly, and a player still can" {
  set_time_limit(3m)
  is_reduced = each(true, false)
  tab = open_menu()
  tab.set_reduced_motion(is_reduced)
  tab.reload()
  tab.set_frame_rate(10)
  wait(10s)
  before = appearance(tab)
  wait(10s)
  expect (appearance(tab) == before) == is_reduced

  tab.click("Fly!")
  hold(tab, "left", 1s)
  expect reading(tab, "Time") == "0:01.0"
}

test "clicking and typing at random breaks nothing" {
  set_time_limit(3m)
  tab = open_menu()
  tab.set_frame_rate(4)
  tab.run_random_steps(40)
}
