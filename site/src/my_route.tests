import test_tabs { BrowserTab, css, wait }
import ./helpers/colors { kitchen_color, shows_coaster }
import ./helpers/flying { hold, waggle }
import ./helpers/readings { chosen_route, reading }
import ./helpers/tabs { open_keeping, open_menu, record_for, records_key, route_key }
import ./rules/codes { breakfast_code, unlawful_codes }

with test_tabs

const why_not = "There's nowhere to land. Add a second coaster to fly."

test "at first My route has only its lemonade, so Fly! is disabled and says why" {
  set_time_limit(120s)
  tab = open_menu()
  expect tab.texts(css(".route b")) == ["Breakfast", "Teatime", "Midnight snack", "My route"]
  tab.click("My route")
  wait(100ms)
  expect chosen_route(tab) == ["My route", "No par yet."]
    and shows_coaster(tab, :lemonade, 430, 1000)
  expect tab.is_disabled("Fly!") and tab.is_visible(why_not)
  tab.click("Teatime")
  expect tab.is_enabled("Fly!") and not tab.is_visible(why_not)
}

test "behind the menu, a layout shows in a whole clean kitchen, by day, with its bottle waiting" {
  set_time_limit(120s)
  tab = open_keeping(breakfast_code)
  tab.set_frame_rate(10)
  wait(6s)
  tab.click("My route")
  wait(6s)
  expect chosen_route(tab) == ["My route", "Par is 41 seconds."]
  expect shows_coaster(tab, :cream_soda, 740, 800) and shows_coaster(tab, :ginger_beer, 835, 240)
  expect [966.0, 970.0, 974.0].any(y => kitchen_color(tab, 430.0, y) == (255, 210, 31))

  // The autopilot had sprayed these tiles on Breakfast.
  for y in 800..870 by 10 { expect kitchen_color(tab, 450.0, F64(y)).2 > 200 }

  tab.click("Fly!")
  wait(200ms)
  light = [kitchen_color(tab, 1080.0, 300.0), kitchen_color(tab, 850.0, 500.0)]
  tab.reload()
  tab.click("Fly!")
  wait(200ms)
  expect [kitchen_color(tab, 1080.0, 300.0), kitchen_color(tab, 850.0, 500.0)] == light
}

test "a kept route that can't be read, or breaks the rules, starts over, and the records stay" {
  set_time_limit(120s)
  tab = open_keeping(breakfast_code)
  tab.store(:local, records_key, record_for(breakfast_code))
  for text in unlawful_codes.map(code => "\"{code}\"") + ["\"lemon", "[1]", ""] {
    tab.store(:local, route_key, text)
    tab.reload()
    tab.click("My route")
    expect chosen_route(tab) == ["My route", "No par yet."]
  }

  tab.store(:local, route_key, "\"{breakfast_code}\"")
  expect chosen_route(tab) == ["My route", "Par is 41 seconds.", "Best 0:26.6"]
}

fn fly_mine(code: Str) -> BrowserTab {
  tab = open_keeping(code)
  tab.click("My route")
  tab.click("Fly!")
  wait(100ms)
  tab
}

// How much a place over the pot changes color, as it does when wisps drift past.
fn stir_over_the_pot(tab: BrowserTab) -> Int {
  var reds = List<Int>()
  for _ in 0..12 {
    wait(200ms)
    reds.push(kitchen_color(tab, 1282.0, 700.0).0)
  }

  (reds.max() else 0) - (reds.min() else 0)
}

test "the steam is drawn over the pot just when it's on, behind the menu and in a flight" {
  set_time_limit(120s)
  air = each("steam", "breeze")
  tab = open_keeping("lemonade.1500.1290-limeade.1700.1290-{air}")
  for button in ["My route", "Fly!"] {
    tab.click(button)
    expect (stir_over_the_pot(tab) > 10) == (air == "steam")
  }
}

test "a new bottle comes to the lemonade, and the advice says where that is" {
  set_time_limit(120s)
  (x, y, top) = each((1500, 1290, "the floor"), (1700, 400, "the tin shelf"))
  tab = fly_mine("lemonade.{x}.{y}-limeade.1700.1290-steam")
  waggle(tab, 1)
  tab.press("r")
  expect tab.texts(css(".coach")) == ["Down the sink. A new bottle is coming to {top}."]
  wait(2s)
  expect [reading(tab, "Lemonade"), reading(tab, "Spills")] == ["400 ml", "1"]
  expect tab.texts(css(".coach")) == ["Lemonade is honest and steady. Waggle ← and → for pressure."]
}

test "a flight keeps its layout when another tab changes My route, and the menu doesn't" {
  set_time_limit(120s)
  tab = fly_mine(breakfast_code)
  hold(tab, "left", 100ms)
  tab.store(:local, route_key, `"lemonade.430.1000-still"`)
  tab.click("Pause")
  tab.click("Start again")
  expect reading(tab, "Coasters") == "0 of 3"
  tab.click("Pause")
  tab.click("Menu")
  expect chosen_route(tab) == ["My route", "No par yet."] and tab.is_disabled("Fly!")
}
