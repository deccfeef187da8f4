import test_tabs { BrowserTab, TestColor, css, wait }
import ./helpers/colors { kitchen_color }
import ./helpers/flying { hold }
import ./helpers/tabs { open_at_life_size, open_game, open_menu }

with test_tabs

const lemonade = (255, 210, 31)

test "the bottle is drawn with lemonade against its nozzle, and gas above that" {
  tab = open_game()

  // A bubble may be passing any one place, so this looks at several.
  expect [966.0, 970.0, 974.0].any(y => kitchen_color(tab, 430.0, y) == lemonade)
  expect kitchen_color(tab, 430.0, 896.0).2 > 230
}

test "each coaster is drawn where it lies, in the color of its drink" {
  tab = open_game()
  expect kitchen_color(tab, 740.0, 798.0) == (255, 143, 207)
  expect kitchen_color(tab, 185.0, 678.0) == (238, 51, 85)
  expect kitchen_color(tab, 835.0, 238.0) == (242, 143, 36)
}

// How far down a column of the canvas the lemonade begins.
fn surface_at(tab: BrowserTab, x: F64) -> Int {
  for y in 330..370 {
    if tab.color_at(css("canvas"), x, F64(y)).b < 40 { return y }
  }

  panic("there's no lemonade in that column")
}

test "in a leaning bottle the drink is drawn level, and fills four fifths of it" {
  tab = open_at_life_size()
  tab.key_down("right")
  wait(6s)

  // The body is 49 wide and begins 55 above the middle. A fifth of the bottle is its top 19 or so.
  (left, right) = (surface_at(tab, 448.0), surface_at(tab, 474.0))
  expect (left - right).abs() <= 1 and 341 <= left <= 347
}

test "the gauges' bars are as long as their figures say" {
  tab = open_game()
  widths = tab.bounding_boxes(css(".level")).map(bar => bar.width)
  track = tab.bounding_boxes(css(".track"))[0]
  expect widths.map(width => (width / track.width * 1000.0).round()) == [75.0, 1000.0, 1000.0]

  // A full bottle hovers at 1.68 of lemonade's 4 bars.
  expect ((tab.bounding_box(css(".mark")).x - track.x) / track.width).is_near(0.42, 0.005)
}

test "a flight starts in a clean kitchen, lit for its own time of day" {
  tab = open_menu()
  tab.set_frame_rate(10)
  wait(6s)
  tab.click("Fly!")
  wait(200ms)

  // The autopilot has just sprayed these tiles with lemonade, which has hardly any blue in it.
  for y in 800..870 by 10 { expect kitchen_color(tab, 450.0, F64(y)).2 > 200 }
  expect kitchen_color(tab, 1080.0, 300.0).1 > 200

  tab.click("Pause")
  tab.click("Menu")
  tab.click("Midnight snack")
  tab.click("Fly!")
  wait(200ms)
  expect kitchen_color(tab, 1080.0, 300.0).1 < 150
}

test "a coaster that's out of sight gets a pointer in its color, at the edge that it's beyond" {
  tab = open_at_life_size()
  hold(tab, "left", 100ms)
  wait(4s)

  // The ginger beer is at x = 835, above the top of the screen.
  expect tab.color_at(css("canvas"), 835.0, 82.0) == TestColor { r: 242, g: 143, b: 36, a: 255 }
}
