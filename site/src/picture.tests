import test_tabs
import ./playing { kitchen_color, open_game }

with test_tabs

const lemonade = (255, 210, 31)

test "the bottle is drawn with lemonade against its nozzle, and gas above that" {
  tab = open_game()

  // A bubble may be passing any one place, so this looks at several.
  expect [966.0, 970.0, 974.0].any(y => kitchen_color(tab, 430.0, y) == lemonade)
  expect kitchen_color(tab, 430.0, 896.0).2 > 230
}

test "each coaster is drawn where it lies, in the color of its drink" {
  tab = open_game()
  expect kitchen_color(tab, 740.0, 798.0) == (255, 143, 207)
  expect kitchen_color(tab, 185.0, 678.0) == (238, 51, 85)
  expect kitchen_color(tab, 835.0, 238.0) == (242, 143, 36)
}
