import test_tabs { css, open_tab, wait }

test "the bottle is drawn on the counter, full of lemonade" with test_tabs {
  tab = open_tab("/")
  tab.resize(1400, 760)
  wait(50ms)
  color = tab.color_at(css("canvas"), 430.0, 436.0)
  expect color.r > 240 and color.g > 200 and color.b < 200
}
