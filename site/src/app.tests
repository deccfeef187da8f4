import test_tabs { css, open_tab }

test "the fridge is drawn where the bottle would hit it" with test_tabs {
  tab = open_tab("/")
  expect tab.color_at(css("canvas"), 1060.0, 580.0).r > 200
  expect tab.color_at(css("canvas"), 1030.0, 580.0).r < 200
}
