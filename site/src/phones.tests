// What has to fit on a small touch screen.
import test_tabs { css }
import ./touch { open_on_phone }

with test_tabs

test "the pause shows the whole of Menu on a narrow phone" {
  set_time_limit(120s)
  (width, height) = each((360, 720), (320, 568))
  tab = open_on_phone(width, height)
  tab.tap("Pause")
  (dialog, menu) = (tab.bounding_box(css("dialog")), tab.bounding_box("Menu"))
  expect menu.x + menu.width < dialog.x + dialog.width
}

test "the tilt buttons are clear of the dashboard on a small phone on its side" {
  set_time_limit(120s)
  tab = open_on_phone(568, 320)
  expect not tab.bounding_box("Tilt left").overlaps(tab.bounding_box(css(".dashboard")))
}
