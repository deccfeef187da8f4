// The pause lies over the touch buttons, so a tap that's meant for it can come down on Mint.
import test_tabs { BoundingBox, BrowserTab, css, wait }
import ./playing { reading }
import ./touch { open_on_phone, rock, stab }

with test_tabs

fn paused_on_phone(width: Int = 800, height: Int = 390) -> BrowserTab {
  tab = open_on_phone(width, height)
  rock(tab, "Tilt left")
  tab.tap("Pause")
  tab
}

fn overlap(one: BoundingBox, other: BoundingBox) -> BoundingBox {
  require one.overlaps(other)

  (x, y) = (max(one.x, other.x), max(one.y, other.y))
  width = min(one.x + one.width, other.x + other.width) - x
  height = min(one.y + one.height, other.y + other.height) - y
  BoundingBox { x, y, width, height }
}

test "a double tap on Carry on, where it lies over Mint, keeps the mint" {
  set_time_limit(120s)
  (width, height) = each((800, 390), (667, 375), (844, 390))
  tab = paused_on_phone(width, height)
  place = overlap(tab.bounding_box("Carry on"), tab.bounding_box(css("button.mint")))
  stab(tab, place)
  wait(150ms)
  stab(tab, place)
  expect tab.count(css("dialog")) == 0 and reading(tab, "Mint") == "Ready"
  expect reading(tab, "Pressure").starts_with("0.")
  wait(2s)
  expect reading(tab, "Mint") == "Ready"
  tab.tap("Mint")
  expect reading(tab, "Mint") == "Used"
}
