// What has to fit on a small touch screen.
import test_tabs { BoundingBox, BrowserTab, css }
import ./helpers/flying { fly_until }
import ./helpers/readings { reading }
import ./helpers/tabs { open_game_on_phone }
import ./rules/world { World }

with test_tabs

test "the pause shows the whole of Menu on a narrow phone" {
  set_time_limit(120s)
  (width, height) = each((360, 720), (320, 568))
  tab = open_game_on_phone(width, height)
  tab.tap("Pause")
  (dialog, menu) = (tab.bounding_box(css("dialog")), tab.bounding_box("Menu"))
  expect menu.x + menu.width < dialog.x + dialog.width
}

test "the tilt buttons are clear of the dashboard on a small phone on its side" {
  set_time_limit(120s)
  tab = open_game_on_phone(568, 320)
  expect not tab.bounding_box("Tilt left").overlaps(tab.bounding_box(css(".dashboard")))
}

// The four phones that README.md names, and sizes at the steps in the styles, either way up.
const screens: List<(Int, Int)> = [
  (320, 568),
  (360, 720),
  (375, 667),
  (390, 800),
  (320, 575),
  (320, 576),
  (359, 719),
  (479, 844),
  (480, 844),
  (768, 1055),
  (768, 1056),
  (768, 1120),
].flat_map(((short, long)) => [(short, long), (long, short)])

fn holds(outer: BoundingBox, inner: BoundingBox) -> Bool {
  holds_sideways(outer, inner)
    and outer.y <= inner.y
    and inner.y + inner.height <= outer.y + outer.height
}

fn holds_sideways(outer: BoundingBox, inner: BoundingBox) -> Bool {
  outer.x <= inner.x and inner.x + inner.width <= outer.x + outer.width
}

fn whole(width: Int, height: Int) -> BoundingBox {
  BoundingBox { x: 0.0, y: 0.0, width: F64(width), height: F64(height) }
}

test "on every phone, the pause cuts nothing off at either side, and doesn't scroll sideways" {
  set_time_limit(120s)
  tab = open_game_on_phone()
  tab.tap("Pause")
  var misfits = List<(Int, Int)>()
  for (width, height) in screens {
    tab.resize(width, height)
    dialog = tab.bounding_box(css("dialog"))
    fits = holds(whole(width, height), dialog)
      and tab.bounding_boxes(css("dialog *")).all(part => holds_sideways(dialog, part))
      and not tab.overflows_horizontally(css("html, dialog, dialog :is(p, button, kbd)"))
    if not fits { misfits.push((width, height)) }
  }

  expect misfits == []
}

// Lands on the drink that has the longest name.
fn fly_to_blue_raspberry() -> BrowserTab {
  link = "/#lemonade.430.1000-cherryade.185.680-blue_raspberry.740.800-still"
  tab = open_game_on_phone(320, 240, address: link)
  _ = fly_until(tab, World.new(:breakfast), flight => flight.landings() == 1)
  expect reading(tab, "Blue raspberry") == "400 ml"
  tab
}

test "on every phone, the buttons and the readings are in sight, and none overlaps another" {
  set_time_limit(5m)
  tab = fly_to_blue_raspberry()
  parts = css(".thumbs button, .tools button, .dashboard > div")
  var misfits = List<(Int, Int)>()
  for (width, height) in screens {
    tab.resize(width, height)
    boxes = tab.bounding_boxes(parts)
    fits = boxes.size == 13
      and boxes.all(box => holds(whole(width, height), box))
      and boxes.all(box => boxes.count(other => other.overlaps(box)) == 1)
      and not tab.overflows_horizontally(parts)
    if not fits { misfits.push((width, height)) }
  }

  expect misfits == []
}
