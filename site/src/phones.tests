// What has to fit on a small touch screen.
import test_tabs { BoundingBox, BrowserTab, css }
import ./helpers/flying { fly_until }
import ./helpers/readings { reading }
import ./helpers/tabs { open_game_on_phone }
import ./rules/world { World }

with test_tabs

// The four phones that README.md names, a tablet and the steps in the styles, either way up.
const screens: List<(Int, Int)> = [
  (320, 568),
  (360, 720),
  (375, 667),
  (390, 800),
  (768, 1024),
  (320, 575),
  (320, 576),
  (359, 719),
  (479, 844),
  (480, 844),
  (768, 1055),
  (768, 1056),
  (768, 1120),
].flat_map(((short, long)) => [(short, long), (long, short)])

fn holds(outer: BoundingBox, inner: BoundingBox) -> Bool {
  holds_sideways(outer, inner)
    and outer.y <= inner.y
    and inner.y + inner.height <= outer.y + outer.height
}

fn holds_sideways(outer: BoundingBox, inner: BoundingBox) -> Bool {
  outer.x <= inner.x and inner.x + inner.width <= outer.x + outer.width
}

fn whole(width: Int, height: Int) -> BoundingBox {
  BoundingBox { x: 0.0, y: 0.0, width: F64(width), height: F64(height) }
}

test "on every phone, the pause cuts nothing off at either side, and doesn't scroll sideways" {
  set_time_limit(120s)
  tab = open_game_on_phone(1024, 768)
  tab.tap("Pause")
  var misfits = List<(Int, Int)>()
  for (width, height) in screens {
    tab.resize(width, height)
    (dialog, menu) = (tab.bounding_box(css("dialog")), tab.bounding_box("Menu"))
    fits = holds(whole(width, height), dialog)
      and tab.bounding_boxes(css("dialog *")).all(part => holds_sideways(dialog, part))
      and menu.x + menu.width < dialog.x + dialog.width
      and not tab.overflows_horizontally(css("html, dialog, dialog :is(p, button, kbd)"))
    if not fits { misfits.push((width, height)) }
  }

  expect misfits == []
}

test "the pause and the menu name the Mint button, and the pause's own buttons stay in sight" {
  set_time_limit(120s)
  (width, height) = each((390, 800), (800, 390), (667, 375))
  tab = open_game_on_phone(width, height)
  tab.tap("Pause")
  expect tab.texts(css("dialog .how kbd")) == ["←", "→", "Cap", "Mint"]
  (dialog, last) = (tab.bounding_box(css("dialog")), tab.bounding_box("Menu"))
  expect last.y + last.height < dialog.y + dialog.height <= F64(height)
  tab.tap("Menu")
  expect tab.texts(css(".panel .how kbd")) == ["←", "→", "Cap", "Mint"]
}

fn flight_misfits(tab: BrowserTab) -> List<(Int, Int)> {
  parts = css(".thumbs button, .tools button, .dashboard > div")
  screens.filter(((width, height)) => {
    tab.resize(width, height)
    (boxes, dashboard) = (tab.bounding_boxes(parts), tab.bounding_box(css(".dashboard")))
    thumbs = tab.bounding_boxes(css(".thumbs button"))
    fits = boxes.size == 13
      and boxes.all(box => holds(whole(width, height), box))
      and boxes.all(box => boxes.count(other => other.overlaps(box)) == 1)
      and thumbs.all(box => box.width >= 44.0 and not box.overlaps(dashboard))
      and not tab.overflows_horizontally(parts)
    not fits
  })
}

test "on every phone, the buttons and the readings are in sight, and none overlaps another" {
  set_time_limit(5m)
  tab = open_game_on_phone(
    address: "/#lemonade.430.1000-cherryade.185.680-blue_raspberry.740.800-still"
  )
  expect tab.texts(css(".thumbs button")) == ["←", "→", "Mint", "Cap"]
  expect flight_misfits(tab) == []

  // This lands on the drink that has the longest name. A small window is quicker to paint.
  tab.resize(320, 240)
  _ = fly_until(tab, World.new(:breakfast), flight => flight.landings() == 1)
  expect reading(tab, "Blue raspberry") == "400 ml"
  expect flight_misfits(tab) == []
}
