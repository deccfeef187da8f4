// Laying out a route.
import test_tabs { BrowserTab, css }
import ../rules/drinks { Drink }
import ../rules/geometry { point }
import ./colors { whole_view }

pub fn click_kitchen(tab: BrowserTab, x: F64, y: F64) {
  pixel = whole_view(tab).on_screen(point(x, y))
  tab.point_at(css("canvas"), pixel.x, pixel.y)
  tab.pointer_down()
  tab.pointer_up()
}

// Chooses a drink in the editor, clicks in the kitchen, and returns what the editor says.
pub fn set_out(tab: BrowserTab, drink: Drink, x: F64, y: F64) -> Text {
  tab.click(drink.title)
  click_kitchen(tab, x, y)
  tab.texts(css(".notice"))[0]
}

// What the editor lists for each drink that has a coaster.
pub fn listed(tab: BrowserTab) -> List<Text> {
  spots = tab.texts(css(".drink small"))
  Drink.all
    .map(drink => "{drink.title} {spots[Int(drink)]}")
    .filter(row => not row.ends_with("No coaster"))
}
