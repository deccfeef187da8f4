// What the canvas and the saved picture show.
import test_tabs { BrowserTab, css }
import ../art/colors { color_of }
import ../rules/camera { Framing }
import ../rules/drinks { Drink }
import ../rules/geometry { Point, point }
import ./png_reader { Picture }

// Red, green and blue.
pub type Color = (Int, Int, Int)

// How the kitchen lies on the canvas while the whole of it shows. This is worked out apart from the
// game's camera.
pub fn whole_view(tab: BrowserTab) -> Framing {
  canvas = tab.bounding_box(css("canvas"))
  screen = point(canvas.width, canvas.height)
  scale = min(screen.x / 2500.0, screen.y / 1450.0)
  Framing { scale, offset: screen / 2.0 - point(1200.0, 675.0) * scale, screen }
}

// The color at a place in the kitchen, which lies on the canvas as `framing` says.
pub fn color_in(tab: BrowserTab, framing: Framing, place: Point) -> Color {
  pixel = framing.on_screen(place)
  color = tab.color_at(css("canvas"), pixel.x, pixel.y)
  (color.r, color.g, color.b)
}

// The same, while the whole kitchen shows.
pub fn kitchen_color(tab: BrowserTab, x: F64, y: F64) -> Color {
  color_in(tab, whole_view(tab), point(x, y))
}

// Whether a coaster of this drink is drawn here, while the whole kitchen shows. It looks on both
// sides of a waiting bottle's cap, since a bubble may be passing.
pub fn shows_coaster(tab: BrowserTab, drink: Drink, x: Int, y: Int) -> Bool {
  [-20, -14, 14, 20].any(side => {
    (red, green, blue) = kitchen_color(tab, F64(x + side), F64(y - 2))
    "#{red.hex(2)}{green.hex(2)}{blue.hex(2)}" == color_of(drink)
  })
}

// The saved picture has one pixel for each unit, inside a border of 40.
pub fn saved_color(picture: Picture, x: F64, y: F64) -> Color {
  picture.color_at((x + 40.0).to_int_clamped(), (y + 40.0).to_int_clamped())
}
