// What the page tests share.
import test_tabs { BrowserTab, css, open_blank_tab, open_tab, wait }
import ./art/colors { color_of }
import ./rules/bottle { Controls }
import ./rules/drinks { Drink }
import ./rules/flight { Flight }
import ./rules/pilot { Pilot, reaction_ticks }
import ./rules/world { World }

// At this rate a frame is six ticks.
pub fn open_menu() -> BrowserTab {
  tab = open_tab("/")
  tab.set_frame_rate(20)
  wait(100ms)
  tab
}

pub const route_key = "lemonade-lander-route"

// The menu at `address`, in a browser that has kept this as My route.
pub fn open_keeping(code: Str, address: Str = "/", browser: Str = "tab") -> BrowserTab {
  tab = open_blank_tab(browser: browser)
  tab.store(:local, route_key, "\"{code}\"")
  tab.visit(address)
  tab.set_frame_rate(20)
  wait(100ms)
  tab
}

// The saved records, with just a time of 0:26.6 for this layout.
pub fn record_for(code: Str) -> Text { `{"routes":{"` + code + `":{"ticks":3200,"lemons":3}}}` }

// What the menu says of the route that's chosen: its title, its summary and any best time.
pub fn chosen(tab: BrowserTab) -> List<Text> {
  tab.texts(css(".route[aria-pressed=true] > :is(b, small)"))
}

// Whether a coaster of this drink is drawn here, while the whole kitchen shows. It looks on both
// sides of a waiting bottle's cap, since a bubble may be passing.
pub fn shows_coaster(tab: BrowserTab, drink: Drink, x: Int, y: Int) -> Bool {
  [-20, -14, 14, 20].any(side => {
    (red, green, blue) = kitchen_color(tab, F64(x + side), F64(y - 2))
    "#{red.hex(2)}{green.hex(2)}{blue.hex(2)}" == color_of(drink)
  })
}

pub fn open_game() -> BrowserTab {
  tab = open_menu()
  tab.click("Fly!")
  wait(100ms)
  tab
}

// On a canvas of 1400 by 760, a close-up has one pixel for each unit, and the bottle is at y = 380.
pub fn open_at_life_size() -> BrowserTab {
  tab = open_game()
  tab.resize(1400, 760 + 800 - tab.bounding_box(css("canvas")).height.round().to_int_clamped())
  tab
}

pub fn hold(tab: BrowserTab, key: Str, time: Duration) {
  tab.key_down(key)
  wait(time)
  tab.key_up(key)
}

pub fn waggle(tab: BrowserTab, times: Int) {
  for _ in 0..times {
    hold(tab, "left", 150ms)
    hold(tab, "right", 150ms)
  }
}

// Hops a little way up from the first coaster, and comes down fallen to the right.
pub fn topple(tab: BrowserTab) {
  waggle(tab, 8)
  wait(1s)
  tab.key_down("space")
  wait(200ms)
  tab.key_down("right")
  wait(150ms)
  tab.key_up("space")
  wait(500ms)
  tab.key_up("right")
}

// The dashboard's reading under a name.
pub fn reading(tab: BrowserTab, name: Str) -> Text {
  position = tab.texts(css(".dashboard dt")).find(name) else panic("nothing is called {name}")
  tab.texts(css(".dashboard dd:not(.track)"))[position]
}

// The pressure, the fizz that's left and the mint.
pub fn mint_readings(tab: BrowserTab) -> List<Text> {
  ["Pressure", "Fizz left", "Mint"].map(name => reading(tab, name))
}

// Whether it's paused, whether the sound is on, and the spills.
pub fn choices(tab: BrowserTab) -> (Int, Text?, Text) {
  (tab.count(css("dialog")), tab.attribute("Sound", "aria-pressed"), reading(tab, "Spills"))
}

// The color at a place in the kitchen, while the whole of it is showing.
pub fn kitchen_color(tab: BrowserTab, x: F64, y: F64) -> (Int, Int, Int) {
  (across, down) = kitchen_pixel(tab, x, y)
  color = tab.color_at(css("canvas"), across, down)
  (color.r, color.g, color.b)
}

pub fn kitchen_pixel(tab: BrowserTab, x: F64, y: F64) -> (F64, F64) {
  canvas = tab.bounding_box(css("canvas"))
  scale = min(canvas.width / 2500.0, canvas.height / 1450.0)
  (canvas.width / 2.0 + (x - 1200.0) * scale, canvas.height / 2.0 + (y - 675.0) * scale)
}

pub fn click_kitchen(tab: BrowserTab, x: F64, y: F64) {
  (across, down) = kitchen_pixel(tab, x, y)
  tab.point_at(css("canvas"), across, down)
  tab.pointer_down()
  tab.pointer_up()
}

// Chooses a drink in the editor, clicks in the kitchen, and returns what the editor says.
pub fn set_out(tab: BrowserTab, drink: Drink, x: F64, y: F64) -> Text {
  tab.click(drink.title)
  click_kitchen(tab, x, y)
  tab.texts(css(".notice"))[0]
}

// What the editor lists for each drink that has a coaster.
pub fn listed(tab: BrowserTab) -> List<Text> {
  spots = tab.texts(css(".drink small"))
  Drink.all
    .map(drink => "{drink.title} {spots[Int(drink)]}")
    .filter(row => not row.ends_with("No coaster"))
}

// Presses and lets go of whichever keys differ.
pub fn change_keys(tab: BrowserTab, from: Controls, to: Controls) {
  for (key, was_down, is_down) in [
    ("left", from.turn == :left, to.turn == :left),
    ("right", from.turn == :right, to.turn == :right),
    ("up", from.is_cap_open, to.is_cap_open),
  ] {
    if is_down and not was_down { tab.key_down(key) }
    if was_down and not is_down { tab.key_up(key) }
  }
}

// Flies the page by its keys, as the autopilot flies a world of its own, and returns that world.
// The two have to start out the same.
pub fn fly_to_the_end(tab: BrowserTab, take world: World) -> World {
  fly_until(tab, world, flight => flight.stage == :finished)
}

// The same, up to the first frame that ends with `is_done`. Then it lets go of the keys.
pub fn fly_until(tab: BrowserTab, take world: World, is_done: fn(Flight) -> Bool) -> World {
  var pilot = Pilot(), held = Controls {}, frames = 0
  while not is_done(world.flight) {
    controls = pilot.steer(world.flight)
    if controls != held {
      wait(50ms * replace(edit frames, 0))
      change_keys(tab, held, controls)
      held = controls
    }

    for _ in 0..reaction_ticks { _ = world.advance(controls) }
    frames += 1
  }

  wait(50ms * frames)
  change_keys(tab, held, Controls {})
  world
}
