// What the player is doing in the editor.
import ./art/guides { Guides }
import ./my_route
import ./rules/camera { whole_kitchen }
import ./rules/drinks { Drink }
import ./rules/geometry { Point, point, rect }
import ./rules/kitchen
import ./rules/spots

const first_aim = point(800.0, 1000.0)

// How far an arrow key moves the cross. With Shift, it goes from one place to the next.
const stride = 50.0

pub var drink = Drink.cherryade
pub live guides = Guides { allowed: @allowed, cross: if @is_aiming_by_keys { @aim } else { none } }

// What came of the latest change.
pub var notice = ""

live allowed = my_route.layout.allowed_spots(@drink)
var aim = first_aim
var is_aiming_by_keys = false

pub fn begin() {
  choose(:cherryade)
  @aim = first_aim
  @is_aiming_by_keys = false
}

pub fn choose(chosen: Drink) {
  @drink = chosen
  @notice = ""
}

// A click only says which pixel it was in, and on a phone that's wider than a place. So the aim is
// taken from the pointer as it lifts, just before.
pub fn aim_at(event: PointerEvent) {
  exact =
    whole_kitchen.framing(point(event.width, event.height)).in_kitchen(point(event.x, event.y))

  // Scaling leaves a speck of error, which mustn't be what decides between two equal places.
  @aim = point(exact.x.round_to(2), exact.y.round_to(2))
  @is_aiming_by_keys = false
}

table direction_of(key: Str) -> Point? {
  "ArrowLeft"  => point(-1.0, 0.0)
  "ArrowRight" => point(1.0, 0.0)
  "ArrowUp"    => point(0.0, -1.0)
  "ArrowDown"  => point(0.0, 1.0)
  else         => none
}

// The arrows work wherever the focus is, and take it to the kitchen, so that Enter then places.
pub fn steer(event: KeyEvent) {
  direction = direction_of(event.key) else return
  event.prevent_default()
  moved = @aim + direction * (if event.shift { F64(spots.grid) } else { stride })
  @aim = rect(0.0, 0.0, kitchen.width, kitchen.height).nearest_to(moved)
  @is_aiming_by_keys = true
  @notice = "The cross is at ({@aim.x.to_fixed(0)}, {@aim.y.to_fixed(0)})."
  Window.focus("kitchen")
}

// Shift may still be down from aiming.
pub fn press_in_kitchen(event: KeyEvent) {
  if event.key is not ("Enter" | " ") { return }
  event.prevent_default()
  @is_aiming_by_keys = true
  place()
}

pub fn place() {
  @notice = if my_route.place(@drink, @aim) is some(spot) {
    "{@drink.title} is on {spot.place_name()}, at ({spot.x}, {spot.y})."
  } else {
    "No room for a coaster there."
  }
}

pub fn remove(removed: Drink) {
  my_route.remove(removed)
  @notice = "{removed.title} has no coaster now."
}
