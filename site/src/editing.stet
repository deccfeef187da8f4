// What the player is doing in the editor.
import ./art/guides { Guides }
import ./my_route
import ./rules/camera { whole_kitchen }
import ./rules/drinks { Drink }
import ./rules/geometry { point }

pub var drink = Drink.cherryade
pub live guides = Guides { allowed: my_route.layout.allowed_spots(@drink) }

// What came of the latest change.
pub var notice = ""

var aim = point(800.0, 1000.0)

pub fn begin() { choose(:cherryade) }

pub fn choose(chosen: Drink) {
  @drink = chosen
  @notice = ""
}

// A click only says which pixel it was in, and on a phone that's wider than a place. So the aim is
// taken from the pointer as it lifts, just before.
pub fn aim_at(event: PointerEvent) {
  exact =
    whole_kitchen.framing(point(event.width, event.height)).in_kitchen(point(event.x, event.y))

  // Scaling leaves a speck of error, which mustn't be what decides between two equal places.
  @aim = point(exact.x.round_to(2), exact.y.round_to(2))
}

pub fn place() {
  @notice = if my_route.place(@drink, @aim) is some(spot) {
    "{@drink.title} is on {spot.place_name()}, at ({spot.x}, {spot.y})."
  } else {
    "No room for a coaster there."
  }
}

pub fn remove(removed: Drink) {
  my_route.remove(removed)
  @notice = "{removed.title} has no coaster now."
}
