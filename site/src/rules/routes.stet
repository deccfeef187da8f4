// The trips round the kitchen: where their coasters lie, and how the air moves.
import ./air { Air }
import ./codes
import ./drinks { Drink }
import ./geometry { Point, point }
import ./layout { Layout, are_spaced }
import ./par
import ./spots { Spot, is_open, open_spots, spot_at }

pub const coaster_radius = 62.0

// `ground` is the middle of the coaster, on the surface that it lies on.
pub data Coaster { ground: Point, drink: Drink, place: Text }

pub type Route = breakfast | teatime | midnight | mine(Layout) | shared(Layout)

pub const built_in: List<Route> = [:breakfast, :teatime, :midnight]

// The route that a link's code describes, if it's one that could have been laid out and flown.
pub fn Route.linked(code: Str) -> Route? {
  claim if result is some(route) { route is :shared(_) and route.can_be_flown() }
  claim if codes.parse(code) is some(layout) and layout.coasters.size >= 2 {
    identical(result, some(Route.shared(layout)))
  } else {
    result is none
  }

  route = Route.shared(try codes.parse(code))
  if route.can_be_flown() { route } else { none }
}

// A link opens exactly the layout that it was copied from.
pub proof fn links_open_their_layout(layout: Layout) {
  claim if layout.coasters.size >= 2 and codes.write(layout) returns code {
    if Route.linked(code) returns opened { identical(opened, some(Route.shared(layout))) }
  }
}

pub fn Route.layout(self) -> read Layout? {
  match self {
    :mine(layout) | :shared(layout) => layout
    else => none
  }
}

pub fn Route.title(self) -> Str {
  match self {
    :breakfast => "Breakfast"
    :teatime => "Teatime"
    :midnight => "Midnight snack"
    :mine(_) => "My route"
    :shared(_) => "Shared route"
  }
}

// This is for the name of a file, or of a built-in route's record.
pub fn Route.short_name(self) -> Str {
  match self {
    :breakfast => "breakfast"
    :teatime => "teatime"
    :midnight => "midnight"
    :mine(_) => "my-route"
    :shared(_) => "shared-route"
  }
}

pub fn Route.summary(self) -> Text {
  match self {
    :breakfast => "Three short hops, in still air."
    :teatime => "Across the stove, where the pot is steaming."
    :midnight => "The long way round, with the window open."
    else => if @can_be_flown() { "Par is {@par_seconds()} seconds." } else { "No par yet." }
  }
}

pub fn Route.par_seconds(self) -> Int {
  match self {
    :breakfast => 40
    :teatime => 60
    :midnight => 90
    :mine(layout) | :shared(layout) => par.seconds_for(layout)
  }
}

pub fn Route.next(self) -> Route? {
  match self {
    :breakfast => Route.teatime
    :teatime => Route.midnight
    else => none
  }
}

const breakfast_coasters: List<Coaster> = [
  coaster(430.0, 1000.0, :lemonade, "the counter"),
  coaster(740.0, 800.0, :cream_soda, "the windowsill"),
  coaster(185.0, 680.0, :cherryade, "the jam shelf"),
  coaster(835.0, 240.0, :ginger_beer, "the cereal shelf"),
]

const teatime_coasters: List<Coaster> = [
  coaster(740.0, 800.0, :lemonade, "the windowsill"),
  coaster(1780.0, 1040.0, :ginger_beer, "the table"),
  coaster(2190.0, 620.0, :limeade, "the fridge"),
  coaster(1740.0, 400.0, :blue_raspberry, "the tin shelf"),
  coaster(1680.0, 730.0, :cherryade, "the teapot shelf"),
]

const midnight_coasters: List<Coaster> = [
  coaster(2185.0, 290.0, :lemonade, "the radio shelf"),
  coaster(1680.0, 730.0, :cream_soda, "the teapot shelf"),
  coaster(1840.0, 1290.0, :ginger_beer, "the floor under the table"),
  coaster(740.0, 800.0, :blue_raspberry, "the windowsill"),
  coaster(835.0, 240.0, :limeade, "the cereal shelf"),
  coaster(235.0, 380.0, :cherryade, "the bookshelf"),
]

fn coaster(x: F64, y: F64, drink: Drink, place: Str) -> Coaster {
  Coaster { ground: point(x, y), drink, place }
}

// A flight starts on the first of these, and has to land on each of the others, in any order.
pub fn Route.coasters(self) -> [Coaster] {
  match self {
    :breakfast => breakfast_coasters
    :teatime => teatime_coasters
    :midnight => midnight_coasters
    :mine(layout) | :shared(layout) => layout.coasters
  }
}

// The build finds these, which saves the proof from having to.
const built_in_spots: List<Spot> = open_spots().filter(
  spot => built_in.any(route => route.coasters().any(coaster => coaster.ground == spot.ground()))
)

// On every route, each coaster has a drink of its own, at an allowed place.
pub proof fn coasters_are_allowed(route: Route) {
  spec coasters = route.coasters()
  claim coasters[0].drink == :lemonade
  claim every coaster in coasters {
    is_open(spot_at(coaster.ground)) and coaster.ground == spot_at(coaster.ground).ground()
  }

  claim every i, one in coasters {
    every j, other in coasters {
      i == j
        or (one.drink != other.drink and are_spaced(spot_at(one.ground), spot_at(other.ground)))
    }
  }

  if route.layout() is some(layout) {
    prove every i, placing in layout.placings {
      spot_at(coasters[i].ground) == placing.spot and coasters[i].ground == placing.spot.ground()
    } by {
      spots.loses_nothing_as_a_point(placing.spot)
    }
  } else {
    prove every coaster in coasters {
      built_in_spots.any(spot => identical(coaster.ground, spot.ground()))
    }

    prove every spot in built_in_spots { is_open(spot) }
  }
}

// With only the coaster that it starts on, a flight would have nowhere to go.
pub fn Route.can_be_flown(self) -> Bool { @coasters().size >= 2 }

pub fn Route.air(self) -> Air {
  match self {
    :breakfast => :still
    :teatime => :steam
    :midnight => :breeze
    :mine(layout) | :shared(layout) => layout.air
  }
}

pub fn Route.wind_at(self, place: Point) -> Point { @air().wind_at(place) }
