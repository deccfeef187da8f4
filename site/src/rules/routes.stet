// The three trips round the kitchen: where their coasters lie, and how the air moves.
import ./drinks { Drink }
import ./geometry { Point, Rect, point, rect }

pub const coaster_radius = 62.0

// `ground` is the middle of the coaster, on the surface that it lies on.
pub data Coaster { ground: Point, drink: Drink, place: Text }

pub table Draft | area: Rect                         | push: Point {
  steam         | rect(1185.0, 570.0, 1365.0, 915.0) | point(0.0, -170.0)
  breeze        | rect(600.0, 420.0, 1200.0, 800.0)  | point(90.0, 0.0)
}

pub table Route | title: Str       | summary: Str                                   | par_seconds: Int {
  breakfast     | "Breakfast"      | "Three short hops, in still air."              | 40
  teatime       | "Teatime"        | "Across the stove, where the pot is steaming." | 60
  midnight      | "Midnight snack" | "The long way round, with the window open."    | 90
}

const breakfast_coasters: List<Coaster> = [
  coaster(430.0, 1000.0, :lemonade, "the counter"),
  coaster(740.0, 800.0, :cream_soda, "the windowsill"),
  coaster(185.0, 680.0, :cherryade, "the jam shelf"),
  coaster(835.0, 240.0, :ginger_beer, "the cereal shelf"),
]

const teatime_coasters: List<Coaster> = [
  coaster(740.0, 800.0, :lemonade, "the windowsill"),
  coaster(1780.0, 1040.0, :ginger_beer, "the table"),
  coaster(2190.0, 620.0, :limeade, "the fridge"),
  coaster(1740.0, 400.0, :blue_raspberry, "the tin shelf"),
  coaster(1680.0, 730.0, :cherryade, "the teapot shelf"),
]

const midnight_coasters: List<Coaster> = [
  coaster(2185.0, 290.0, :lemonade, "the radio shelf"),
  coaster(1680.0, 730.0, :cream_soda, "the teapot shelf"),
  coaster(1840.0, 1290.0, :ginger_beer, "the floor under the table"),
  coaster(740.0, 800.0, :blue_raspberry, "the windowsill"),
  coaster(835.0, 240.0, :limeade, "the cereal shelf"),
  coaster(235.0, 380.0, :cherryade, "the bookshelf"),
]

fn coaster(x: F64, y: F64, drink: Drink, place: Str) -> Coaster {
  Coaster { ground: point(x, y), drink, place }
}

// A flight starts on the first of these, and has to land on each of the others, in any order.
pub fn Route.coasters(self) -> [Coaster] {
  match self {
    :breakfast => breakfast_coasters
    :teatime => teatime_coasters
    :midnight => midnight_coasters
  }
}

pub table has_draft(route: Route, draft: Draft) -> Bool {
  :teatime  | :steam  => true
  :midnight | :breeze => true
  _         | _       => false
}

pub fn Route.wind_at(self, place: Point) -> Point {
  var wind = point(0.0, 0.0)
  for draft in Draft.all {
    if has_draft(self, draft) and draft.area.contains(place) { wind += draft.push }
  }

  wind
}
