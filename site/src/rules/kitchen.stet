// Everything in the kitchen that the bottle can hit. The picture is drawn from these same lists.
import ./geometry { Point, Rect, rect }

pub const width = 2400.0
pub const height = 1350.0
pub const floor = 1290.0

pub const counter = rect(0.0, 1000.0, 1420.0, floor)
pub const hood = rect(1140.0, 510.0, 1410.0, 570.0)
pub const chimney = rect(1220.0, 0.0, 1330.0, 510.0)
pub const table_top = rect(1660.0, 1040.0, 2040.0, 1064.0)
pub const fridge = rect(2090.0, 620.0, 2400.0, floor)
pub const sill = rect(570.0, 800.0, 1000.0, 822.0)

const jam_shelf = rect(0.0, 680.0, 290.0, 702.0)
const bookshelf = rect(0.0, 380.0, 340.0, 402.0)
const cereal_shelf = rect(580.0, 240.0, 1000.0, 262.0)
const teapot_shelf = rect(1570.0, 730.0, 1900.0, 752.0)
const tin_shelf = rect(1520.0, 400.0, 1870.0, 422.0)
const radio_shelf = rect(2080.0, 290.0, 2400.0, 312.0)

pub const shelves: List<Rect> = [
  jam_shelf,
  bookshelf,
  cereal_shelf,
  teapot_shelf,
  tin_shelf,
  radio_shelf,
]

// The tops that a coaster could lie on. The chimney has none, and leaves too little of the hood's.
pub table Top  | title: Str         | bounds: Rect {
  floor        | "the floor"        | rect(0.0, floor, width, height)
  counter      | "the counter"      | counter
  table_top    | "the table"        | table_top
  fridge       | "the fridge"       | fridge
  sill         | "the windowsill"   | sill
  jam_shelf    | "the jam shelf"    | jam_shelf
  bookshelf    | "the bookshelf"    | bookshelf
  cereal_shelf | "the cereal shelf" | cereal_shelf
  teapot_shelf | "the teapot shelf" | teapot_shelf
  tin_shelf    | "the tin shelf"    | tin_shelf
  radio_shelf  | "the radio shelf"  | radio_shelf
}

pub table Prop | bounds: Rect {
  toaster      | rect(40.0, 915.0, 175.0, 1000.0)
  jam          | rect(20.0, 600.0, 82.0, 680.0)
  books        | rect(0.0, 255.0, 120.0, 380.0)
  cereal       | rect(595.0, 105.0, 690.0, 240.0)
  cactus       | rect(925.0, 695.0, 980.0, 800.0)
  pot          | rect(1205.0, 915.0, 1345.0, 1000.0)
  tins         | rect(1530.0, 290.0, 1590.0, 400.0)
  teapot       | rect(1795.0, 655.0, 1885.0, 730.0)
  cake         | rect(1925.0, 965.0, 2025.0, 1040.0)
  radio        | rect(2290.0, 220.0, 2392.0, 290.0)
  cat          | rect(2285.0, 515.0, 2385.0, 620.0)
}

// Where a prop is solid. Like its drawing, this is measured from the top left corner of its bounds,
// and the two have to agree to within 12 units. Small notches are left out, as they'd catch a foot.
table parts_of(prop: Prop) -> List<Rect> {
  :toaster => [rect(32.0, 0.0, 102.0, 15.0), rect(1.0, 15.0, 134.0, 85.0)]
  :books   => [rect(0.0, 6.0, 120.0, 125.0)]
  :cactus  => [
    rect(18.0, 1.0, 38.0, 62.0),   // trunk
    rect(1.0, 17.0, 18.0, 46.0),   // left arm
    rect(38.0, 10.0, 55.0, 37.0),  // right arm
    rect(3.0, 62.0, 52.0, 105.0),  // pot
  ]
  :pot     => [rect(0.0, 0.0, 140.0, 30.0), rect(10.0, 30.0, 130.0, 85.0)]
  :teapot  => [
    rect(41.0, 1.0, 53.0, 14.0),   // knob
    rect(26.0, 14.0, 68.0, 75.0),  // belly
    rect(4.0, 21.0, 26.0, 56.0),   // spout
    rect(68.0, 25.0, 88.0, 58.0),  // handle
  ]
  :cake    => [rect(5.0, 5.0, 95.0, 75.0)]
  :cat     => [
    rect(2.0, 6.0, 68.0, 56.0),     // head
    rect(10.0, 39.0, 86.0, 105.0),  // body
    rect(86.0, 54.0, 99.0, 105.0),  // rump
  ]
  else     => [rect(0.0, 0.0, prop.bounds.width(), prop.bounds.height())]
}

fn placed(part: Rect, prop: Prop) -> Rect {
  (x, y) = (prop.bounds.left, prop.bounds.top)
  rect(x + part.left, y + part.top, x + part.right, y + part.bottom)
}

// These are thick, so that nothing is fast enough to pass through one in a tick.
const walls: List<Rect> = [
  rect(-500.0, floor, width + 500.0, floor + 500.0),
  rect(-500.0, -500.0, width + 500.0, 0.0),
  rect(-500.0, -500.0, 0.0, floor + 500.0),
  rect(width, -500.0, width + 500.0, floor + 500.0),
]

const furniture: List<Rect> = [counter, hood, chimney, table_top, fridge, sill]

// These have level tops, where drink can pool. The props are rounder than their parts.
pub const fixtures: List<Rect> = walls + furniture + shelves

pub const solids: List<Rect> =
  fixtures + Prop.all.flat_map(prop => parts_of(prop).map(part => placed(part, prop)))

pub fn is_solid(place: Point) -> Bool { solids.any(solid => solid.contains(place)) }
