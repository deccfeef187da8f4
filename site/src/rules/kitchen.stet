// Everything in the kitchen that the bottle can hit. The picture is drawn from these same lists.
import ./geometry { Point, Rect, rect }

pub const width = 2400.0
pub const height = 1350.0
pub const floor = 1290.0

pub const counter = rect(0.0, 1000.0, 1420.0, floor)
pub const hood = rect(1140.0, 510.0, 1410.0, 570.0)
pub const chimney = rect(1220.0, 0.0, 1330.0, 510.0)
pub const table_top = rect(1660.0, 1040.0, 2040.0, 1064.0)
pub const fridge = rect(2090.0, 620.0, 2400.0, floor)
pub const sill = rect(570.0, 800.0, 1000.0, 822.0)

pub const shelves: List<Rect> = [
  rect(0.0, 680.0, 290.0, 702.0),
  rect(0.0, 380.0, 340.0, 402.0),
  rect(580.0, 240.0, 1000.0, 262.0),
  rect(1570.0, 730.0, 1900.0, 752.0),
  rect(1520.0, 400.0, 1870.0, 422.0),
  rect(2080.0, 290.0, 2400.0, 312.0),
]

pub table Prop | bounds: Rect {
  toaster      | rect(40.0, 915.0, 175.0, 1000.0)
  jam          | rect(20.0, 600.0, 82.0, 680.0)
  books        | rect(0.0, 255.0, 120.0, 380.0)
  cereal       | rect(595.0, 105.0, 690.0, 240.0)
  cactus       | rect(925.0, 695.0, 980.0, 800.0)
  pot          | rect(1205.0, 915.0, 1345.0, 1000.0)
  tins         | rect(1530.0, 290.0, 1590.0, 400.0)
  teapot       | rect(1795.0, 655.0, 1885.0, 730.0)
  cake         | rect(1925.0, 965.0, 2025.0, 1040.0)
  radio        | rect(2290.0, 220.0, 2392.0, 290.0)
  cat          | rect(2285.0, 515.0, 2385.0, 620.0)
}

// These are thick, so that nothing is fast enough to pass through one in a tick.
const walls: List<Rect> = [
  rect(-500.0, floor, width + 500.0, floor + 500.0),
  rect(-500.0, -500.0, width + 500.0, 0.0),
  rect(-500.0, -500.0, 0.0, floor + 500.0),
  rect(width, -500.0, width + 500.0, floor + 500.0),
]

const furniture: List<Rect> = [counter, hood, chimney, table_top, fridge, sill]

// These have level tops, where drink can pool. The props are rounder than their bounds.
pub const fixtures: List<Rect> = walls + furniture + shelves

pub const solids: List<Rect> = fixtures + Prop.all.map(prop => prop.bounds)

pub fn is_solid(place: Point) -> Bool { solids.any(solid => solid.contains(place)) }
