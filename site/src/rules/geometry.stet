// Places in the kitchen. The y axis points down, and so a positive angle turns clockwise.
import math { pi, tau }
import vectors { Vec2, vec2 }

pub type Point = Vec2<F64>

pub fn point(x: F64, y: F64) -> Point { vec2(x, y) }

pub fn turned(vector: Point, angle: F64) -> Point { vector.rotate(point(angle.cos(), angle.sin())) }

// The same direction, as an angle from -pi to pi.
pub fn wrapped(angle: F64) -> F64 { (angle + pi).floor_mod(tau) - pi }

pub data Rect { left: F64, top: F64, right: F64, bottom: F64 }

pub fn rect(left: F64, top: F64, right: F64, bottom: F64) -> Rect {
  Rect { left, top, right, bottom }
}

pub fn Rect.width(self) -> F64 { @right - @left }
pub fn Rect.height(self) -> F64 { @bottom - @top }
pub fn Rect.middle(self) -> Point { point((@left + @right) / 2.0, (@top + @bottom) / 2.0) }

pub fn Rect.contains(self, place: Point) -> Bool {
  @left <= place.x <= @right and @top <= place.y <= @bottom
}

// Two that only touch don't overlap.
pub fn Rect.overlaps(self, other: Rect) -> Bool {
  @left < other.right and other.left < @right and @top < other.bottom and other.top < @bottom
}

pub fn Rect.nearest_to(self, place: Point) -> Point {
  point(place.x.clamp(@left, @right), place.y.clamp(@top, @bottom))
}
