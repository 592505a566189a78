// The invented waters that every exercise takes place in: a wide bight that's open to the south.
import vectors { Vec2, vec2 }

// Nautical miles east and north of the chart's origin. The sea is taken to be flat.
pub type Point = Vec2<F64>

// A compass bearing in whole degrees, clockwise from north.
pub type Bearing = Int where 0 <= it <= 359
pub const bearing_refusal = "Give a bearing from 0 to 359."

// One mile along a compass bearing.
pub fn toward(degrees: F64) -> Point {
  vec2(degrees.to_radians().sin(), degrees.to_radians().cos())
}

pub fn bearing_of(direction: Point) -> Bearing {
  direction.x.atan2(direction.y).to_degrees().round().to_int_clamped().floor_mod(360)
}

// The same direction, turned a quarter of a circle clockwise.
pub fn to_starboard(direction: Point) -> Point { vec2(direction.y, -direction.x) }

// How far north the shoals begin. The water south of this curve is convex, so a boat that goes
// straight between two points in it never crosses a shoal or the land.
pub fn shoal_line(east: F64) -> F64 {
  from_head = 0.6 * (east + 10.0)
  40.0 + 0.25 * east - (225.0 + from_head * from_head).sqrt()
}

// How far north the land begins. Waves of several lengths make its bays and headlands.
pub fn shoreline(east: F64) -> F64 {
  bays = 3.6 * (0.13 * (east - 6.0)).sin().abs()
  coves = 1.0 + 0.3 * (0.71 * east).sin() + 0.14 * (1.83 * east + 1.0).sin()
  rocks = 0.16 * (2.9 * east).sin() + 0.08 * (6.7 * east).sin()
  shoal_line(east) + 0.6 + bays * coves + rocks
}

pub fn is_deep(point: Point) -> Bool { point.y <= shoal_line(point.x) }

// Most points are in deep water, which is much quicker to test for.
pub fn is_land(point: Point) -> Bool { not is_deep(point) and point.y > shoreline(point.x) }
