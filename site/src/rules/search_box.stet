// The rectangle that one craft searches. Its tracks run along its length, on its heading.
import json { Json }
import vectors { vec2 }
import ./sea { Bearing, Point }

pub const shortest_side = 1.0
pub const longest_side = 60.0

// No scenario's cloud drifts this far from the origin.
pub const chart_reach = 400.0

pub type Side = F64 where shortest_side <= it <= longest_side
pub const side_refusal = "Give from 1 to 60 miles."

pub type Coordinate = F64 where -chart_reach <= it <= chart_reach

// How far apart the trainee has ordered the tracks to be, in hundredths of a mile.
pub type Spacing = Int where 20 <= it <= 1000
pub const spacing_refusal = "Give from 0.2 to 10 miles."

// The nearest spacing, or none if the miles are out of range. A half goes up, even one such as
// 1.005, which is a little less as a float.
pub fn nearest_spacing(miles: F64) -> Spacing? {
  if not (0.2 <= miles <= 10.0) { return none }
  Spacing((miles * 100.0 + 1e-9).round().to_int_clamped())
}

pub fn in_miles(hundredths: Int) -> F64 { F64(hundredths) / 100.0 }

// A box with no spacing is on Auto.
pub data SearchBox {
  east: Coordinate,
  north: Coordinate,
  length: Side,
  width: Side,
  heading: Bearing,
  spacing: Spacing? = none,
}

pub SearchBox is Json

// The nearest box to these measures, to a tenth of a mile. It's on Auto.
pub fn SearchBox.new(center: Point, length: F64, width: F64, heading: Int) -> SearchBox {
  claim result.spacing is none

  SearchBox {
    east: tenths_within(center.x, -chart_reach, chart_reach),
    north: tenths_within(center.y, -chart_reach, chart_reach),
    length: tenths_within(length, shortest_side, longest_side),
    width: tenths_within(width, shortest_side, longest_side),
    heading: heading.floor_mod(360),
  }
}

fn tenths_within(miles: F64, low: F64, high: F64) -> F64 {
  ((miles * 10.0).round() / 10.0).clamp(low, high)
}

pub fn SearchBox.center(self) -> Point { vec2(@east, @north) }

pub fn SearchBox.area(self) -> F64 { @length * @width }

pub fn SearchBox.with_spacing(self, spacing: Spacing?) -> SearchBox {
  SearchBox { ..self, spacing }
}

// The same box with other measures. Every move, turn and resize comes through here.
pub fn SearchBox.reshaped(self, center: Point, length: F64, width: F64, heading: Int) -> SearchBox {
  claim result.spacing == @spacing

  SearchBox(center, length, width, heading).with_spacing(@spacing)
}

pub fn SearchBox.moved_by(self, offset: Point) -> SearchBox {
  @reshaped(@center() + offset, @length, @width, @heading)
}

pub fn SearchBox.resized(self, length: F64, width: F64) -> SearchBox {
  @reshaped(@center(), length, width, @heading)
}

pub fn SearchBox.turned_by(self, degrees: Int) -> SearchBox {
  @reshaped(@center(), @length, @width, @heading + degrees)
}

// The point that's so far ahead of the center, and so far to starboard of it.
pub fn SearchBox.point_at(self, ahead: F64, across: F64) -> Point {
  forward = sea.toward(F64(@heading))
  @center() + forward * ahead + sea.to_starboard(forward) * across
}

// The corners in order, so that each is opposite the next but one.
pub fn SearchBox.corners(self) -> List<Point> {
  [(0.5, -0.5), (0.5, 0.5), (-0.5, 0.5), (-0.5, -0.5)].map(
    ((ahead, across)) => @point_at(ahead * @length, across * @width)
  )
}

// A box whose trigonometry has been done once, to test thousands of points against.
pub type Footprint {
  center: Point,
  forward: Point,
  pub readonly half_length: F64,
  pub readonly half_width: F64,
}

pub fn SearchBox.footprint(self) -> Footprint {
  Footprint {
    center: @center(),
    forward: sea.toward(F64(@heading)),
    half_length: @length / 2.0,
    half_width: @width / 2.0,
  }
}

// How far a point is ahead of the center, and how far to starboard of it.
pub fn Footprint.ahead(self, point: Point) -> F64 { (point - @center).dot(@forward) }

pub fn Footprint.across(self, point: Point) -> F64 { (point - @center).cross(@forward) }

pub fn Footprint.covers(self, point: Point) -> Bool {
  @ahead(point).abs() <= @half_length and @across(point).abs() <= @half_width
}

// Whether the straight line between two points is all beyond one end of the box.
pub fn Footprint.stays_off_an_end(self, from: Point, to: Point) -> Bool {
  (first, last) = (@ahead(from), @ahead(to))
  min(first, last) > @half_length or max(first, last) < -@half_length
}
