// The smallest upright rectangle round some points.
import vectors { vec2 }
import ./sea { Point }

pub data Bounds { low: Point, high: Point }

pub fn Bounds.around(points: [Point]) -> Bounds {
  require not points.is_empty()

  var low = points[0], high = points[0]
  for point in points {
    low = vec2(min(low.x, point.x), min(low.y, point.y))
    high = vec2(max(high.x, point.x), max(high.y, point.y))
  }

  Bounds { low, high }
}

pub fn Bounds.middle(self) -> Point { @low.mix(@high, 0.5) }

pub fn Bounds.extent(self) -> Point { @high - @low }

expect Bounds.around([vec2(1.0, 5.0), vec2(3.0, -1.0)]).extent() == vec2(2.0, 6.0)
