// SVG path data.
import ../rules/sea { Point }

fn pair(point: Point) -> Text { "{point.x.to_fixed(2)} {point.y.to_fixed(2)}" }

pub fn line(points: [Point]) -> Text {
  if points.is_empty() { "" } else { "M{points.map(pair).join("L")}" }
}

pub fn polygon(points: [Point]) -> Text { "{line(points)}Z" }

// A stroke of no length, which round caps turn into a dot. One path of these is far quicker to draw
// than a circle for each point.
pub fn dot(point: Point) -> Text { "M{pair(point)}h0" }

pub fn translate(point: Point) -> Text { "translate({pair(point)})" }
