// SVG path data.
import ../rules/sea { Point }

fn pair(point: Point) -> Text { "{point.x.to_fixed(2)} {point.y.to_fixed(2)}" }

pub fn line(points: [Point]) -> Text {
  if points.is_empty() { "" } else { "M{points.map(pair).join("L")}" }
}

pub fn polygon(points: [Point]) -> Text { "{line(points)}Z" }

// Strokes of no length, which round caps turn into dots. One such path is far quicker to draw than
// a circle for each point.
pub fn dots(points: [Point]) -> Text { points.map(point => "M{pair(point)}h0").join("") }

pub fn translate(point: Point) -> Text { "translate({pair(point)})" }
