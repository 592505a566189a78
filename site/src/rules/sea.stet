// The invented waters that every exercise takes place in: a wide bight that's open to the south.
import vectors { Vec2, vec2 }
import ./span { Span }

// Nautical miles east and north of the chart's origin. The sea is taken to be flat.
pub type Point = Vec2<F64>

// A compass bearing in whole degrees, clockwise from north.
pub type Bearing = Int where bearing_span.low <= it <= bearing_span.high
pub const bearing_span = Span { low: 0, high: 359 }
pub const bearing_refusal = "Give a bearing from 0 to 359."

// One mile along a compass bearing.
pub fn toward(degrees: F64) -> Point {
  vec2(degrees.to_radians().sin(), degrees.to_radians().cos())
}

pub fn bearing_of(direction: Point) -> Bearing {
  direction.x.atan2(direction.y).to_degrees().round().to_int_clamped().floor_mod(360)
}

// The same direction, turned a quarter of a circle clockwise.
pub fn to_starboard(direction: Point) -> Point { vec2(direction.y, -direction.x) }

// How far north the shoals begin. The water south of this curve is convex, so a boat that goes
// straight between two points in it never crosses a shoal or the land.
pub fn shoal_line(east: F64) -> F64 {
  from_head = 0.6 * (east + 10.0)
  40.0 + 0.25 * east - (225.0 + from_head * from_head).sqrt()
}

// How far north the land begins. Waves of several lengths make its bays and headlands.
pub fn shoreline(east: F64) -> F64 {
  bays = 3.6 * (0.13 * (east - 6.0)).sin().abs()
  coves = 1.0 + 0.3 * (0.71 * east).sin() + 0.14 * (1.83 * east + 1.0).sin()
  rocks = 0.16 * (2.9 * east).sin() + 0.08 * (6.7 * east).sin()
  shoal_line(east) + 0.6 + bays * coves + rocks
}

// Join two points of the shoreline that are `span` miles apart, east to west. A share s of the way
// along, the land juts south of that line by at most s × (1 − s) times this. The waves' second
// derivatives add up to under 2 × 4, and the slope jumps by under 1.4 where two bays meet.
fn most_bend(span: F64) -> F64 { span * (4.0 * span + 1.4) }

pub fn is_deep(point: Point) -> Bool { point.y <= shoal_line(point.x) }

// Most points are in deep water, which is much quicker to test for.
pub fn is_land(point: Point) -> Bool { not is_deep(point) and point.y > shoreline(point.x) }

// A step is halved this often to find the shore, so land that's narrower than a 256th of it may go
// unnoticed. Another number would move every beached raft, in every link and saved exercise.
const most_halvings = 8

// The water's edge where a straight step from a point afloat first meets land, or none if it's
// clear all the way.
pub fn landfall(from: Point, step: Point) -> Point? {
  proved require not is_land(from)
  claim not is_land(result else (from + step))

  // Deep water is convex.
  if is_deep(from) and is_deep(from + step) { return none }
  first_edge(Probe(from), Probe(from + step), step, most_halvings)
}

// A point, with the shoreline that's due north of it, which is slow to work out.
type Probe { point: Point, shore: F64 }
  claim identical(@shore, shoreline(@point.x))

fn Probe.new(point: Point) -> Probe { Probe { point, shore: shoreline(point.x) } }

fn Probe.is_afloat(self) -> Bool { @point.y <= @shore }

// Looks along each half of a step in turn, unless it's too far out to touch the land.
fn first_edge(from: Probe, to: Probe, step: Point, halvings: Size) -> Point? {
  proved require not is_land(from.point)
  claim not is_land(result else to.point)

  if to.is_afloat() and (halvings == 0 or is_surely_clear(from, to)) { return none }
  if halvings == 0 { return from.point }
  half = step * 0.5
  middle = Probe(from.point + half)
  if first_edge(from, middle, half, halvings - 1) is some(edge) { return edge }
  first_edge(middle, to, half, halvings - 1)
}

// If its ends are a and b south of the shore, a path is clear when a(1 − s) + bs ≥ s(1 − s) × bend
// at every share s. The least that a / s + b / (1 − s) can be is (√a + √b)².
fn is_surely_clear(from: Probe, to: Probe) -> Bool {
  room = (from.shore - from.point.y).sqrt() + (to.shore - to.point.y).sqrt()
  room * room >= most_bend((to.point.x - from.point.x).abs())
}
