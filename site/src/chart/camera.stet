// Which part of the sea the chart shows.
import vectors { vec2 }
import extra/gestures { Motion, Placement }
import ../clock
import ../desk
import ../rules/bounds { Bounds }
import ../rules/craft { Craft }
import ../rules/sea { Point }

// Scales are in pixels to the mile.
const least_scale = 1.5
const most_scale = 120.0

// On a chart that's narrower than this, showing the bases would leave the cloud too small to use.
const narrow_width = 600.0

// The pixels that are kept clear for the labels and controls round the chart's edges.
const margin = vec2(90.0, 140.0)

// More of those are along the bottom, so the picture sits this many pixels above the middle.
const lift = 20.0

const pan_pixels = 80.0

pub type Framing = automatic | cloud | everything | fixed(Placement)

var framing = Framing.automatic
pub var size = vec2(900.0, 700.0)

// The view waits for the cloud at the first search, and from then on it drifts along with it.
live framed_hours = max(clock.shown_hours, F64(desk.scenario.hours_adrift))
live cloud_points = desk.wakes.map(wake => wake.at(@framed_hours))

live all_points =
  @cloud_points + Craft.all.map(craft => craft.base()) + [desk.scenario.last_position()]

pub live place = match @framing {
  :automatic => fit(if @size.x < narrow_width { @cloud_points } else { @all_points }, @size)
  :cloud => fit(@cloud_points, @size)
  :everything => fit(@all_points, @size)
  :fixed(placement) => placement
}

// Inside this transform, a unit is a mile and north is up.
pub live transform = "translate({@place.x} {@place.y}) scale({@place.scale} {-@place.scale})"

fn fit(points: [Point], frame: Point) -> Placement {
  around = Bounds.around(points)
  (room, extent, middle) = (frame - margin, around.extent() + vec2(2.0, 2.0), around.middle())
  scale = min(room.x / extent.x, room.y / extent.y).clamp(least_scale, most_scale)
  Placement {
    x: frame.x / 2.0 - middle.x * scale,
    y: frame.y / 2.0 - lift + middle.y * scale,
    scale,
  }
}

pub fn to_screen(point: Point) -> Point {
  vec2(@place.x + point.x * @place.scale, @place.y - point.y * @place.scale)
}

pub fn to_sea(x: F64, y: F64) -> Point {
  (east, south) = @place.point_under(x, y)
  vec2(east, -south)
}

pub fn resize(width: F64, height: F64) { @size = vec2(width, height) }

pub fn show(wanted: Framing) { @framing = wanted }

pub fn follow(motion: Motion) {
  var moved = @place
  moved.follow(motion, min_scale: least_scale, max_scale: most_scale)
  @framing = :fixed(moved)
}

pub fn zoom(scale: F64) { follow(Motion { x: @size.x / 2.0, y: @size.y / 2.0, scale }) }

pub fn pan(toward: Point) {
  follow(Motion { x: 0.0, y: 0.0, dx: -toward.x * pan_pixels, dy: toward.y * pan_pixels })
}
